test "there are sites to ask about even if the list has no entries" {
  var rng = random.new(1)
  for _ in 0..1000 { expect not any_site(edit rng, []).is_empty() }
}
