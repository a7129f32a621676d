test "a name that was added is let through in either case, and few others are" {
  names = List.filled_by(4000, i => "{i.to_radix(26, 3).replace("0", "z")}{"x".repeat(i % 7)}.com")
  var filter = Filter(2000)
  for name in names[..2000] { filter.add(sketch_of(name, 0)) }
  for name in names[..2000] { expect filter.may_match("www.{name.upper_ascii()}", 4) }
  expect names[2000..].count(name => filter.may_match("{name}e", 0)) < 60
}

test "every host under a last part with a wildcard is let through" {
  last_part = each("c", "ck", "com", "museum")
  var filter = Filter(0)
  expect not filter.may_match("shop.{last_part}", 0)
  filter.add_wildcard(last_part)
  for byte in 0..128 {
    expect filter.may_match("a{Char(u8(byte))}.{last_part.upper_ascii()}", 0)
  }
}

test "the filter takes two bytes for each name, and 2 KB besides" {
  expect Filter(10_000).size_in_bytes() <= 2 * 10_000 + 2100
}
