test "there are sites to ask about even if the list has no entries" {
  var rng = random.new(1)
  for _ in 0..1000 { expect not any_site(edit rng, []).is_empty() }
}

test "whatever a good list looks like, its hosts are domain names or addresses" {
  set_time_limit(120s)
  list = each(
    "*",
    "com  // No line is only a name",
    "com",
    "\u{feff}co.uk  // Britain\r*.ck\r",
    " \n  // None\n!www.ck",
  )
  endings = Endings.parse(list)
  for host in hosts_under(list) {
    expect (host, endings.split(host) is none) == (host, host.starts_with("192.168."))
  }
}
