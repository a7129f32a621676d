import ./characters { has_forbidden_byte }

test "a host is ordinary only if its bytes are allowed and ASCII" {
  for byte in 0..256 {
    is_allowed = byte < 128 and not has_forbidden_byte([u8(byte)])
    expect (scan_ordinary(concat(["a", [u8(byte)], "b.com"])) is not none) == is_allowed
  }
}

test "the last two parts are found at every size that fits a row" {
  for size in 1..70 {
    found = scan_ordinary("{"a".repeat(size)}.b.uk").map(scan => (scan.second, scan.last))
    expect found == if size + 5 < row_size { (size + 1, size + 3) } else { none }
  }
}

test "a host that isn't ordinary is left to the general way" {
  for text in ["", "localhost", "a.b", "a.com.", ".a.com", "a..com", "a.b.1", "a.0x1f"] {
    expect scan_ordinary(text) is none
  }
}

test plainly_differ {
  "www.shop.com", "www.ship.com"        => true
  "www.shop.com", "www.shop.org"        => true
  "www.shop.com", "WWW.SHOP.COM"        => false
  "ann.bb.com", "bob.bb.com"            => false
  "www.bücher.de", "xn--bcher-kva.de"   => false
  "ü-shopping.de", "xn---shopping-x.de" => false
}
