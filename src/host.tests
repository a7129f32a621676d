test "dots are found wherever they fall in a word" {
  for size in 1..27 {
    for first in 0..size {
      for second in first..size {
        // A / differs from a dot in only its lowest bit.
        name = List.filled_by(size, i => if i == first or i == second { u8('.') } else { u8('/') })
        expect has_empty_part(name) == (first == 0 or second == size - 1 or second == first + 1)
        expect part_start(name, size) == second + 1 and part_start(name, first) == 0
      }
    }
  }
}

test aligned_start {
  "www.shop.com", "com"               => 9
  "www.shop.com", "a.b"               => 4
  "www.shop.com", "a.b.c"             => 0
  "www.shop.com", "a.b.c.d"           => none
  "www.shop.com.", "shop.com."        => 4
  "www.bücher.de", "xn--bcher-kva.de" => 4
}
