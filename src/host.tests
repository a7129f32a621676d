test "dots are found wherever they fall in a word" {
  for size in 1..27 {
    for first in 0..size {
      for second in first..size {
        // A / differs from a dot in only its lowest bit.
        name = List.filled_by(size, i => if i == first or i == second { u8('.') } else { u8('/') })
        expect has_empty_part(name) == (first == 0 or second == size - 1 or second == first + 1)
        expect part_start(name, size) == second + 1 and part_start(name, first) == 0
      }
    }
  }
}
