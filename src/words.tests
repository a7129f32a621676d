import ./characters { has_forbidden_byte }

test "words are folded, and padded with zeros" {
  expect word_at("ABCdefGH.I", 0) == "abcdefgh".bytes.load_le64(0)
  expect word_at("ABCdefGH.I", 7) == "h.i".bytes.load_le64_padded()
  expect first_word("Co") == "co".bytes.load_le64_padded() and first_word("") == 0
}

test "folding loses nothing but the case of a name's byte" {
  for code in 0..128 {
    byte = u8(code)
    expect has_forbidden_byte([byte]) or unfold(byte | case_bit) == byte.lower_ascii()
  }
}
