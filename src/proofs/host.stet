// Why looking at a word at a time finds any two dots that are together.

part of host

spec fn are_dots_apart(name: [u8], start: Int, end: Int) -> Bool {
  every i in 1..name.size {
    if start < i < end { name[i - 1] != '.' or name[i] != '.' }
  }
}

proof fn two_dots_in_a_word(word: u64, name: [u8], at: Int) {
  require at >= 0 and every k in 0..8 { byte_of(word, k) == (name.get(at + k) else 0) }
  claim has_two_dots(word) == not are_dots_apart(name, at, at + 8)

  prove has_two_dots(word)
    == any k in 1..8 { byte_of(word, k - 1) == '.' and byte_of(word, k) == '.' } by bits
}
