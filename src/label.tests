fn spelled(part: Str) -> Text { Label(part).bytes().utf8_lossy() }

// The `xn--` forms are from Python's punycode codec.
test spelled {
  "Example"                             => "example"
  "XN--P1AI"                            => "xn--p1ai"
  "u\u{212a}"                           => "uk"
  "公司"                                => "xn--55qx5d"
  "РФ"                                  => "xn--p1ai"
  "Bücher"                              => "xn--bcher-kva"
  "香港"                                => "xn--j6w193g"
  "aéroport"                            => "xn--aroport-bya"
  "trøgstad"                            => "xn--trgstad-r1a"
  "\u{5d9}\u{5e9}\u{5e8}\u{5d0}\u{5dc}" => "xn--4dbrk0ce"
  "3年B組金八先生"                      => "xn--3b-ww4c5e180e575a65lsy2b"
  "Pročprostěnemluvíčesky"              => "xn--proprostnemluvesky-uyb24dma41a"
  "他们为什么不说中文"                  => "xn--ihqwcrb4cv8a8dqg056pqjye"
  "a-\u{1f600}-\u{10ffff}"              => "xn--a---sh33b53961h"
}

test "the limit on a label's size is on its ASCII form" {
  expect spelled("é".repeat(57)).size == 63
  expect Label("é".repeat(58)) fails TooLong {}
  expect Label("a".repeat(64)) fails TooLong {}
}

test is_same_name {
  "Bücher.РФ", "xn--bcher-kva.рф"  => true
  "bücher", "xn--bcher-\u{212a}va" => true
  "bücher.рф", "bucher.рф"         => false
  "a.рф", "a.рф."                  => false
  "a.рф.", "a.рф"                  => false
  "é".repeat(99), "É".repeat(99)   => true
  "é".repeat(99), "é".repeat(100)  => false
}

test "a part is the same as its label and its case folding" (part: Text) {
  expect is_same_name(part, unicode.fold_simple(part))
  label = spelled(part) catch TooLong {} { return }
  expect label.bytes.is_ascii() and is_same_part(part, label)
}

test "no character outside ASCII folds to one of those in xn--" {
  for code in u32(first_non_ascii)..0x11_0000 {
    folded = Int(unicode.fold_char(Char.of(code) else continue))
    if folded < first_non_ascii { expect not prefix.has(u8(folded)) }
  }
}

test "a character that folds into ASCII becomes a letter" {
  for code in u32(0)..0x11_0000 {
    folded = Int(unicode.fold_char(Char.of(code) else continue))
    if folded < first_non_ascii and folded != code { expect u8(folded).is_letter() }
  }
}

test "a part needs encoding if its label isn't just its case folding" (part: Text) {
  label = spelled(part) catch TooLong {} { return }
  expect needs_encoding(part) == (label != unicode.fold_simple(part))
}
