import random

// The same question, put to Unicode's own normal forms. A parser keeps `ß`.
fn expect_exact(name: Str) {
  pieces = unicode.fold_simple(name).split_text("ß").map(piece => Text(piece))
  is_changed = pieces.any(piece => unicode.nfkc(unicode.fold_full(piece)) != piece)
  expect (name, is_respelled(name)) == (name, is_changed)
  expect (name, is_unchanged(name)) == (name, not is_changed and not has_hidden_char(name))
}

fn assigned_chars() -> List<Char> {
  chars_below(0x11_0000).filter(char => unicode.category(char) is not :unassigned | :private_use)
}

// These are the characters that NFC makes, and all that it makes them from.
const composites = assigned_chars().filter(char => is_composite(char))
const bases = distinct(composites.flat_map(char => pieces_of(char).first_items(1).map(it => it)))
const followers = distinct(composites.flat_map(char => pieces_of(char)[1..].map(it => it)))

const marks = assigned_chars().filter(char => is_visible_mark(char))

fn pieces_of(char: Char) -> List<Char> { unicode.nfd("{char}").char_list() }

fn distinct(chars: [Char]) -> List<Char> { Set.of(chars).keys() }

// One Hangul syllable in 97 is enough, since they're composed by arithmetic.
fn is_composite(char: Char) -> Bool {
  if unicode.script(char) is :hangul and Int(char) % 97 != 0 { return false }
  pieces_of(char).size > 1 and unicode.nfc("{char}") == "{char}"
}

fn is_visible_mark(char: Char) -> Bool {
  unicode.category(char).label.starts_with("M") and not unicode.is_default_ignorable(char)
}

test "any visible character is judged as the normal forms judge it" {
  for char in assigned_chars() {
    if not unicode.is_default_ignorable(char) and char != '。' { expect_exact("{char}") }
  }
}

test "any pair that could compose is judged as the normal forms judge it" {
  seconds = followers + composites.filter(char => followers.has(pieces_of(char)[0]))
  for first in bases + composites {
    for second in seconds { expect_exact("{first}{second}") }
  }
}

test "any mark beside one of each class is judged as the normal forms judge it" {
  for other in Map.of(mark_classes.keys(), mark => (mark_class(mark), mark)).values() {
    for mark in marks {
      expect_exact("a{mark}{other}")
      expect_exact("a{other}{mark}")
    }
  }
}

test "a letter with several marks is judged as the normal forms judge it" (seed: u32) {
  var rng = random.new(seed)
  for _ in 0..500 {
    // Its own pieces are the likeliest to act on it.
    letter = composites[rng.below(composites.size)]
    near = pieces_of(letter) + rng.sample(followers, 2) + rng.sample(marks, 2) + [letter]
    after = List.filled_by(2 + rng.below(3), _ => "{near[rng.below(near.size)]}")
    for first in [letter, near[0]] { expect_exact("{first}{after.join("")}") }
  }
}

test "everyday letters take the quick way" {
  for char in "Www-1.Bücher.ПРИМЕР.公司.한국.βόλος".chars { expect is_plain(char) }
}
