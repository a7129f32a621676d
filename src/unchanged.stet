// Whether a URL parser (UTS 46) would leave a name as it is, apart from its case. One that it would
// change gets other labels there than from `Label`, which only folds case.
//
// Each character is judged by its case folding, so case makes no difference. Queries can't
// allocate, so the tables are worked out from Unicode's normal forms when the program is built.

import unicode

// The first and last code of each range of characters that change even when they stand alone.
const changing_ranges =
  unicode.property_ranges("Changes_When_NFKC_Casefolded") else panic("Unicode has this property")

// No later character has a class, or is made by NFC.
const end_of_marks = 0x2_0000

const decompositions = find_decompositions()
const mark_classes = find_mark_classes()

// A bit for each of the first 65,536 characters, set if it's safe whatever comes before it.
const plain_bits = find_plain_bits()

// Lets claims ask `is_unchanged` of bytes. None says that its answer is right.
pub spec fn is_unchanged_text(name: [u8]) -> Bool {
  name.size <= Size.max_items() and is_utf8(name) and is_unchanged(name)
}

pub fn is_unchanged(name: Str) -> Bool {
  claim never panics

  for char in name.chars {
    if not is_plain(char) { return not has_hidden_char(name) and not is_respelled(name) }
  }

  true
}

// Finds a space, a control, an invisible character or the mark of text that was decoded wrongly.
// Scripts such as Persian and Sinhala need the two joiners, but never after ASCII.
pub fn has_hidden_char(name: Str) -> Bool {
  var may_join = false
  for char in name.chars {
    if char.is_space() or unicode.category(char) is :control or char == '\u{fffd}' { return true }
    if unicode.is_default_ignorable(char) and not (may_join and is_joiner(char)) { return true }
    may_join = Int(unicode.fold_char(char)) >= 128
  }

  false
}

// A parser replaces some characters, and then puts the name in NFC. That sorts each run of marks by
// class, and composes what it can with the last starter, which is a character of class 0.
pub fn is_respelled(name: Str) -> Bool {
  var starter = '.', last_class = 0
  for written in name.chars {
    char = unicode.fold_char(written)
    class = mark_class(char)
    if is_replaced(char) or 0 < class < last_class { return true }

    is_blocked = last_class > 0 and class <= last_class
    if not is_blocked and composes(starter, char, class) { return true }
    if class == 0 { starter = char }
    last_class = class
  }

  false
}

inline fn is_plain(char: Char) -> Bool {
  word = plain_bits.get(Int(char) / 64) else return false
  ((word >> (Int(char) % 64)) & 1) == 1
}

pub fn is_joiner(char: Char) -> Bool { char is '\u{200c}' | '\u{200d}' }

// A parser departs from Unicode's property in keeping `ß` and joiners, and taking `。` for a dot.
fn is_replaced(char: Char) -> Bool {
  if char == 'ß' or is_joiner(char) { return false }
  at = changing_ranges.partition_point(code => code < Int(char))
  at % 2 == 1 or changing_ranges.get(at) == Int(char) or char == '。'
}

fn mark_class(char: Char) -> Int { mark_classes.get(char) else 0 }

// NFC takes both characters apart first. So a dot below composes with the `a` of `â`, since it's
// sorted before the circumflex.
fn composes(starter: Char, char: Char, class: Int) -> Bool {
  var base = starter
  if class > 0 and decompositions.get(starter) is some(pieces) and pieces.first() is some(first) {
    base = first
    for piece in pieces[1..] {
      if mark_class(piece) > class { break }
      base = unicode.compose_chars(base, piece) else break
    }
  }

  unicode.compose_chars(base, decompositions.get(char)?.first() else char) is not none
}

fn chars_below(end: Size) -> List<Char> {
  List.filled_by(end, code => code).filter_map(code => Char.of(try u32.of(code)))
}

// Hangul's 11,172 syllables are left out, since they hold no marks and compose only as a whole.
// Few characters come apart, so that's asked first, and in the way that's quickest to build.
fn find_decompositions() -> Map<Char, List<Char>> {
  var found = Map<Char, List<Char>>(), codes = List<Int>()
  for char in chars_below(end_of_marks) {
    codes.clear()
    unicode.push_nfd_codes(edit codes, char)
    if codes.size == 1 or unicode.script(char) is :hangul or is_replaced(char) { continue }
    found[char] = unicode.nfd("{char}").char_list()
  }

  found
}

// Numbers the classes from 1, in Unicode's order. Every mark that has a class is sorted before
// U+0345, apart from that one, which folds to a letter.
fn find_mark_classes() -> Map<Char, Int> {
  marks = chars_below(end_of_marks)
    .filter(char => is_mark(char) and not is_replaced(char) and is_sorted_before(char, '\u{345}'))
  sorted = unicode.nfd(marks.map(mark => "{mark}").join("")).char_list()
  var classes = Map<Char, Int>(), class = 1
  for at, mark in sorted {
    if at > 0 and is_sorted_before(sorted[at - 1], mark) { class += 1 }
    classes[mark] = class
  }

  classes
}

// Among these characters, only marks and Hangul's single letters act on the one before them.
fn find_plain_bits() -> List<u64> {
  var words = List.filled(1024, u64(0))
  for char in chars_below(64 * words.size) {
    if is_mark(char) or char is '\u{1100}'..='\u{11ff}' { continue }
    if has_hidden_char("{char}") or is_replaced(unicode.fold_char(char)) { continue }
    words[Int(char) / 64] |= u64(1) << (Int(char) % 64)
  }

  words
}

fn is_mark(char: Char) -> Bool { unicode.category(char).label.starts_with("M") }

fn is_sorted_before(mark: Char, other: Char) -> Bool {
  not unicode.nfd("{other}{mark}").starts_with("{other}")
}
