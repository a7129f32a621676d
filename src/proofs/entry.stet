// Why a name that's spelled a label at a time is spelled rightly.

part of entry

spec fn awaits_a_label(name: [u8]) -> Bool {
  name.is_empty() or (name[name.size - 1] == '.' and is_made_of_labels(name[..name.size - 1]))
}

// Its punctuation isn't checked until the whole name has been spelled.
spec fn is_spelled_part(part: [u8]) -> Bool {
  is_part(part) and is_lower_ascii(part) and part.size <= max_label_size
}

pub spec fn is_label(label: [u8]) -> Bool { is_spelled_part(label) and has_allowed_bytes(label) }

spec fn has_one_more_label(before: [u8], name: [u8]) -> Bool {
  before.is_prefix_of(name) and is_spelled_part(name[before.size..])
}

proof fn adding_a_label(before: [u8], name: [u8]) {
  require awaits_a_label(before) and has_one_more_label(before, name)
  claim is_made_of_labels(name) and awaits_a_label(name + ['.'])
}

proof fn spelling_goes_on(before: [u8], name: [u8], rest: [u8], size: Int) {
  require size > 0 and size == first_part_size(rest) and before.is_prefix_of(name)
  require folded(name[before.size..]) == part_spelling(rest[..size])

  spec whole = folded(before) + spelling(rest)
  claim if size == rest.size { folded(name) == whole }
  claim if size + 1 < rest.size { folded(name + ['.']) + spelling(rest[size + 1..]) == whole }

  prove folded(name + ['.']) == folded(name) + ['.']
}
