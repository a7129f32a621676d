// Why a name that's spelled a label at a time is spelled rightly.

part of entry

spec fn awaits_a_label(name: [u8]) -> Bool {
  name.is_empty() or (name[name.size - 1] == '.' and is_made_of_labels(name[..name.size - 1]))
}

pub spec fn is_label(label: [u8]) -> Bool {
  is_part(label)
    and has_allowed_bytes(label)
    and is_lower_ascii(label)
    and label.size <= max_label_size
}

spec fn has_one_more_label(before: [u8], name: [u8]) -> Bool {
  before.is_prefix_of(name) and is_label(name[before.size..])
}

proof fn lowering_a_part(part: [u8], label: [u8]) {
  require is_part(part)
    and has_allowed_bytes(part)
    and is_ascii(part)
    and part.size <= max_label_size
  require label == part.map(byte => byte.lower_ascii())
  claim is_label(label) and folded(label) == folded(part)

  prove every byte: u8 { byte.lower_ascii() | 0x20 == byte | 0x20 }
}

proof fn adding_a_label(before: [u8], name: [u8]) {
  require awaits_a_label(before) and has_one_more_label(before, name)
  claim is_made_of_labels(name) and awaits_a_label(name + ['.'])

  prove has_no_empty_part(name)
  prove has_allowed_bytes(name)
  prove is_lower_ascii(name)
  prove every start in 0..name.size {
    not is_nearest_start(name, start, start + max_label_size + 1)
  } by {
    if start < before.size - 1 {
      prove not is_nearest_start(before[..before.size - 1], start, start + max_label_size + 1)
    }
  }

  prove (name + ['.'])[..name.size] == name
}

proof fn spelling_goes_on(before: [u8], name: [u8], rest: [u8], size: Int) {
  require size > 0 and size == first_part_size(rest) and before.is_prefix_of(name)
  require folded(name[before.size..]) == part_spelling(rest[..size])

  spec whole = folded(before) + spelling(rest)
  claim if size == rest.size { folded(name) == whole }
  claim if size + 1 < rest.size { folded(name + ['.']) + spelling(rest[size + 1..]) == whole }

  prove folded(name) == folded(before) + folded(name[before.size..])
  prove folded(name + ['.']) == folded(name) + ['.']
}
