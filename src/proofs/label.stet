// How a name's spelling is made up of its parts'.

part of label

pub proof fn spelling_a_part(name: [u8], start: Int, end: Int) {
  require has_no_empty_part(name) and has_allowed_bytes(name) and has_part_at(name, start, end)

  spec part = part_spelling(name[start..end])
  claim start < end and is_part(part)
  claim spelling(name[start..]) == joined(part, spelling(name[min(end + 1, name.size)..]))
}

pub proof fn ascii_is_spelled_by_folding(name: [u8], start: Int) {
  require has_no_empty_part(name) and has_allowed_bytes(name) and is_ascii(name)
  require start == name.size or is_start(name, start)
  decreases name.size - start
  claim spelling(name[start..]) == folded(name)[start..]

  if start < name.size {
    end = start + first_part_size(name[start..])
    ascii_is_spelled_by_folding(name, min(end + 1, name.size))
  }
}

pub proof fn spelling_in_unicode(part: Str) {
  spec spelled = part_spelling(part)

  require not is_ascii(part) and is_utf8(part) and part.size <= Size.max_items()

  claim if Label(part) returns label and is_part(folded(label.bytes())) {
    spelled == folded(label.bytes())
  } else {
    spelled.size > max_label_size
  }

  claim if folds_outside_ascii(part) { is_encoded(spelled) or spelled.size > max_label_size }
}
