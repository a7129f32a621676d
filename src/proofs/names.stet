// What folding a name's case keeps, and how a name comes apart.

part of names

// Two names fold alike just if they differ only in the case of their letters.
pub proof fn folding_ignores_only_case(a: [u8], b: [u8]) {
  require is_ascii(a) and has_allowed_bytes(a) and is_ascii(b) and has_allowed_bytes(b)
  claim (folded(a) == folded(b)) == a.equals_no_case_ascii(b)

  prove every i in 0..min(a.size, b.size) {
    (folded(a)[i] == folded(b)[i]) == (a[i].lower_ascii() == b[i].lower_ascii())
  }
}

pub proof fn joined_comes_apart(part: [u8], parent: [u8]) {
  require is_part(part)
  claim first_part(joined(part, parent)) == part and parent_of(joined(part, parent)) == parent
}

pub proof fn folding_keeps_dots(name: [u8]) {
  require has_allowed_bytes(name)
  claim every i in 0..name.size { (folded(name)[i] == '.') == (name[i] == '.') }
}

pub proof fn folding_a_part(name: [u8], start: Int, end: Int) {
  require has_no_empty_part(name) and has_allowed_bytes(name) and has_part_at(name, start, end)
  claim start < end and is_part(folded(name[start..end]))
  claim folded(name)[start..]
    == joined(folded(name[start..end]), folded(name)[min(end + 1, name.size)..])
}
