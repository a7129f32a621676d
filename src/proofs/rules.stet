// Why a walk that reads only the marks that were kept finds the ending that the whole list gives.

part of rules

pub spec fn marks_of(list: [Listed], name: [u8]) -> Marks {
  Marks {
    is_ending: lists(list, :ending, name),
    has_wildcard: lists(list, :wildcard, name),
    is_exception: lists(list, :exception, name),
  }
}

// Whether a written entry matches every name that's under this one and longer.
pub spec fn is_covered(list: [Listed], name: [u8]) -> Bool {
  has_matching_entry(list, name) or lists(list, :wildcard, name)
}

// The marks that a list needs, if it's only ever asked as a whole.
pub spec fn needed_marks(list: [Listed], name: [u8]) -> Marks {
  opaque

  claim if name.is_empty() {
    result == Marks { has_wildcard: lists(list, :wildcard, name) }
  }

  parent = parent_of(name)
  if name.is_empty() { return Marks { has_wildcard: lists(list, :wildcard, name) } }
  if lists(list, :exception, name) {
    return Marks {
      is_exception: not is_covered(list, parent)
        or is_wild(list, parent)
        or ending_of(list, parent) != parent,
    }
  }

  if is_excepted(list, parent) { return Marks {} }
  Marks {
    is_ending: lists(list, :ending, name)
      and not (is_covered(list, parent) and is_wild(list, parent)),
    has_wildcard: lists(list, :wildcard, name),
  }
}

pub spec fn both_marks_of(list: [Listed], name: [u8]) -> BothMarks {
  BothMarks { all: marks_of(list, name), registry: marks_of(in_scope(list, :registry_only), name) }
}

// The longest exception that a name is under, or the empty name if there's none.
pub spec fn nearest_exception(list: [Listed], name: [u8]) -> [u8] {
  decreases name.size
  claim result.is_empty() != is_excepted(list, name)
  claim result.is_empty() or lists(list, :exception, result)

  if name.is_empty() or lists(list, :exception, name) { return name }
  nearest_exception(list, parent_of(name))
}

// Whether this is the exception that overrides an ending or a wildcard that's kept for `name`.
pub spec fn overrides(list: [Listed], exception: [u8], name: [u8]) -> Bool {
  not exception.is_empty()
    and nearest_exception(list, name) == exception
    and needed_marks(in_scope(list, :registry_only), name).make_endings()
}

pub spec fn overrides_registry(list: [Listed], exception: [u8]) -> Bool {
  any entry in list { overrides(list, exception, entry.name) }
}

// The marks that the tree stores.
pub spec fn kept_marks(list: [Listed], name: [u8]) -> BothMarks {
  opaque

  needed = BothMarks {
    all: needed_marks(list, name),
    registry: needed_marks(in_scope(list, :registry_only), name),
  }

  both_marks_of(list, name).kept(needed, overrides_registry(list, name))
}

// Whether the tree needs a node for the name.
pub spec fn leads_to_a_mark(list: [Listed], name: [u8]) -> Bool {
  opaque
  any entry in list {
    is_under(entry.name, name) and kept_marks(list, entry.name) != BothMarks {}
  }
}

pub spec fn has_no_short_exception(list: [Listed]) -> Bool {
  every entry in list {
    entry.kind is not :exception or not parent_of(entry.name).is_empty()
  }
}

// Whether a name is its own ending, and has no wildcard.
pub spec fn is_plain_ending(list: [Listed], name: [u8]) -> Bool {
  ending_of(list, name) == name and not is_wild(list, name)
}

// A walk may miss an exception that was dropped. `Walk.is_guarded` says why that does no harm.
pub spec fn Walk.has_read(self, list: [Listed], name: [u8]) -> Bool {
  opaque
  @is_at_wildcard == is_wild(list, name)
    and (is_excepted(list, name) or not @is_under_exception)
    and (@ending == @position) == (ending_of(list, name) == name)
}

// The only endings and wildcards that are kept under an exception are registry entries under a
// private one, and a query by all entries has read that exception.
pub spec fn Walk.is_guarded(self, list: [Listed], scope: Scope, name: [u8]) -> Bool {
  opaque
  scope is :registry_only
    or @is_under_exception
    or not overrides_registry(list, nearest_exception(list, name))
}

// The builder misses none.
pub spec fn Walk.has_read_all(self, list: [Listed], name: [u8]) -> Bool {
  opaque
  @has_read(list, name) and @is_under_exception == is_excepted(list, name) and @ending <= @position
}

pub proof fn builders_step(list: [Listed], name: [u8], walk: Walk, position: Size) {
  require not name.is_empty()
    and walk.has_read_all(list, parent_of(name))
    and position > walk.position
  claim walk.step(position, marks_of(list, name)).has_read_all(list, name)
  claim walk.needed(marks_of(list, name), is_covered(list, parent_of(name)))
    == needed_marks(list, name)
}

// A scope has all the marks that it needs, and none that it doesn't list.
proof fn what_is_kept(whole: [Listed], scope: Scope, name: [u8]) {
  spec list = in_scope(whole, scope)
  spec kept = kept_marks(whole, name).in_scope(scope)
  claim are_among(needed_marks(list, name), kept) and are_among(kept, marks_of(list, name))
}

spec fn are_among(marks: Marks, others: Marks) -> Bool {
  (others.is_ending or not marks.is_ending)
    and (others.has_wildcard or not marks.has_wildcard)
    and (others.is_exception or not marks.is_exception)
}

pub proof fn a_needed_mark_is_listed(whole: [Listed], scope: Scope, name: [u8]) {
  claim needed_marks(in_scope(whole, scope), name) == Marks {}
    or any entry in whole { entry.name == name }
}

pub proof fn querys_step(whole: [Listed], scope: Scope, name: [u8], walk: Walk, position: Size) {
  spec list = in_scope(whole, scope)
  spec parent = parent_of(name)
  spec next = walk.step(position, kept_marks(whole, name).in_scope(scope))

  require not name.is_empty()
    and walk.has_read(list, parent)
    and walk.is_guarded(whole, scope, parent)
    and position < walk.position <= walk.ending

  claim next.has_read(list, name) and next.is_guarded(whole, scope, name)
  claim (next.ending == position and ending_of(list, name) == name)
    or (next.ending == walk.position and ending_of(list, name) == parent)
    or (next.ending == walk.ending and ending_of(list, name) == ending_of(list, parent))
}

// The first entry that matches on the way down is never dropped.
pub proof fn the_first_match_is_kept(whole: [Listed], scope: Scope, name: [u8]) {
  spec list = in_scope(whole, scope)
  spec marks = kept_marks(whole, name).in_scope(scope)

  require name.is_empty() or not is_covered(list, parent_of(name))

  claim marks.match_the_name() == has_matching_entry(list, name)
  claim marks.match_longer_names() == is_covered(list, name)

  what_is_kept(whole, scope, name)
}

pub proof fn every_name_has_an_ending(list: [Listed], name: [u8]) {
  require has_no_short_exception(list) and not name.is_empty()
  decreases name.size
  claim not ending_of(list, name).is_empty()

  if not parent_of(name).is_empty() { every_name_has_an_ending(list, parent_of(name)) }
}

pub proof fn a_dead_end_has_no_marks(list: [Listed], name: [u8]) {
  require not leads_to_a_mark(list, name)
  claim kept_marks(list, name) == BothMarks {}
}

pub proof fn a_dead_end_is_not_wild(list: [Listed], scope: Scope, name: [u8]) {
  require not name.is_empty() and not leads_to_a_mark(list, name)
  claim not is_wild(in_scope(list, scope), name)

  a_dead_end_has_no_marks(list, name)
}

proof fn under_the_parent_too(name: [u8], ending: [u8]) {
  require is_under(name, ending)
  decreases name.size
  claim is_under(name, parent_of(ending))

  if name != ending { under_the_parent_too(parent_of(name), ending) }
}

pub proof fn nothing_changes_past_a_dead_end(list: [Listed], scope: Scope, name: [u8]) {
  require not parent_of(name).is_empty() and not leads_to_a_mark(list, parent_of(name))
  claim not leads_to_a_mark(list, name)
    and ending_of(in_scope(list, scope), name) == ending_of(in_scope(list, scope), parent_of(name))

  prove every entry in list {
    if is_under(entry.name, name) { is_under(entry.name, parent_of(name)) }
  } by {
    under_the_parent_too(entry.name, name)
  }

  a_dead_end_has_no_marks(list, name)
  a_dead_end_has_no_marks(list, parent_of(name))
}

pub proof fn a_plain_ending_stands(list: [Listed], scope: Scope, name: [u8]) {
  require is_plain_ending(in_scope(list, scope), parent_of(name))
    and not leads_to_a_mark(list, name)
  claim ending_of(in_scope(list, scope), name) == parent_of(name)
}

pub proof fn only_the_entries_matter(a: [Listed], b: [Listed], name: [u8]) {
  require have_the_same_entries(a, b)
  decreases name.size
  claim is_excepted(a, name) == is_excepted(b, name) and ending_of(a, name) == ending_of(b, name)
  claim has_matching_entry(a, name) == has_matching_entry(b, name)

  if not name.is_empty() { only_the_entries_matter(a, b, parent_of(name)) }
}
