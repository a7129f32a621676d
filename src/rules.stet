// Which match wins, and which entries can change an answer. Some code elsewhere also relies on what
// wildcards and exceptions mean, such as `Draft.overriding_exceptions` and `Draft.shortcut_to`.
// It's proved against the rules here.

part proofs/rules

import ./entry { Kind, Listed, Section }
import ./names { is_under, parent_of }

// Which entries a question goes by.
pub type Scope = all_entries | registry_only

pub spec fn in_scope(list: [Listed], scope: Scope) -> [Listed] {
  if scope is :all_entries { list } else { list.filter(entry => entry.section is :registry) }
}

// Order and repeats don't count.
pub spec fn have_the_same_entries(a: [Listed], b: [Listed]) -> Bool {
  (every entry in a { b.has(entry) }) and every entry in b { a.has(entry) }
}

pub spec fn lists(list: [Listed], kind: Kind, name: [u8]) -> Bool {
  any entry in list { entry.kind == kind and entry.name == name }
}

// Whether a whole name matches an ending, a wildcard or the unwritten `*`.
pub spec fn is_match(list: [Listed], name: [u8]) -> Bool {
  lists(list, :ending, name)
    or lists(list, :wildcard, parent_of(name))
    or parent_of(name).is_empty()
}

// Whether a name is an exception's, or is under one.
pub spec fn is_excepted(list: [Listed], name: [u8]) -> Bool {
  decreases name.size

  not name.is_empty() and (lists(list, :exception, name) or is_excepted(list, parent_of(name)))
}

// Whether any part in front of the name makes an ending, unless that's an exception.
pub spec fn is_wild(list: [Listed], name: [u8]) -> Bool {
  (name.is_empty() or lists(list, :wildcard, name)) and not is_excepted(list, name)
}

// A name's ending, going by all of a list's entries. This is the answer that queries are proved to
// give.
pub spec fn ending_of(list: [Listed], name: [u8]) -> [u8] {
  decreases name.size
  claim result == name or result.size < name.size

  if name.is_empty() { return name }
  if lists(list, :exception, name) { return parent_of(name) }
  if is_match(list, name) and not is_excepted(list, name) { return name }
  ending_of(list, parent_of(name))
}

// Whether a written entry of any kind matches a name's last parts, whether or not it wins.
pub spec fn has_matching_entry(list: [Listed], name: [u8]) -> Bool {
  decreases name.size
  claim if is_excepted(list, name) { result }

  not name.is_empty()
    and (lists(list, :ending, name)
      or lists(list, :exception, name)
      or lists(list, :wildcard, parent_of(name))
      or has_matching_entry(list, parent_of(name)))
}

// A wildcard needs one more part than its name has, and any other entry needs just its name's.
pub proof fn any_entry_that_fits_matches(list: [Listed], name: [u8]) {
  require every entry in list { entry.kind is :wildcard or not entry.name.is_empty() }
  decreases name.size
  claim has_matching_entry(list, name) == any entry in list {
    is_under(name, entry.name) and (entry.kind is not :wildcard or name != entry.name)
  }

  if not name.is_empty() { any_entry_that_fits_matches(list, parent_of(name)) }
}

pub type Origin = unlisted | registry | private

// The origin of a name's ending, going by all of a list's entries.
pub spec fn origin_of(list: [Listed], name: [u8]) -> Origin {
  registry = in_scope(list, :registry_only)
  if not has_matching_entry(list, name) { return :unlisted }
  if has_matching_entry(registry, name) and ending_of(registry, name) == ending_of(list, name) {
    return :registry
  }

  :private
}

// An exception beats every other match, and its own first part isn't in the ending.
pub proof fn the_longest_exception_wins(list: [Listed], name: [u8], exception: [u8]) {
  require not exception.is_empty()
    and lists(list, :exception, exception)
    and is_under(name, exception)
  require every other in list {
    if other.kind is :exception and is_under(name, other.name) { other.name.size <= exception.size }
  }

  decreases name.size
  claim is_excepted(list, name) and ending_of(list, name) == parent_of(exception)

  if name != exception { the_longest_exception_wins(list, parent_of(name), exception) }
}

// Otherwise, the ending is a match, and no other match is longer.
pub proof fn the_longest_match_wins(list: [Listed], name: [u8], other: [u8]) {
  spec ending = ending_of(list, name)

  require every entry in list {
    entry.kind is not :exception or not is_under(name, entry.name)
  }

  decreases name.size

  claim not is_excepted(list, name) and is_under(name, ending) and is_match(list, ending)
  claim if is_under(name, other) and is_match(list, other) { other.size <= ending.size }

  if not name.is_empty() { the_longest_match_wins(list, parent_of(name), other) }
}

// What the list says about one name, such as `kobe.jp`. It may say several things, or nothing.
pub data Marks {
  is_ending: Bool = false,     // It lists `kobe.jp`.
  has_wildcard: Bool = false,  // It lists `*.kobe.jp`.
  is_exception: Bool = false,  // It lists `!kobe.jp`.
}

// Whether the name, or each one just under it, is said to be an ending.
pub fn Marks.make_endings(self) -> Bool { @is_ending or @has_wildcard }

pub fn Marks.match_the_name(self) -> Bool { @is_ending or @is_exception }
pub fn Marks.match_longer_names(self) -> Bool { @match_the_name() or @has_wildcard }

// What all entries say about one name, and what the registry entries among them say.
pub data BothMarks { all: Marks = Marks {}, registry: Marks = Marks {} }

pub fn BothMarks.in_scope(self, scope: Scope) -> Marks {
  match scope {
    :all_entries => @all
    :registry_only => @registry
  }
}

// A private copy of a registry entry leaves no mark of its own.
pub fn BothMarks.in_section(self, section: Section) -> Marks {
  match section {
    :registry => @registry
    :private => Marks {
      is_ending: @all.is_ending and not @registry.is_ending,
      has_wildcard: @all.has_wildcard and not @registry.has_wildcard,
      is_exception: @all.is_exception and not @registry.is_exception,
    }
  }
}

// Returns the marks to keep, given those that each scope needs by itself. A registry entry that's
// kept counts in both scopes, so an exception that overrides one has to be kept too.
pub fn BothMarks.kept(self, needed: BothMarks, overrides_registry: Bool) -> BothMarks {
  BothMarks { all, registry } = needed
  is_exception = all.is_exception or registry.is_exception or overrides_registry
  BothMarks {
    all: Marks {
      is_ending: all.is_ending or registry.is_ending,
      has_wildcard: all.has_wildcard or registry.has_wildcard,
      is_exception,
    },
    // A registry's exception may be needed only because of a private entry. It's still theirs.
    registry: Marks { ..registry, is_exception: is_exception and @registry.is_exception },
  }
}

// What's known after reading some of a name's parts, from right to left. A position stands for a
// part: a query uses the offset at which the part begins, and the builder uses its node's number.
pub type Walk {
  pub readonly position: Int,
  pub readonly ending: Int,  // The position of the first part of the best ending so far.

  // The name so far has a wildcard that no exception cancels, so any next part makes an ending.
  pub readonly is_at_wildcard: Bool,
  is_under_exception: Bool,
}

// Every list has an unwritten `*`, so the last part is an ending even if nothing matches.
pub fn Walk.new(position: Int) -> Walk {
  Walk { position, ending: position, is_at_wildcard: true, is_under_exception: false }
}

// Reads the next part to the left. `marks` are those of the name that begins with that part.
pub fn Walk.step(self, position: Int, marks: Marks) -> Walk {
  is_under_exception = @is_under_exception or marks.is_exception
  ending = if marks.is_exception {
    @position
  } else if not is_under_exception and (marks.is_ending or @is_at_wildcard) {
    position
  } else {
    @ending
  }

  is_at_wildcard = marks.has_wildcard and not is_under_exception
  Walk { position, ending, is_at_wildcard, is_under_exception }
}

// Returns the marks that can change an answer, of those that the next step would read. Unless the
// name is matched by an entry further up, its own entry is what makes it listed.
pub fn Walk.needed(self, marks: Marks, is_matched_above: Bool) -> Marks {
  // An exception says that its parent is the ending, which may be so already.
  if marks.is_exception {
    return Marks { is_exception: not is_matched_above or @is_at_wildcard or @ending != @position }
  }

  if @is_under_exception { return Marks {} }
  Marks { ..marks, is_ending: marks.is_ending and not (is_matched_above and @is_at_wildcard) }
}
