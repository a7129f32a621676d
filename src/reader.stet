// Reads a caller's entries into a draft, from two lists or from text in the Public Suffix List's
// format.

import unicode
import ./draft { Draft }
import ./entry { Entry, Listed, Section, listed_by }
import ./refusal { BadEntry }

const line_ends = ascii_set("\r\n")

// The entries that a list's text has. `section` is the one that the first line is in.
pub spec fn listed_in(list: Str, section: Section) -> List<Listed> {
  decreases list.size

  (line, after) = list.cut_in(line_ends)
  rest = after else return listed_on(line, section)
  whole = unicode.trim(line.trim_prefix("\u{feff}"))
  next: Section = if whole == "// ===BEGIN PRIVATE DOMAINS===" {
    :private
  } else if whole == "// ===END PRIVATE DOMAINS===" {
    :registry
  } else {
    section
  }

  listed_on(line, section) + listed_in(rest, next)
}

spec fn listed_on(line: Str, section: Section) -> List<Listed> {
  text = unicode.trim(line.trim_prefix("\u{feff}").cut_text("//").0)
  if text.is_empty() { [] } else { [listed_by(text, section)] }
}

pub fn read_entries(entries: [Str], private: [Str]) -> Draft fails BadEntry {
  spec registry = entries.map(text => listed_by(text, :registry))
  claim if succeeds {
    result.is_open() and result.list == registry + private.map(text => listed_by(text, :private))
  }

  var draft = Draft.new()
  for index, text in entries {
    invariant draft.is_open() and draft.list == registry[..index]

    draft.add(read_entry(text, index + 1), :registry)
  }

  for index, text in private {
    invariant draft.list == registry + private[..index].map(it => listed_by(it, :private))

    draft.add(read_entry(text, entries.size + index + 1), :private)
  }

  draft
}

pub simd fn read_list(list: Str) -> Draft fails BadEntry {
  claim if succeeds {
    result.is_open() and result.list == listed_in(list, :registry)
  }

  claim if succeeds { not result.list.is_empty() }

  var draft = Draft.new(), markers = Markers {}, line = Line.first(list), has_entry = false
  loop {
    invariant draft.is_open()
      and draft.list + listed_in(line.onward, markers.section()) == listed_in(list, :registry)
    invariant has_entry != draft.list.is_empty()
    decreases line.onward.size

    if line.entry() is some(text) {
      draft.add(read_entry(text, line.number), markers.section())
      has_entry = true
    }

    markers.read(line)
    line = line.next() else break
  }

  markers.finish()
  if not has_entry { fail BadEntry { line: 1, text: "", problem: :no_entries } }
  draft
}

fn read_entry(text: Str, line: Int) -> Entry fails BadEntry {
  claim if succeeds {
    result.is_valid()
      and every section: Section { result.listed(section) == listed_by(text, section) }
  }

  Entry.parse(text) catch flaw { fail BadEntry { line, text, problem: flaw.problem } }
}

// `onward` is the list from the start of this line, and `after` is the list from the next one's.
type Line { number: Int, written: Str, ends_in_cr_lf: Bool, onward: Str, after: Str? }
  claim @written == @onward.cut_in(line_ends).0.trim_prefix("\u{feff}")
  claim @after == @onward.cut_in(line_ends).1
  claim @number + @onward.size <= Size.max_items() + 1

fn Line.first(list: Str) -> Line { Line.at_start_of(list, 1) }

// A CR LF is read as two line ends, with an empty line between them that isn't counted.
inline fn Line.next(self) -> Line? {
  Line.at_start_of(try @after, @number + Int(not @ends_in_cr_lf))
}

inline fn Line.at_start_of(onward: Str, number: Int) -> Line {
  proved require number + onward.size <= Size.max_items() + 1

  (text, after) = onward.cut_in(line_ends)
  ends_in_cr_lf = onward.bytes[text.size..].starts_with("\r\n")

  // Any line may have a byte order mark, since a list may be several files joined together.
  Line { number, written: text.trim_prefix("\u{feff}"), ends_in_cr_lf, onward, after }
}

inline fn Line.entry(self) -> Str? {
  text = unicode.trim(@written.cut_text("//").0)
  if text.is_empty() { none } else { text }
}

// Pairs each section's BEGIN with its END. The last marker is kept in case its section never ends.
type Markers { open: Section? = none, last_line: Int = 0, last_text: Text = "" }

// The section that an entry at this point is in.
fn Markers.section(self) -> Section { @open else :registry }

inline fn Markers.read(edit self, line: Line) fails BadEntry {
  text = unicode.trim(line.written)
  marker = marker_for(text) else return
  (@last_line, @last_text) = (line.number, text)
  if @open != marker.open_before { fail @unpaired() }
  @open = marker.open_after
}

fn Markers.finish(self) fails BadEntry {
  if @open is not none { fail @unpaired() }
}

fn Markers.unpaired(self) -> BadEntry {
  BadEntry { line: @last_line, text: @last_text, problem: :bad_section }
}

// Which section has to be open before a marker, if any, and which is open after it.
data Marker { open_before: Section? = none, open_after: Section? = none }

fn marker_for(text: Str) -> Marker? {
  match text {
    "// ===BEGIN ICANN DOMAINS===" => Marker { open_after: :registry }
    "// ===END ICANN DOMAINS===" => Marker { open_before: :registry }
    "// ===BEGIN PRIVATE DOMAINS===" => Marker { open_after: :private }
    "// ===END PRIVATE DOMAINS===" => Marker { open_before: :private }
    else => none
  }
}
