// What a caller is told when a list is refused. A bad entry refuses the list and isn't skipped,
// since a lost ending would join its owners into one site.

pub table Problem    | reason: Str {
  empty_part         | "has an empty part"
  long_part          | "has a part of more than 63 bytes, which DNS doesn't allow"
  bad_character      | "has a character that no ending can have"
  misplaced_wildcard | "has a * that isn't the whole first part of a wildcard"
  short_exception    | "is an exception of one part, which would leave no ending"
  address            | "ends in a number, as only an IP address does"
  unsafe_spelling    | "would miss a URL's hosts as it's spelled, so write it in its ASCII form"

  // These are about the list as a whole.
  bad_section        | "doesn't pair up, as each section's BEGIN and END have to"
  no_entries         | "has no entries"
}

pub data BadEntry { line: Int, text: Text, problem: Problem }

BadEntry is Shown {
  fn text(self) -> Text {
    subject: Text = if @problem is :no_entries { "the list" } else { "\"{@text}\"" }
    "line {@line}: {subject} {@problem.reason}"
  }
}
