// The lines that mark a list's sections, for the tests and for test/large.stet. They're spelled out
// here, and not taken from the reader, so that a slip there shows.

pub const begin_icann = "// ===BEGIN ICANN DOMAINS==="
pub const end_icann = "// ===END ICANN DOMAINS==="
pub const begin_private = "// ===BEGIN PRIVATE DOMAINS==="
pub const end_private = "// ===END PRIVATE DOMAINS==="

// Makes a list with each word on a line. BEGIN and END stand for the private section's markers.
pub fn list_of(words: Str) -> Text { words.words().map(word => line_for(word)).join("\n") }

table line_for(word: Str) -> Str {
  "BEGIN"       => begin_private
  "END"         => end_private
  "BEGIN_ICANN" => begin_icann
  "END_ICANN"   => end_icann
  else          => word
}
