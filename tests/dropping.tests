import boundary { Endings }
import ./model
import ./plain
import ./worlds { endings_of, small_hosts, small_list }

fn kept(entries: Str) -> Text { Endings(entries.words().list()).entries().join(" ") }

test kept {
  "co.uk CO.UK co.uk"                     => "co.uk"
  "com * uk co.uk"                        => "co.uk"
  "*.ck co.ck a.co.ck"                    => "*.ck a.co.ck"
  "kobe.jp *.kobe.jp"                     => "*.kobe.jp kobe.jp"
  "*.ck !www.ck www.ck *.www.ck a.www.ck" => "!www.ck *.ck"
  "!www.com a.www.com"                    => ""
  "!a.b.c"                                => "!a.b.c"
  "!a.b.c b.c"                            => "b.c"
  "!b.c !a.b.c"                           => "!a.b.c"
}

test "every byte that an entry may have is listed as it was given, wherever it falls" {
  before = "a".repeat(each(0..10))
  for byte in u8(0)..128 {
    entry = "x.{before}{Char(byte)}z.uk"
    if plain.is_entry(entry) { expect kept(entry) == entry.lower_ascii() }
  }
}

test "a dropped entry takes no room" {
  padded = Endings(["com", "*.ck", "a.ck", "b.ck", "!www.org", "a.b.www.org"])
  expect padded.size_in_bytes() == Endings(["*.ck"]).size_in_bytes()
}

fn model_answers(entries: [Text]) -> List<Text> {
  small_hosts.map(host => model.ending_of(entries, host))
}

test "dropping changes no answer, and leaves nothing that could be dropped" (seed: u32) {
  entries = small_list(seed)
  survivors = endings_of(entries).entries()
  answers = model_answers(entries)
  expect survivors.all(entry => entries.has(entry))
  expect model_answers(survivors) == answers
  for entry in survivors {
    expect model_answers(survivors.filter(other => other != entry)) != answers
  }
}

test "the order of entries makes no difference" (seed: u32) {
  entries = small_list(seed)
  expect endings_of(entries.reversed()).entries() == endings_of(entries).entries()
}
