// The plain version of the queries, for any text at all. It checks and spells a host a character at
// a time, leaves the matching to the model, and calls nothing of the package's.

import unicode
import ./model

pub fn is_domain_name(host: Str) -> Bool {
  name = host.trim_suffix(".")
  parts = name.split('.').list()
  if parts.any(part => part.is_empty()) or name.bytes.any(byte => is_forbidden(byte)) {
    return false
  }

  not is_number(parts[parts.size - 1].lower_ascii()) and not is_oddly_spelled(name)
}

// Takes entries that are already spelled. Returns how many parts the host's ending has.
pub fn ending_parts(entries: [Text], host: Str) -> Int? {
  if not is_domain_name(host) { return none }
  model.ending_of(entries, spelled(host.trim_suffix("."))).split('.').count()
}

// Takes entries that are already spelled.
pub fn origin(registry: [Text], private: [Text], host: Str) -> Text? {
  if not is_domain_name(host) { return none }
  model.origin_of(registry, private, spelled(host.trim_suffix(".")))
}

// The rule for an entry that's accepted, from README.md and NOTES.md.
pub fn is_entry(text: Str) -> Bool {
  if text == "*" { return true }
  name = text.strip_prefix("*.") else text.strip_prefix("!") else text
  if text.starts_with("!") and not name.has('.') { return false }
  if name.ends_with(".") or name.char_list().any(char => is_stray(char)) { return false }
  is_domain_name(name)
    and spelled(name).split('.').all(part => part.size <= 63 and part.bytes.is_ascii())
    and spelled(name) == parsed(name)
}

// The rule for a spelling that no host may have, from README.md and NOTES.md.
fn is_oddly_spelled(name: Str) -> Bool {
  folded = unicode.fold_simple(name)
  has_hidden_char(folded.char_list()) or normalized(name.replace("ς", "σ")) != folded
}

fn is_stray(char: Char) -> Bool {
  if Int(char) < 128 or char is '\u{200c}' | '\u{200d}' { return false }
  not ["L", "M", "N"].any(group => unicode.category(char).label.starts_with(group))
}

// These are the hidden characters that `parsed` keeps.
fn has_hidden_char(chars: [Char]) -> Bool {
  for i, char in chars {
    if char.is_space() or char is '\u{0}'..='\u{1f}' | '\u{7f}'..='\u{9f}' | '\u{fffd}' {
      return true
    }

    if char is '\u{200c}' | '\u{200d}' and (i == 0 or Int(chars[i - 1]) < 128) { return true }
  }

  false
}

// Two hosts are the same site if they have the same owner.
pub fn owner(entries: [Text], host: Str) -> Text {
  if is_oddly_spelled(host) { return "oddly spelled {unicode.fold_simple(host)}" }
  nobody = "nobody at {spelled(host)}"
  count = ending_parts(entries, host) else return nobody
  spelled(last_parts(host, count + 1) else return nobody)
}

// Takes entries that are already spelled. It tries the host and each of its parent domains.
pub fn cookie_reach(entries: [Text], host: Str, written: Str) -> Text {
  domain = written.strip_prefix(".") else written
  if domain.is_empty() { return "refused" }
  if not has_site(entries, host) {
    return if owner(entries, host) == owner(entries, domain) { "host_only" } else { "refused" }
  }

  if has_site(entries, domain) and model.is_wild(entries, spelled(domain.trim_suffix("."))) {
    return if spelled(host) == spelled(domain) { "host_only" } else { "refused" }
  }

  parts = host.split('.').list()
  names = List.filled_by(parts.size, i => spelled(parts[i..].join(".")))
  is_shared = names.has(spelled(domain))
    and has_site(entries, domain)
    and owner(entries, domain) == owner(entries, host)
  if is_shared { "shared" } else { "refused" }
}

fn has_site(entries: [Text], host: Str) -> Bool {
  ending_parts(entries, host) is some(count) and last_parts(host, count + 1) is not none
}

// A final dot stays on the answer, and doesn't begin a part.
pub fn last_parts(host: Str, count: Int) -> Text? {
  parts = host.split('.').list()
  wanted = count + Int(host.ends_with("."))
  if wanted > parts.size { none } else { parts.last_items(wanted).join(".") }
}

pub fn spelled(name: Str) -> Text { name.split('.').map(part => spelled_part(part)).join(".") }

// The host that a URL parser makes of a name, by the mapping of UTS 46. This leaves out the checks
// by which a parser refuses a name.
pub fn parsed(name: Str) -> Text {
  normalized(name)
    .split('.')
    .map(part => if part.bytes.is_ascii() { Text(part) } else { encoded(part) })
    .join(".")
}

fn normalized(name: Str) -> Text {
  unicode.nfc(name.char_list().map(char => mapped(char)).join(""))
}

fn mapped(char: Char) -> Text {
  if char is 'ß' | 'ς' | '\u{200c}' | '\u{200d}' { return "{char}" }
  if char == 'ẞ' { return "ß" }
  if unicode.is_default_ignorable(char) { return "" }
  unicode.nfkc(unicode.fold_full(unicode.nfkc("{char}"))).replace("。", ".")
}

fn encoded(part: Str) -> Text { "xn--{punycode(part.char_list().map(char => Int(char)))}" }

fn spelled_part(part: Str) -> Text {
  folded = unicode.fold_simple(part)
  if folded.bytes.is_ascii() { return folded }
  label = encoded(folded)
  if label.size <= 63 { label } else { folded }
}

fn is_forbidden(byte: u8) -> Bool {
  byte < 128 and not "abcdefghijklmnopqrstuvwxyz0123456789-_.".has(byte.lower_ascii())
}

fn is_number(part: Str) -> Bool {
  part.trim_chars(ascii_set("0123456789")).is_empty()
    or (part.starts_with("0x") and part[2..].trim_chars(ascii_set("0123456789abcdef")).is_empty())
}

// RFC 3492, section 6.3, with its names.
fn punycode(input: [Int]) -> Text {
  var output = input.filter(c => c < 128).map(c => u8(c))
  b = output.size
  if b > 0 { output.push('-') }

  digits = "abcdefghijklmnopqrstuvwxyz0123456789"
  var n = 128, delta = 0, bias = 72, h = b
  while input.filter(c => c >= n).min() is some(m) {
    delta += (m - n) * (h + 1)
    for c in input {
      if c < m { delta += 1 }
      if c != m { continue }

      var q = delta, k = 36
      while q >= (k - bias).clamp(1, 26) {
        t = (k - bias).clamp(1, 26)
        output.push(digits[t + (q - t) % (36 - t)])
        (q, k) = ((q - t) / (36 - t), k + 36)
      }

      output.push(digits[q])
      (bias, delta, h) = (adapt(delta, h + 1, h == b), 0, h + 1)
    }

    (delta, n) = (delta + 1, m + 1)
  }

  output.utf8_lossy()
}

fn adapt(steps: Int, points: Int, is_first: Bool) -> Int {
  var delta = steps / if is_first { 700 } else { 2 }, k = 0
  delta += delta / points
  while delta > 455 { (delta, k) = (delta / 35, k + 36) }
  k + 36 * delta / (delta + 38)
}
