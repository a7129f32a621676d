// A slow and obvious version, written from the words of SPEC.md, README.md and NOTES.md. It tries
// every entry against the host, and calls nothing of the package's.

pub fn ending_of(entries: [Text], host: Str) -> Text {
  parts = host.split('.').list()
  var longest = 1, longest_exception = 0
  for entry in entries {
    pattern = entry.trim_prefix("!").split('.').list()
    if not matches(pattern, parts) { continue }
    if entry.starts_with("!") {
      longest_exception = max(longest_exception, pattern.size)
    } else {
      longest = max(longest, pattern.size)
    }
  }

  parts.last_items(if longest_exception > 0 { longest_exception - 1 } else { longest }).join(".")
}

pub fn site_of(entries: [Text], host: Str) -> Text? {
  parts = host.split('.').list()
  size = ending_of(entries, host).split('.').count() + 1
  if size > parts.size { none } else { parts.last_items(size).join(".") }
}

// To ask by registry entries alone, pass no private ones.
pub fn origin_of(registry: [Text], private: [Text], host: Str) -> Text {
  all = registry + private
  if not has_match(all, host) { return "unlisted" }
  if has_match(registry, host) and ending_of(registry, host) == ending_of(all, host) {
    return "registry"
  }

  "private"
}

// Whether it's a wildcard's own name that no exception matches. It has to be in the entries' case.
pub fn is_wild(entries: [Text], name: Str) -> Bool {
  entries.has("*.{name}") and not has_match(entries.filter(entry => entry.starts_with("!")), name)
}

// What a host is told of a cookie for itself.
pub fn own_cookie_reach(entries: [Text], host: Str) -> Text {
  if site_of(entries, host) is none or is_wild(entries, host) { "host_only" } else { "shared" }
}

fn has_match(entries: [Text], host: Str) -> Bool {
  parts = host.split('.').list()
  entries.any(entry => matches(entry.trim_prefix("!").split('.').list(), parts))
}

fn matches(pattern: [Str], parts: [Str]) -> Bool {
  if pattern.size > parts.size { return false }
  for i, part in parts.last_items(pattern.size) {
    if pattern[i] != "*" and pattern[i].lower_ascii() != part.lower_ascii() { return false }
  }

  true
}
