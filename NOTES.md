# Notes

## Open questions
None.

## Rules that must always hold
1. An exception beats every other match, and otherwise the ending with the most parts wins.
2. Dropping a redundant entry never changes an answer, origins and cookies included, and neither does the order of a section's entries.
3. Matches fall only on whole parts between dots.
4. Letter case makes no difference.
5. Two owners under a shared ending are never called the same site. One limit is that `ς` matches `σ`, by rule 4, so `βόλος.gr` is the same site as `βόλοσ.gr`. A caller who needs the two kept apart passes the `xn--` form. The other is that punctuation or a symbol outside ASCII counts as part of a name, so a caller has to trim it from a host.
6. A query never allocates, and no host or cookie's domain makes it crash or hang.
7. However a host is spelled, it's either refused or gets the site that its ASCII form from a URL parser would get, apart from `ς`.
8. The order of two hosts makes no difference.
9. Asking by registry entries alone gives exactly the answers of the same list with its private entries taken out. So rule 5 is about the entries that are asked by.
10. A host may only share a cookie with a domain in its own site, going by all entries. So it's never shared with an ending, or with anything beyond the host's ending. Nor is it shared with a wildcard's own name, such as `sch.uk` for `*.sch.uk`, unless an exception matches that name.
11. Wherever a list with all its entries in sections is cut, other than between two sections, it's refused or has lost no entry.

## Other rules
- Of two matching exceptions, the one with the most parts wins.
- If no entry matches, the last part is the ending. The origin is then `unlisted`.
- An entry of any kind matches a host whose last parts fit it, whether or not it wins. So `*.ck` matches `a.ck` but not `ck`, and a written `*` matches every domain name.
- The origin is `registry` if a registry entry matches, and registry entries alone give the same ending as all entries do. Any other host that's matched is `private`.
- An entry is redundant only if leaving it out changes no ending and no origin, asked either way. None is kept. Of an entry that's in both sections, it's the private copy that's dropped.
- An entry is private if it's between the lines `// ===BEGIN PRIVATE DOMAINS===` and `// ===END PRIVATE DOMAINS===`. The same lines with `ICANN` for `PRIVATE` are markers too. A list may have any number of sections of each kind, in any order. A marker is a whole line, exactly so, apart from what's ignored around an entry.
- A BEGIN inside any section, or an END that isn't the open section's, is a `bad_section`. The earliest bad line is reported. A section that never ends is reported at its BEGIN, and only if nothing else is wrong.
- A text with no entry, and nothing else wrong, is refused as `no_entries`, at line 1 and with an empty `text`. Lists of entries may be empty.
- With two lists of entries, a bad entry's place counts through the registry entries and on through the private ones.
- A wildcard stands for exactly one part, so `*.kobe.jp` doesn't make `kobe.jp` an ending. List that too if you want it.
- A wildcard is only the whole first part of an entry, and any other use is refused.
- `example.com.` isn't the same site as `example.com`. The final dot doesn't affect matching, and stays on the site and the ending.
- A part of an entry is at most 63 bytes in its ASCII form. A host's parts may be of any length.
- A part that's too long for DNS, as of 70 letters `é`, doesn't match its `xn--` form. The host is cut where its ASCII form is, but the two are different sites if the part is in the site.
- A list is trusted, so the builder needn't resist entries that are chosen to collide.
- A host isn't a domain name if it's empty, has an empty part, ends in a decimal or `0x` number, has any ASCII character but letters, digits, `-`, `_` and dots, or is oddly spelled. It may have punctuation and symbols outside ASCII.
- A name is oddly spelled if it has a space, control or invisible character from anywhere in Unicode, U+FFFD, `。`, or anything that a URL parser (UTS 46) would respell, such as a wide letter, `İ` or an accent that's typed separately. A joiner is allowed after a character outside ASCII.
- That goes for everyday letters too: Turkish `İ`, Thai `ำ`, Armenian `և`, and a Hindi letter with its nukta as one character. The parser's form of such a host is split.
- An oddly spelled host is refused and never respelled. It's the same site only as itself, in any case of its letters, so none of its parts matches an `xn--` form.
- One dot at the start of a cookie's domain is ignored, and a domain that's then empty is `refused`. A dot at the start of the host isn't ignored.
- A cookie is `host_only` if the domain is the host, and the host has no site or is a wildcard's own name that no exception matches. Otherwise it's `shared` if the host has a site, and the domain is the host, its site or a name between them. Anything else is `refused`.
- An exception matches a wildcard's own name if it's for that name or a parent of it, in either section.
- A cookie's domain is compared as hosts are, so the rules on `xn--` forms, `ς`, final dots and odd spellings apply. Any text that isn't a domain name, even with a port or a comma, is `host_only` for itself, unless it's empty.
- An entry further down doesn't stop a site from sharing a cookie. With the entry `s3.amazonaws.com`, `www.amazonaws.com` still gets `shared` for `amazonaws.com`.
- One bad entry refuses the whole list. An entry is bad if it isn't a domain name, has a final dot, a stray `*` or `!` or a part that's too long, or is an exception of one part.
- The only ASCII characters in a part of an entry are letters, digits, `-` and `_`, and the only others are letters, marks and numbers (Unicode's categories L, M and N), and joiners where a host may have them. Breaking that is a `bad_character`. A comment may have anything.
- An entry with several problems is refused for the first that's found. Its parts are checked from left to right, each in this order: `empty_part`, `misplaced_wildcard`, a `bad_character` that's an ASCII space or control or one of `!#%/:<>?@[\]^|`, `long_part`, a `bad_character` that's hidden, and `unsafe_spelling`. Then come `address`, `short_exception` and any other `bad_character`. So `a/b.1` is a `bad_character`, and `a,b.1` is an `address`.
- An entry is also bad if it has `ς`, since it would miss the hosts that a URL parser gives.
- In a list's text, a line ends with LF, CR LF or CR. A byte order mark at the start of a line and any Unicode spaces around an entry are ignored, and a comment may follow an entry. A second word on the line is refused.
- Case is Unicode's simple folding, so `ß` doesn't match `ss`. A part with `ς` matches the `xn--` form of the same part with `σ`, and not its own.
- `entries()` is sorted, in lower case and in `xn--` forms, and has each kept entry once. So is each section's listing, and building from those two gives the same answers.
- The Public Suffix List of February 2023 fits in 145,000 bytes.
