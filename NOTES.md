# Notes

## Open questions
None.

## Rules that must always hold
1. An exception beats every other match, and otherwise the ending with the most parts wins.
2. Dropping a redundant entry never changes an answer, origins and cookies included, and neither does the order of a section's entries.
3. Matches fall only on whole parts between dots.
4. Letter case makes no difference.
5. Two owners under a shared ending are never called the same site, unless an exception cancels that ending, by rule 1. One limit is that `ς` matches `σ`, by rule 4. The other is that punctuation or a symbol outside ASCII counts as part of a name.
6. A query never allocates, and no host or cookie's domain makes it crash or hang.
7. However a host is spelled, it's either refused or gets the site that its ASCII form from a URL parser (UTS 46 for Unicode 17) would get, apart from `ς`.
8. The order of two hosts makes no difference.
9. Asking by registry entries alone gives exactly the answers of the same list with its private entries taken out. So rule 5 is about the entries that are asked by.
10. A host may only share a cookie with a domain in its own site, going by all entries. So it's never shared with an ending, or with anything beyond the host's ending. Nor is it shared with a wildcard's own name, such as `sch.uk` for `*.sch.uk`, unless an exception matches that name.
11. Wherever a list with all its entries in sections is cut, other than between two sections, it's refused or has lost no entry.

## Other rules
- **Matching.** An entry of any kind matches a host whose last parts fit it, whether or not it wins. So `*.ck` matches `a.ck` but not `ck`, `!www.ck` matches `www.ck` and every name under it, and a written `*` matches every domain name.
- **Case** is Unicode's simple folding, so `ß` doesn't match `ss`. A part with `ς` matches the `xn--` form of the same part with `σ`.
- **A final dot** doesn't affect matching, and stays on the site and the ending. `example.com.` isn't the same site as `example.com`.
- **A host** is an IP address if its last part is a decimal or `0x` number. A host's parts may be of any length.
- **An oddly spelled name** has a space, control or invisible character from anywhere in Unicode, U+FFFD, or anything that a URL parser would respell, even Armenian `և` or a Hindi letter with its nukta as one character. A joiner is allowed after a character outside ASCII. Such a name is never respelled. It matches itself in any case of its letters, and none of its parts matches an `xn--` form.
- **Cookies.** A domain that's empty after its one ignored dot is `refused`, and a dot at the start of the host isn't ignored. Any other text that isn't a domain name, even with a port or a comma, is `host_only` for itself.
- **A list's text.** A line ends with LF, CR LF or CR. A byte order mark at the start of a line and any Unicode spaces around an entry or a marker are ignored. A comment may follow an entry, and may have anything, but a second word is refused.
- **Markers.** A marker is a whole line. A list may have any number of sections of each kind, in any order. A BEGIN inside any section, an END that isn't the open section's, or the BEGIN of a section that never ends is a `bad_section`.
- **Bad entries.** Beyond what README.md lists, an entry is bad if it has a final dot, a stray `!`, a `*` that isn't a wildcard's whole first part, or a part of over 63 bytes in its ASCII form, or if it's an exception of one part. Its letters, marks and numbers are Unicode's categories L, M and N, and it may have joiners where a host may.
- **Which line is reported.** The earliest bad line is. A section that never ends is only reported if no line is bad. A text with no entry, and nothing else wrong, is `no_entries`, at line 1 and with an empty `text`. With two lists of entries, the place counts through the registry entries and on through the private ones.
- **Which problem is reported.** An entry's parts are checked from left to right, each in this order: `empty_part`, `misplaced_wildcard`, a `bad_character` that's an ASCII space or control or one of `!#%/:<>?@[\]^|`, `long_part`, a `bad_character` that's hidden, and `unsafe_spelling`. Then come `address`, `short_exception` and any other `bad_character`. The first that's found wins, so `a/b.1` is a `bad_character`, and `a,b.1` is an `address`.
- **Dropping.** An entry is redundant only if leaving it out changes no ending and no origin, asked either way. None is kept. Of an entry that's in both sections, it's the private copy that's dropped.
- **Listing.** `entries()` is sorted, in lower case and in `xn--` forms, and has each kept entry once. So is each section's listing, and building from those two gives the same answers.
- **Size.** The Public Suffix List of February 2023 fits in 145,000 bytes.
