# Notes

## Open questions
Each has the answer that the package gives today.

- **Should an everyday letter that a URL parser respells be refused?** Yes, as any other respelled character is. So a host isn't split if it has Turkish `İ`, Thai `ำ`, Armenian `և`, or a Hindi letter and its nukta as one character, though ordinary words have them. The parser's form of it is split. The alternative is to respell hosts.
- **Does a part that's too long for DNS match its `xn--` form?** No. A host with such a part, as of 70 letters `é`, is cut where its ASCII form is, but `is_same_site` calls the two different if the part is in the site. That joins no owners. The alternative, with no allocation, takes quadratic time.

## Rules that must always hold
1. An exception beats every other match, and otherwise the ending with the most parts wins.
2. Dropping a redundant entry never changes an answer.
3. Matches fall only on whole parts between dots.
4. Letter case makes no difference.
5. Two owners under a shared ending are never called the same site. The one limit is that `ς` matches `σ`, by rule 4, so `βόλος.gr` is the same site as `βόλοσ.gr`. A caller who needs the two kept apart passes the `xn--` form.
6. A query never allocates, and no host makes it crash or hang.
7. However a host is spelled, it's either refused or gets the site that its ASCII form from a URL parser would get, apart from `ς`.
8. The order of two hosts makes no difference.

## Other rules
- Of two matching exceptions, the one with the most parts wins.
- If no entry matches, the last part is the ending. So an entry of one part, such as `com`, is redundant, and a caller can't ask whether an ending was listed.
- A wildcard stands for exactly one part, so `*.kobe.jp` doesn't make `kobe.jp` an ending. List that too if you want it.
- A wildcard is only the whole first part of an entry, and any other use is refused.
- `example.com.` isn't the same site as `example.com`. The final dot doesn't affect matching, and stays on the site and the ending.
- A part of an entry is at most 63 bytes in its ASCII form. A host's parts may be of any length.
- A list is trusted, so the builder needn't resist entries that are chosen to collide.
- A host isn't a domain name if it's empty, has an empty part, ends in a decimal or `0x` number, has one of `#%/:<>?@[\]^|`, or is oddly spelled.
- A name is oddly spelled if it has a space, control or invisible character from anywhere in Unicode, U+FFFD, `。`, or anything that a URL parser (UTS 46) would respell, such as a wide letter, `İ` or an accent that's typed separately. A joiner is allowed after a character outside ASCII.
- An oddly spelled host is refused and never respelled. It's the same site only as itself, in any case of its letters, so none of its parts matches an `xn--` form.
- One bad entry refuses the whole list. An entry is bad if it isn't a domain name, has a final dot, a stray `*` or `!` or a part that's too long, or is an exception of one part.
- The only ASCII characters in a part of an entry are letters, digits, `-` and `_`, and it has no other punctuation (Unicode's category P). Breaking that is a `bad_character`, unless the entry has another problem too. Comments and hosts may have punctuation.
- An entry is also bad if it has `ς`, since it would miss the hosts that a URL parser gives.
- In a list's text, a line ends with LF, CR LF or CR. A byte order mark at the start of a line and any Unicode spaces around an entry are ignored, and a comment may follow an entry. A second word on the line is refused.
- Case is Unicode's simple folding, so `ß` doesn't match `ss`. A part with `ς` matches the `xn--` form of the same part with `σ`, and not its own.
- `entries()` is sorted, in lower case and in `xn--` forms.
