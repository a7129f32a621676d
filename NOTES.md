# Notes

## Open questions
SPEC.md doesn't settle these. Each has the answer that the package gives today.

- **Is `ς` the same letter as `σ`?** Yes, since SPEC.md says that case makes no difference and both are `Σ`. But a URL parser keeps them apart. So the host `βόλος.gr`, passed in Unicode, is the same site as `βόλοσ.gr`, which may have another owner, and doesn't match its own form `xn--nxasmm1c.gr`, in a host or in an entry. That can break rule 5. The alternative is to keep `ς`, which breaks rule 4 for `ΒΌΛΟΣ.gr`.
- **May a list come from an attacker?** No. The builder's hash is fixed, so entries that are chosen to collide take quadratic time: 80,000 took 18 s. The alternative is a random seed, which callers would have to pass or grant.
- **Which of two matching exceptions wins?** The one with the most parts, which keeps more owners apart.
- **What if no entry matches?** The last part is the ending, as in the Public Suffix List. So an entry of one part, such as `com`, is redundant, and a caller can't ask whether an ending was listed.
- **Does `*.kobe.jp` make `kobe.jp` an ending?** No. A wildcard stands for exactly one part. libpsl says yes, so list `kobe.jp` too if you want that.
- **May a wildcard stand in the middle of an entry?** No. As in the Public Suffix List, it's only the whole first part, and any other use is refused.
- **Is `example.com.` the same site as `example.com`?** No, as in the URL Standard. The final dot doesn't affect matching, and stays on the site and the ending.
- **How long may a part be?** In an entry, 63 bytes in its ASCII form, which is DNS's limit. A host's parts may be of any length.

## Rules that must always hold
1. An exception beats every other match, and otherwise the ending with the most parts wins.
2. Dropping a redundant entry never changes an answer.
3. Matches fall only on whole parts between dots.
4. Letter case makes no difference.
5. Two owners under a shared ending are never called the same site.
6. A query never allocates, and no host makes it crash or hang.
7. However a host is spelled, it's either refused or gets the site that its ASCII form from a URL parser would get, apart from `ς`.
8. The order of two hosts makes no difference.

## Other rules
- A host isn't a domain name if it's empty, has an empty part, ends in a decimal or `0x` number, has one of `#%/:<>?@[\]^|`, or is oddly spelled.
- A name is oddly spelled if it has a space, control or invisible character from anywhere in Unicode, U+FFFD, `。`, or anything that a URL parser (UTS 46) would respell, such as a wide letter, `İ` or an accent that's typed separately. A joiner is allowed after a character outside ASCII.
- An oddly spelled host is refused and never respelled. It's the same site only as itself, in any case of its letters, so none of its parts matches an `xn--` form.
- One bad entry refuses the whole list. An entry is bad if it isn't a domain name, has a final dot, a stray `*` or `!` or a part that's too long, or is an exception of one part.
- The only ASCII characters in a part of an entry are letters, digits, `-` and `_`, and it has no other punctuation (Unicode's category P). Breaking that is a `bad_character`, unless the entry has another problem too. Comments and hosts may have punctuation.
- An entry is also bad if it has `ς`, since it would miss the hosts that a URL parser gives.
- In a list's text, a line ends with LF, CR LF or CR. A byte order mark at the start of a line and any Unicode spaces around an entry are ignored, and a comment may follow an entry. A second word on the line is refused.
- Case is Unicode's simple folding, so `ς` matches `σ`, and `ß` doesn't match `ss`.
- `entries()` is sorted, in lower case and in `xn--` forms.
