# Reviews

## 2027-01-07, of 14ebad3
**No bug found.** "The real list" below is the Public Suffix List of February 2023.

### What I tried
- About 540,000 splits, origins, comparisons and cookie answers, against a model written for this review. They covered every entry of the real list, and 6,000 small random lists whose endings, wildcards and exceptions overlap in both sections. Hosts had mixed case, `xn--` forms, final dots and long parts. All agreed.
- For 500 of those lists, `entries()` gave the same answers as the whole list, and none of its entries could be left out.
- The sites of 29,416 hosts, against libpsl. They differ only as in 1 below.
- About 860,000 Unicode hosts that ICU 72's UTS 46 accepts, with every character, runs of marks and long Punycode. None was refused needlessly. The others matched ICU's form, apart from 4 and 5 below and parts too long for DNS.
- The real list twice over, cut short, and with other line ends and markers. Ports, addresses, stray dots and punctuation as hosts and cookie domains.
- Lists of 500,000 entries in ten patterns, each built in under a second, and hosts of up to 9 MB. Nothing panicked or hung.
- README.md's `stet add` and its demo.

### For the owner to decide
Each follows SPEC.md or NOTES.md as written, but could hurt a user. The worst is first.

1. **A wildcard's own name can set a cookie for every owner under it.** The real list has `*.sch.uk`, and `cookie_reach("sch.uk", "sch.uk")` is `:shared`. A jar that sends it to every host under that domain gives it to every school. The same goes for 91 of the list's 107 wildcards. libpsl gives those 91 names no site, which would make the cookie `:host_only`. Should a wildcard make its own name an ending, at least for cookies?
2. **So can a site with an ending further down.** `cookie_reach("www.amazonaws.com", "amazonaws.com")` is `:shared`, though `ann.s3.amazonaws.com` is another owner's. README.md's advice, to ask again before sending a cookie, covers this and 1. But it comes after the table of what a jar does, and reads as optional.
3. **A list that's cut short before its private section is accepted.** Cut the real list just after its line `co.uk`, and `ann.github.io` gets `:shared` for `github.io`. Cut it just before, and `ann.co.uk` is also the same site as `bob.co.uk`. An empty list is accepted too. A cut inside the private section is refused. Should `// ===BEGIN ICANN DOMAINS===` need its END as well?
4. **`ς` matches the other owner's name, and not its own.** `www.βόλος.gr` gets `:shared` for `βόλοσ.gr`, and `:refused` for `xn--nxasmm1c.gr`, which is its own site's ASCII form. Should a host with `ς` be refused, as such an entry is?
5. **Rule 7 depends on the parser's age.** `STRAẞE.de`, with a capital `ẞ`, is the same site as `straße.de`, as in today's UTS 46. ICU 72 takes it to `strasse.de`, which may have another owner. Neither README.md nor NOTES.md says which version is meant.
6. **A mistyped pair of markers is taken for comments.** With `//===BEGIN PRIVATE DOMAINS===` and an END like it, the list is accepted, and `github.io` has the origin `:registry`. Likewise, a comment runs on past U+0085 or U+2028, so the real list with those as its line ends is accepted as empty.
7. **An exception cancels any ending under it.** With `*.ck`, `!www.ck` and the private entry `blog.www.ck`, `a.blog.www.ck` and `b.blog.www.ck` are one site, and the private entry is dropped without a word. Rule 1 asks for that, and here it wins over rule 5.
8. **A query slows in step with the entries under one name of two parts.** With `c0.example.com`, `c1.example.com` and so on, `split` took 0.2 µs at 10,000 entries, 1.2 µs at 100,000 and 11 µs at a million. With a million directly under `com`, it took 0.2 µs. The real list is far too small for this to matter.
