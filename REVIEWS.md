# Reviews

## 2027-01-07, of 14ebad3
**No bug found.** "The real list" below is the Public Suffix List of February 2023.

### What I tried
- About 540,000 splits, origins, comparisons and cookie answers, against a model written for this review. They covered every entry of the real list, and 6,000 small random lists whose endings, wildcards and exceptions overlap in both sections. Hosts had mixed case, `xn--` forms, final dots and long parts. All agreed.
- For 500 of those lists, `entries()` gave the same answers as the whole list, and none of its entries could be left out.
- The sites of 29,416 hosts, against libpsl. They differ only as in 1 below.
- About 860,000 Unicode hosts that ICU 72's UTS 46 accepts, with every character, runs of marks and long Punycode. None was refused needlessly. The others matched ICU's form, apart from 4 and 5 below and parts too long for DNS.
- The real list twice over, cut short, and with other line ends and markers. Ports, addresses, stray dots and punctuation as hosts and cookie domains.
- Lists of 500,000 entries in ten patterns, each built in under a second, and hosts of up to 9 MB. Nothing panicked or hung.
- README.md's `stet add` and its demo.

### For the owner to decide
Each follows SPEC.md or NOTES.md as written, but could hurt a user. The worst is first.

1. **A wildcard's own name can set a cookie for every owner under it.** The real list has `*.sch.uk`, and `cookie_reach("sch.uk", "sch.uk")` is `:shared`. A jar that sends it to every host under that domain gives it to every school. The same goes for 91 of the list's 107 wildcards. libpsl gives those 91 names no site, which would make the cookie `:host_only`. Should a wildcard make its own name an ending, at least for cookies?
2. **So can a site with an ending further down.** `cookie_reach("www.amazonaws.com", "amazonaws.com")` is `:shared`, though `ann.s3.amazonaws.com` is another owner's. README.md's advice, to ask again before sending a cookie, covers this and 1. But it comes after the table of what a jar does, and reads as optional.
3. **A list that's cut short before its private section is accepted.** Cut the real list just after its line `co.uk`, and `ann.github.io` gets `:shared` for `github.io`. Cut it just before, and `ann.co.uk` is also the same site as `bob.co.uk`. An empty list is accepted too. A cut inside the private section is refused. Should `// ===BEGIN ICANN DOMAINS===` need its END as well?
4. **`ς` matches the other owner's name, and not its own.** `www.βόλος.gr` gets `:shared` for `βόλοσ.gr`, and `:refused` for `xn--nxasmm1c.gr`, which is its own site's ASCII form. Should a host with `ς` be refused, as such an entry is?
5. **Rule 7 depends on the parser's age.** `STRAẞE.de`, with a capital `ẞ`, is the same site as `straße.de`, as in today's UTS 46. ICU 72 takes it to `strasse.de`, which may have another owner. Neither README.md nor NOTES.md says which version is meant.
6. **A mistyped pair of markers is taken for comments.** With `//===BEGIN PRIVATE DOMAINS===` and an END like it, the list is accepted, and `github.io` has the origin `:registry`. Likewise, a comment runs on past U+0085 or U+2028, so the real list with those as its line ends is accepted as empty.
7. **An exception cancels any ending under it.** With `*.ck`, `!www.ck` and the private entry `blog.www.ck`, `a.blog.www.ck` and `b.blog.www.ck` are one site, and the private entry is dropped without a word. Rule 1 asks for that, and here it wins over rule 5.
8. **A query slows in step with the entries under one name of two parts.** With `c0.example.com`, `c1.example.com` and so on, `split` took 0.2 µs at 10,000 entries, 1.2 µs at 100,000 and 11 µs at a million. With a million directly under `com`, it took 0.2 µs. The real list is far too small for this to matter.

## 2027-01-07, of f94642e
**No bug found.** This second review looked where the one above didn't. That one's eight gaps are still open.

### What I tried
- 875,000 Unicode hosts against the UTS 46 table for Unicode 17, from Python's `idna` 3.13. They had every character that it allows, the newest marks paired with every other mark, and the newest characters that compose. Apart from `ς`, each was refused with cause or matched its ASCII form. The normal forms came from Stet's `unicode.nfc`, so that step wasn't independent. About 1,800 of the newest characters were tried as entries too.
- 540,000 queries against a new model, on random lists built from up to 400,000 names, which is more than a shortcut can number. Some hosts and cookie domains had a stray character or a flipped bit. The plain, `--no-avx512`, `--dev` and `--min` builds all agreed with the model.
- 60,000 list texts that mixed line ends, byte order marks, spaces, comments, markers and bad entries. Each gave the right entries in each section, or the right line and reason.
- 940,000 pairs of hosts that lay against unreadable memory, passed from C, with and without AVX-512. Nothing read past either end.
- The real list as a constant made at build time, as a copy, and shared by 16 tasks. All gave the same answers. `stet release` passes.
- 60 lists of 200,000 numbered names, with the number at 20 offsets, ten million blank lines, and runs of two million marks or joiners. None took a second.
- The benchmark before and after the cookie ticket. The older calls are no slower, and the tree is the same size. Without AVX-512, a common `split` takes 34 ns, against 17 ns with it.

I didn't run it on ARM or in JavaScript.

### For the owner to decide
These go on from the eight above, and the worst is first.

9. **A certificate's wildcard name gets a site.** README.md advises `site(host, :registry_only)` for certificates. For `*.co.uk` it gives the site `*.co.uk`, and likewise for `*.com`, since a host may have punctuation. A caller that only refuses names with no site would pass a certificate for every owner under `co.uk`. Should a host with `*` be refused, or should README.md say to take off the `*.` first?
10. **An entry with a stray symbol is accepted, and its ending is lost.** In a list of `uk` and `co.uk`, put U+FFFC, U+FFFB or U+2800 after `co.uk`. The list is accepted, and `ann.co.uk` gets `:shared` for `co.uk`. U+FFFC can be left by pasting from rich text, and the others may show as nothing, though Unicode doesn't class them as ignorable or as spaces. A URL parser rejects the first two, so no real host could match such an entry. Should NOTES.md's "invisible character" cover them?
11. **Punctuation after a host joins its owners.** `ann.co.uk,` and `bob.co.uk,` are the same site, since their ending is the unlisted `uk,`. And by README.md's advice on finding links, `example.com,` is passed over, while `(example.com` is a link with that whole text as its site. Should the advice say to trim each word first?
