# boundary

This package finds where a site's own name begins in a host name. `shop.co.uk` has one owner, so it's a *site*, while `co.uk` is an *ending* that anyone can register under. A browser needs to tell the two apart to keep one owner's cookies from another.

You provide the list of endings, such as the Public Suffix List. The package drops the redundant ones, and packs the rest into a small tree. It can then split a host, compare two hosts and check a cookie's domain, all without allocating.

## A first program
Create a program and add the package to it. DIR is the path of this folder, and adding it takes about a minute the first time.

```sh
stet new sites tool empty
cd sites
stet add DIR local/boundary
```

Save this list as endings.txt:

```text
// Each line is an ending, a wildcard or an exception.
com
uk
co.uk
*.kobe.jp
!city.kobe.jp
```

Replace src/main.stet with this:

```stet
import io
import local/boundary { Endings }

fn main() {
  endings = Endings.parse(io.read_text("endings.txt"))

  for host in ["www.shop.co.uk", "www.city.kobe.jp", "co.uk"] {
    Console.print("{host} is in {endings.site(host) else "no site"}")
  }

  for domain in ["shop.co.uk", "co.uk"] {
    reach = endings.cookie_reach("www.shop.co.uk", domain)
    Console.print("www.shop.co.uk's cookie for {domain} is {reach.name}")
  }
}
```

Allow the program to read the list, and run it:

```sh
stet needs src/main.stet --fix
stet run
```

It prints:

```text
www.shop.co.uk is in shop.co.uk
www.city.kobe.jp is in city.kobe.jp
co.uk is in no site
www.shop.co.uk's cookie for shop.co.uk is shared
www.shop.co.uk's cookie for co.uk is refused
```

Before you rely on it, read "Cookies" and "Limits" below.

## Calls
| Call | What it does |
|-|-|
| `Endings.parse(list)` | It builds the tree from a list's text. If the list is refused, it fails with a `BadEntry` that gives the line and the reason. |
| `Endings.new(entries, private)` | It builds the tree from a list of registry entries and, if you like, one of private entries. Both may be empty. |
| `split(host)` | It returns the host's `subdomain`, `site` and `ending`, as slices of it, or none if it isn't a domain name. |
| `site(host)` | It returns just the site. A host that's only an ending has none. |
| `is_same_site(a, b)` | It says whether two hosts have the same site. A host with none is the same site only as itself. |
| `origin(host)` | It says whether the host's ending is `:registry`, `:private` or `:unlisted`, or returns none if the host isn't a domain name. |
| `cookie_reach(host, domain)` | It says whether the host's cookie for the domain is `:shared`, `:host_only` or `:refused`. |
| `entries()` | It lists the entries that were kept. `entries(:registry)` and `entries(:private)` list one section's. |
| `size_in_bytes()` | It returns the size of the tree, with its filter and shortcuts. |

Pass a host with no port, in ASCII or in Unicode. Case makes no difference, in any script, and a part in Unicode matches its `xn--` form. Slices keep the host's own spelling, so compare hosts by `is_same_site`, and not by `==` on their sites.

## Lists
A list's text has an entry on each line. It may also have blank lines, and comments that begin with `//`.

| Entry | What it means |
|-|-|
| `co.uk` | This is an ending. |
| `*.kobe.jp` | This is a wildcard. Any one part before `kobe.jp` makes an ending. `kobe.jp` is the wildcard's *own name*, and isn't an ending unless you list it too. |
| `!city.kobe.jp` | This is an exception. It's a site, so its ending is `kobe.jp`. |

An exception beats every other match, and otherwise the ending with the most parts wins. Of two exceptions, the one with the most parts wins. With no match, the last part is the ending.

A *registry* entry, such as `co.uk`, is an ending that names are registered under. A *private* one, such as `github.io`, is a registered name that its owner shares out. These markers divide a list into sections:

    // ===BEGIN ICANN DOMAINS===
    // ===END ICANN DOMAINS===
    // ===BEGIN PRIVATE DOMAINS===
    // ===END PRIVATE DOMAINS===

An entry is private if it's between the PRIVATE markers, and any other is a registry's. A list needn't have markers. It's refused if they don't pair up, if one section is inside another, or if it has no entry. So a download that breaks off inside a section, or before the first entry, is refused. To get that protection for a list of your own, put it between the two ICANN markers. The PRIVATE pair would protect it too, but would make its entries private.

## Which call to use
`split`, `site`, `is_same_site` and `origin` go by all entries. With `:registry_only` as a last argument, they answer as if the list had no private ones. `cookie_reach` always goes by all entries.

- **For cookies,** ask `cookie_reach` as the next section says, and ask `is_same_site(a, b)` for `SameSite`. Never ask by registry entries alone, which would make `ann.github.io` and `bob.github.io` one site.
- **For certificates and abuse reports,** ask `site(host, :registry_only)`. That's the name that was really registered, which for `ann.github.io` is `github.io`. Take `*.` off a certificate's name first, since a name with it has no site. Then `*.shop.co.uk` gives `shop.co.uk`, and `*.co.uk` still gives none. A wildcard's own name, such as `sch.uk`, has a site though the names under it are endings, so also check that the name has one with a letter in place of its `*`.
- **For finding links,** test `origin(word) is some(:registry | :private)`. `example.com` has a listed ending, while `report.pdf` is `:unlisted`, though it has a site. Trim the punctuation and symbols from both ends of the word first, in ASCII or not. Otherwise `(example.com` is missed, and `“example.com` is taken whole. To pass over a bare ending such as `com`, also check that `site(word, :registry_only)` isn't none.

The origin is `:unlisted` if no entry matches the host. It's `:registry` if a registry entry does, and registry entries alone give the same ending as all entries do. Otherwise it's `:private`.

## Cookies
A jar has to ask `cookie_reach(host, domain)` both when it stores a cookie that names a domain, and before it sends a shared one. Don't compare the ends of the two names by hand. A cookie that names no domain is for its one host, and needs no check.

| Answer for the host that set it | When | What the jar must do |
|-|-|-|
| `:shared` | The host has a site, and the domain is the host, its site or a name between them, unless the next row fits. So `www.shop.co.uk` may name `shop.co.uk`. | Store the cookie for that domain. **Before sending it to any host, ask `cookie_reach` of that host and the domain, and send it only if that's `:shared` too.** |
| `:host_only` | The domain is the host itself, which has no site, as with `localhost`, `github.io` or `10.0.0.1`. Or the host names itself and is a wildcard's own name, as `sch.uk` is with the entry `*.sch.uk`, and no exception matches it. | Keep the cookie for that one host, and never send it to a host under it. |
| `:refused` | Anything else is refused, such as `co.uk`, `myshop.co.uk` or an empty domain from `www.shop.co.uk`. | Drop the cookie. |

The check before sending is needed because a site may have other owners further down. With the entry `s3.amazonaws.com`, `www.amazonaws.com` gets `:shared` for `amazonaws.com`. `ann.s3.amazonaws.com` is another owner's, and gets `:refused` for it. So Ann can't set that cookie, and a jar that checks doesn't send it to her.

One dot at the start of the domain is ignored. The names are compared as hosts are, so case and `xn--` forms make no difference, while a final dot does.

## What's refused
In this package, "a URL parser" means one that follows UTS 46 for Unicode 17.

A host that isn't a domain name isn't split, and is the same site only as itself. A host isn't one if any of these is true:
- It's an IP address, or has an empty part.
- It has any ASCII character but letters, digits, `-`, `_` and dots, as `*.co.uk` and `ann.co.uk,` do.
- It's *oddly spelled*, which means that it has a hidden character or that a URL parser would spell it another way. That covers wide letters, `。`, spaces, invisible characters and accents that are typed separately. It also covers a few everyday letters that a parser takes apart, such as Turkish `İ` and Thai `ำ`, so pass the parser's form of a host that has one. The check is exact, with no margin of extra refusals.

One bad entry refuses the whole list, since a lost ending would join its owners into one site. An entry's name, after any `*.` or `!`, is refused for the same reasons as a host, or for a `ς`, so write that one in ASCII. It's also refused for anything in a part but letters, marks, numbers, `-`, `_` and the joiners that some scripts need, as in `co.uk,` or `co.uk©`. If a name really has punctuation or a symbol outside ASCII, as `col·legi.cat` and `☃.net` do, list its `xn--` form. NOTES.md has the remaining edge cases.

## Limits
These can put two owners in one site, or in one cookie's reach:
- **A list that's cut between two sections, or that has no markers and is cut, is accepted.** The owners under each lost ending become one site. For the Public Suffix List, check that `entries(:private)` isn't empty, since that section comes last. For a list without markers, check its size or checksum before you parse it.
- **An exception cancels every ending under it, even a private one.** With `*.ck` and `!www.ck`, the private entry `blog.www.ck` is dropped, and `a.blog.www.ck` is the same site as `b.blog.www.ck`.
- **Only CR and LF end a line.** A comment runs on past any other line end, such as U+2028, and hides the entries after it.
- **A host may have punctuation and symbols outside ASCII,** since `col·legi.cat` is a real name. So `ann.co.uk”` and `bob.co.uk”`, each with a curly quote left on it, are one site. Trim a name that you take from text.
- **`ς` matches `σ`,** since both are `Σ`, but a URL parser keeps them apart. So `βόλος.gr` is the same site as `βόλοσ.gr`, which may have another owner, and it doesn't match its own `xn--` form. If you need the two kept apart, pass the `xn--` form.
- **Older URL parsers take `ẞ` to `ss`.** Here `STRAẞE.de` is the same site as `straße.de`, but such a parser visits `strasse.de`, which may have another owner. If yours is older, pass the ASCII form that it gives.

These affect other answers, or speed:
- **A mistyped marker is a comment.** If only one of a pair is mistyped, the list is refused. If both are, as with `//===` for `// ===`, it's accepted, and the entries between them are a registry's.
- **A part that's too long for DNS doesn't match its `xn--` form.** That's one whose ASCII form is over 63 bytes, as with 70 letters `é`. The two hosts are cut in the same place, but they're different sites if that part is in the site.
- **Queries slow down when very many entries are under one name of two parts.** With `c0.example.com`, `c1.example.com` and so on, `split` took 0.2 µs at 10,000 entries, 1.2 µs at 100,000 and 11 µs at a million. The Public Suffix List is far too small for this to matter.
- **A host may come from anyone, but a list is trusted.** The builder doesn't resist entries that are chosen to collide, and takes quadratic time on them.

## Demo
The demo splits each host that you name, and says if it's the same site as the one before. Run it from this folder:

    stet build demo/main.stet -o tmp/demo
    tmp/demo demo/endings.txt www.shop.co.uk MAIL.Shop.co.uk port.kobe.jp 10.0.0.1

It prints:

    www.shop.co.uk: site shop.co.uk, ending co.uk
    MAIL.Shop.co.uk: site Shop.co.uk, ending co.uk (same site)
    port.kobe.jp: a shared ending
    10.0.0.1: not a domain name

## Size and speed
The Public Suffix List of February 2023 has 9,506 entries. None is redundant. The tree takes 141,385 bytes, and about 4 ms to build. About 42 KB of that is two tables that only save time: a Bloom filter, which settles most hosts without a search, and shortcuts to short endings such as `com` and `co.uk`.

These times are from one server with AVX-512, with the hosts in the cache:

| Call | Time |
|-|-|
| `split`, under common endings | 18 ns |
| `split`, under entries picked at random | 75 ns |
| `split`, of a host of 200 bytes | 85 ns |
| `split`, of a host in Unicode | 190 ns |
| `split`, of a host with combining marks, as in Hindi or Thai | 750 ns |
| `is_same_site`, for two different sites | 7 ns |
| `origin`, under common endings | 100 ns |
| `cookie_reach`, for a host's own site | 50 ns |

The quick way is for ASCII domain names of two or more parts and under 64 bytes. bench/browser.stet asks 50 million queries about 100,000 hosts, which don't fit in the cache. That takes about 5 s there, and longer without AVX-512. To time your own list, name it in place of demo/endings.txt:

    stet build bench/main.stet -o tmp/bench
    tmp/bench demo/endings.txt
    stet build bench/browser.stet -o tmp/browser
    tmp/browser demo/endings.txt

## What's proved
The rules in this section hold for every list that's accepted, whether you ask by all entries or by registry entries alone. They're claims on the public calls, in boundary.stet and proved.stet, so they cover both building the tree and every way of searching it. They take the claims of Stet's own libraries as given.

The rules about answers rest on two jobs that are only tested:
- **Handling Unicode, in a host, a cookie's domain or an entry.** That's deciding which spellings to refuse, ignoring case, making `xn--` forms and comparing names. So even for a host in ASCII, it's only tested that `a.xn--55qx5d.cn` matches the entry `公司.cn`.
- **Reading a list's text.** It's proved that `parse` keeps each entry that it finds, in its section, and never accepts a text in which it finds none. That it finds lines, comments, spaces and markers rightly is only tested.

Given those, this is proved:

- **The ending is the one that the list gives.** The longest exception wins, and otherwise the longest match. That rule is `ending_of`, in src/rules.stet.
- **The origin is the one that the list gives,** by the rule `origin_of`, in the same file. Every domain name has one, and no other text does. If it's `:registry`, the host is split alike either way.
- **Dropping a redundant entry changes no answer,** cookies included. Nor does the order of a section's entries.
- **Asking by registry entries alone** gives the same pieces, comparisons and origins as the list without its private entries, and never the origin `:private`.
- **The pieces fall on dots and make up the host,** and the site is the ending and one more part. Every domain name is split, and no other text is. So a host with `*`, `,` or any other ASCII but letters, digits, `-`, `_` and dots has no site.
- **`is_same_site` agrees with comparing the two sites,** or the two hosts if the first has no site. In ASCII, that comparison ignores case and nothing else.
- **Owners stay apart, among ASCII hosts.** Two hosts with different parts just before an ending, such as `ann.co.uk` and `bob.co.uk`, are never the same site, unless an exception covers them. That includes an ending that a wildcard makes.
- **The case of an ASCII host doesn't change** whether it's split, or where, or its origin.
- **A cookie gets the right answer, for names in ASCII.** It's `:host_only` if the domain is the host and isn't empty, and the host has no site or is a wildcard's own name that no exception matches. Otherwise it's `:shared` if the host has a site, and the domain is the host, its site or a name between them. Anything else is `:refused`. One dot at the start of the domain is ignored, and so is the case of either name.
- **A shared cookie's domain is in the host's site, for names in ASCII,** so it's never an ending. Each host that's one part longer than the domain is in that site too, unless an entry has that host's name. An entry further down may still put other owners under the domain, as with `amazonaws.com` above. Keeping the cookie from them is the jar's job, as "Cookies" says.
- **`split`, `site`, `is_same_site`, `origin` and `cookie_reach` never panic,** allocate or loop forever, whatever text you pass, in ASCII or not.
- **No index is out of range and no sum overflows** in building a list, or in `entries()`.

## What's checked at run time
A failure of either would be a panic. No query makes these checks.
- The builder checks that each label that it makes from Unicode is one part, in printable lower-case ASCII.
- `entries()` checks that each label that it reads back is text.

## What's only tested
- Case outside ASCII, `xn--` forms and the comparing of hosts that have Unicode in them are tested against a plain version, tests/plain.tests. That's done on real entries, and on generated hosts of every size and spelling.
- The answer for a cookie whose host or domain has Unicode in it is compared with the same plain version. It's proved that `:shared` needs a match with whole parts that take in the host's site, but not that such a match is always found.
- Tests check which hosts in Unicode are refused, and that the others get the site of a URL parser's form. They try every assigned character that isn't for private use, against a plain version of UTS 46's mapping, and every pair that could compose, against Unicode's normal forms.
- Tests check that a refused host in Unicode is the same site only as itself, and that the order of two hosts makes no difference.
- Tests check that good entries are accepted, and that bad ones are refused with the right line and reason. The same goes for markers that don't pair up.
- Generated lists are cut at every byte, to check that one that's cut inside a section is refused.
- Tests check that no layout of a list's text loses an entry, and that an accepted entry matches the hosts that a URL parser gives. The second is tried with the same characters as hosts are.
- Tests check that the builder leaves no redundant entry, what `entries()` lists, and that building from the two sections' listings gives the same answers.
- It isn't proved that building and `entries()` come to an end. test/large.stet tries 450,000 entries, an entry of 200,000 parts, and hosts and cookie domains of megabytes.
- Tests keep the tree tiny. A generated list like the Public Suffix List has to fit in 145,000 bytes, and `size_in_bytes()` is compared with what's allocated.
- Tests check that the quick way is taken at all. The times above are measured by hand.

## Where things are
| Place | What it has |
|-|-|
| boundary.stet | It has the public calls and their claims. |
| proved.stet | It has the laws that take several calls to state. |
| src/ | reader.stet and entry.stet read a list, and draft.stet builds the tree. tree.stet answers the queries, and begins with a map of the ways through it. The claims' words are in names.stet and rules.stet, which also proves which match wins. |
| src/proofs/ | It has the lemmas, and you needn't read them to see what's claimed. |
| tests/ | It has the tests of the public calls, by subject. They compare answers with model.tests and plain.tests, which share no code with the package. |

To check a change, run `stet prove --thorough` and then `stet test --thorough --scripts`. They may say that two tables in src/unchanged.tests are "slow to work out". That's expected, and doesn't affect a program that uses the package.
