# boundary

Finds where a site's own name begins in a host name: `shop.co.uk` has one owner, while `co.uk` is an ending that anyone can register under. You provide the endings, such as the Public Suffix List. The builder drops the redundant ones, and packs the rest from right to left into a LOUDS tree. Queries don't allocate.

Add the package with `stet add DIR local/boundary`, where DIR is this folder. That takes about a minute the first time. Then:

```stet
import local/boundary { Endings }

fn main() {
  endings = Endings.parse("co.uk\n*.kobe.jp\n!city.kobe.jp")
  Console.print(endings.site("www.shop.co.uk") else "no site")  // shop.co.uk
  Console.print(endings.site("www.city.kobe.jp") else "no site")  // city.kobe.jp
  Console.print(endings.site("port.kobe.jp") else "no site")  // no site
  Console.print("{endings.is_same_site("ann.co.uk", "bob.co.uk")}")  // false
}
```

| Call | What it does |
|-|-|
| `Endings.parse(list)` | Builds the tree from text with an entry on each line, and `//` comments. It fails with a `BadEntry` that gives the line and the reason, and so does a text with no entry. |
| `Endings.new(entries, private)` | The same, from a list of registry entries and, if you like, one of private entries. Both may be empty. |
| `split(host)` | Returns the host's `subdomain`, `site` and `ending`, as slices of it, or none if it isn't a domain name. |
| `site(host)` | Returns just the site. A host that's only an ending has none. |
| `is_same_site(a, b)` | Says whether two hosts have the same site. A host with none is the same site only as itself. |
| `origin(host)` | Says whether the host's ending is `:registry`, `:private` or `:unlisted`, or returns none if it isn't a domain name. |
| `cookie_reach(host, domain)` | Says whether the host may set a cookie for the domain: `:shared`, `:host_only` or `:refused`. |
| `entries()` | Lists the entries that were kept. `entries(:registry)` and `entries(:private)` list one section's. |
| `size_in_bytes()` | The size of the tree, with its filter and shortcuts. |

| Entry | What it means |
|-|-|
| `co.uk` | This is an ending. |
| `*.kobe.jp` | Any one part before `kobe.jp` makes an ending. |
| `!city.kobe.jp` | This is a site, so its ending is `kobe.jp`. |

An exception beats every other match, and otherwise the ending with the most parts wins. With no match, the last part is the ending. Case makes no difference, in any script, and a part in Unicode matches its `xn--` form, unless it has a `ς`. Slices keep the host's own spelling, so compare hosts by `is_same_site`, and not by `==` on their sites.

Pass a host with no port, in ASCII or in Unicode. The only ASCII characters in its parts are letters, digits, `-` and `_`. Any other host, such as `*.co.uk` or `ann.co.uk,`, is refused, so it isn't split, and is the same site only as itself.

A host that a URL parser would spell another way is refused too. That covers wide letters, `。`, spaces, invisible characters and accents that are typed separately. It also covers a few everyday letters that a parser takes apart, such as Turkish `İ` and Thai `ำ`, so pass the parser's form of a host that has one. The check is exact, with no margin of extra refusals.

An entry is refused for the same spellings, or for a `ς`, so write that one in ASCII. It's also refused for anything in a part but letters, marks, numbers, `-`, `_` and the joiners that some scripts need, as in `co.uk,` or `co.uk©`. If a name really has punctuation or a symbol outside ASCII, as `col·legi.cat` and `☃.net` do, list its `xn--` form. NOTES.md has the edge cases.

There are two limits on keeping owners apart. A host may have punctuation and symbols outside ASCII, since `col·legi.cat` is a real name. So `ann.co.uk”` and `bob.co.uk”`, each with a curly quote left on it, are one site. Trim a name that you take from text.

And `ς` matches `σ`, since both are `Σ`, but a URL parser keeps them apart. So `βόλος.gr` is the same site as `βόλοσ.gr`, which may have another owner. If you need the two kept apart, pass the `xn--` form.

A host may come from anyone, but a list is trusted. The builder doesn't resist entries that are chosen to collide, and takes quadratic time on them.

## Registry entries and private ones
A registry's ending, such as `co.uk`, is one that names are registered under. A private one, such as `github.io`, is a registered name that its owner shares out. In a list's text, an entry is private if it's between the last two of these markers, and any other is a registry's. A list needn't have markers, but it's refused if they don't pair up, or if one section is inside another:

    // ===BEGIN ICANN DOMAINS===
    // ===END ICANN DOMAINS===
    // ===BEGIN PRIVATE DOMAINS===
    // ===END PRIVATE DOMAINS===

So a download that breaks off inside a section, or before the first entry, is refused. **A cut between two sections, or in a list without markers, can't be seen,** and the owners under each lost ending become one site. For the Public Suffix List, check that `entries(:private)` isn't empty, since that section comes last. Put a list of your own between one pair of markers, or check its size or checksum before you parse it.

`split`, `site`, `is_same_site` and `origin` go by all entries. With `:registry_only` as a last argument, they answer as if the list had no private ones. `cookie_reach` always goes by all entries.

| For | Ask | Why |
|-|-|-|
| Cookies | `cookie_reach(host, domain)` before storing one, and `is_same_site(a, b)` for `SameSite` | `ann.github.io` and `bob.github.io` have different owners. By registry entries alone they're one site, so never ask that way for cookies. |
| Certificates and abuse reports | `site(host, :registry_only)` | That's the name that was really registered, which for `ann.github.io` is `github.io`. Take `*.` off a certificate's name first, since a name with it has no site. Then `*.shop.co.uk` gives `shop.co.uk`, and `*.co.uk` still gives none. A wildcard's own name, such as `sch.uk`, has a site though the names under it are endings, so also check that the name has one with a letter in place of its `*`. |
| Finding links | `origin(word) is some(:registry \| :private)` | Trim the punctuation and symbols from both ends of the word first, in ASCII or not. Otherwise `(example.com` is missed, and `“example.com` is taken whole. `example.com` has a listed ending, while `report.pdf` is `:unlisted`, though it has a site. To pass over a bare ending such as `com`, also check that `site(word, :registry_only)` isn't none. |

The origin is `:unlisted` if no entry matches the host. It's `:registry` if a registry entry does, and registry entries alone give the same ending as all entries do. Otherwise it's `:private`.

## Cookies
Before a jar stores a cookie that names a domain, it asks `cookie_reach(host, domain)`, with the host that sent it. Don't compare the ends of the two names by hand. A cookie that names no domain is for its one host, and needs no check.

| Answer | When | What the jar does |
|-|-|-|
| `:shared` | The host has a site, and the domain is the host, its site or a name between them, unless the next row fits. So `www.shop.co.uk` may name `shop.co.uk`. | Stores the cookie for that domain, so that `mail.shop.co.uk` gets it too. |
| `:host_only` | The domain is the host itself, which has no site, as with `localhost`, `github.io` or `10.0.0.1`. Or the host names itself and is a wildcard's own name, as `sch.uk` is with the entry `*.sch.uk`, and no exception matches it. | Keeps the cookie for that one host, and never sends it to a host under it. |
| `:refused` | Anything else, such as `co.uk`, `myshop.co.uk` or an empty domain from `www.shop.co.uk`. | Drops the cookie. |

One dot at the start of the domain is ignored. The names are compared as hosts are, so case and `xn--` forms make no difference, while a final dot does. The two limits above, on `ς` and on punctuation outside ASCII, apply here too.

A cookie can't be widened past an ending either. With the entry `s3.amazonaws.com`, `ann.s3.amazonaws.com` is refused `amazonaws.com`, though that's no ending, since `bob.s3.amazonaws.com` would get the cookie. `www.amazonaws.com` may still name it. To keep that cookie from Ann and Bob, send a shared cookie only to hosts that get `:shared` for its domain themselves.

## Demo
    stet build demo/main.stet -o tmp/demo
    tmp/demo demo/endings.txt www.shop.co.uk MAIL.Shop.co.uk port.kobe.jp 10.0.0.1

It prints:

    www.shop.co.uk: site shop.co.uk, ending co.uk
    MAIL.Shop.co.uk: site Shop.co.uk, ending co.uk (same site)
    port.kobe.jp: a shared ending
    10.0.0.1: not a domain name

## Size and speed
The Public Suffix List of February 2023 has 9,506 entries. None is redundant. The tree takes 141,385 bytes, and about 4 ms to build. About 42 KB of that is two tables that only save time: a Bloom filter, which settles most hosts without a search, and shortcuts to short endings such as `com` and `co.uk`.

On one server with AVX-512, and with the hosts in the cache:

| Call | Time |
|-|-|
| `split`, under common endings | 18 ns |
| `split`, under entries picked at random | 75 ns |
| `split`, of a host of 200 bytes | 85 ns |
| `split`, of a host in Unicode | 190 ns |
| `split`, of a host with combining marks, as in Hindi or Thai | 750 ns |
| `is_same_site`, for two different sites | 7 ns |
| `origin`, under common endings | 100 ns |
| `cookie_reach`, for a host's own site | 50 ns |

The quick way is for ASCII domain names of two or more parts and under 64 bytes. bench/browser.stet asks 50 million queries about 100,000 hosts, which don't fit in the cache. That takes about 5 s there, and longer without AVX-512. To time your own list:

    stet build bench/main.stet -o tmp/bench
    tmp/bench demo/endings.txt
    stet build bench/browser.stet -o tmp/browser
    tmp/browser demo/endings.txt

## What's proved
These hold for every list that's accepted, whether you ask by all entries or by registry entries alone. They're claims on the public calls, in boundary.stet and proved.stet, so they cover both building the tree and every way of searching it. They take the claims of Stet's own libraries as given.

The rules about answers rest on two jobs that are only tested:
- **Handling Unicode, in a host, a cookie's domain or an entry.** That's deciding which spellings to refuse, ignoring case, making `xn--` forms and comparing names. So even for a host in ASCII, it's only tested that `a.xn--55qx5d.cn` matches the entry `公司.cn`.
- **Reading a list's text.** It's proved that `parse` keeps each entry that it finds, in its section, and never accepts a text in which it finds none. That it finds lines, comments, spaces and markers rightly is only tested.

Given those, this is proved:

- **The ending is the one that the list gives.** The longest exception wins, and otherwise the longest match. That rule is `ending_of`, in src/rules.stet.
- **The origin is the one that the list gives,** by the rule `origin_of`, in the same file. Every domain name has one, and no other text does. If it's `:registry`, the host is split alike either way.
- **Dropping a redundant entry changes no answer,** cookies included. Nor does the order of a section's entries.
- **Asking by registry entries alone** gives the same pieces, comparisons and origins as the list without its private entries, and never the origin `:private`.
- **The pieces fall on dots and make up the host,** and the site is the ending and one more part. Every domain name is split, and no other text is. So a host with `*`, `,` or any other ASCII but letters, digits, `-`, `_` and dots has no site.
- **`is_same_site` agrees with comparing the two sites,** or the two hosts if the first has no site. In ASCII, that comparison ignores case and nothing else.
- **Owners stay apart, among ASCII hosts.** Two hosts with different parts just before an ending, such as `ann.co.uk` and `bob.co.uk`, are never the same site, unless an exception covers them. That includes an ending that a wildcard makes.
- **The case of an ASCII host doesn't change** whether it's split, or where, or its origin.
- **A cookie gets the right answer, for names in ASCII.** It's `:host_only` if the domain is the host and isn't empty, and the host has no site or is a wildcard's own name that no exception matches. Otherwise it's `:shared` if the host has a site, and the domain is the host, its site or a name between them. Anything else is `:refused`. One dot at the start of the domain is ignored, and so is the case of either name.
- **A shared cookie's domain is in the host's site, for names in ASCII,** so it's never an ending. Each host that's one part longer than the domain is in that site too, unless an entry has that host's name. An entry further down may still put other owners under the domain, as with `amazonaws.com` above. Keeping the cookie from them is the jar's job, as "Cookies" says.
- **`split`, `site`, `is_same_site`, `origin` and `cookie_reach` never panic,** allocate or loop forever, whatever text you pass, in ASCII or not.
- **No index is out of range and no sum overflows** in building a list, or in `entries()`.

## What's checked at run time
A failure of either would be a panic. No query makes these checks.
- The builder checks that each label that it makes from Unicode is one part, in printable lower-case ASCII.
- `entries()` checks that each label that it reads back is text.

## What's only tested
- Case outside ASCII, `xn--` forms, and comparing hosts that have Unicode in them. Answers are compared with a plain version, tests/plain.tests, on real entries and on generated hosts of every size and spelling.
- The answer for a cookie whose host or domain has Unicode in it, which is compared with the same plain version. It's proved that `:shared` needs a match with whole parts that take in the host's site, but not that such a match is always found.
- Which hosts in Unicode are refused, and that the others get the site of a URL parser's form. That's tried with every assigned character that isn't for private use, against a plain version of UTS 46's mapping, and with every pair that could compose, against Unicode's normal forms.
- That a refused host in Unicode is the same site only as itself, and that the order of two hosts makes no difference.
- That good entries are accepted, and that bad ones, such as those with punctuation or symbols, are refused with the right line and reason. The same goes for markers that don't pair up.
- That a list that's cut inside a section is refused. Generated lists are cut at every byte.
- That no layout of a list's text loses an entry, and that an accepted entry matches the hosts that a URL parser gives. The second is tried with the same characters as hosts are.
- That the builder leaves no redundant entry, what `entries()` lists, and that building from the two sections' listings gives the same answers.
- That building and `entries()` come to an end. test/large.stet tries 450,000 entries, an entry of 200,000 parts, and hosts and cookie domains of megabytes.
- That the tree stays tiny. A generated list like the Public Suffix List has to fit in 145,000 bytes, and `size_in_bytes()` is compared with what's allocated.
- That the quick way is taken at all. The times above are measured by hand.

The lemmas are in src/proofs/, and you needn't read them to see what's claimed. The words that the claims use for names are in src/names.stet.
