# boundary

Finds where a site's own name begins in a host name: `shop.co.uk` has one owner, while `co.uk` is an ending that anyone can register under. You provide the endings, such as the Public Suffix List. The builder drops the redundant ones, and packs the rest from right to left into a LOUDS tree. Queries don't allocate.

Add the package with `stet add DIR local/boundary`, where DIR is this folder. That takes about a minute the first time. Then:

```stet
import local/boundary { Endings }

fn main() {
  endings = Endings.parse("co.uk\n*.kobe.jp\n!city.kobe.jp")
  Console.print(endings.site("www.shop.co.uk") else "no site")  // shop.co.uk
  Console.print(endings.site("www.city.kobe.jp") else "no site")  // city.kobe.jp
  Console.print(endings.site("port.kobe.jp") else "no site")  // no site
  Console.print("{endings.is_same_site("ann.co.uk", "bob.co.uk")}")  // false
}
```

| Call | What it does |
|-|-|
| `Endings.parse(list)` | Builds the tree from text with an entry on each line, and `//` comments. It fails with a `BadEntry` that gives the line and the reason. |
| `Endings.new(entries)` | The same, from a list of entries. |
| `split(host)` | Returns the host's `subdomain`, `site` and `ending`, as slices of it, or none if it isn't a domain name. |
| `site(host)` | Returns just the site. A host that's only an ending has none. |
| `is_same_site(a, b)` | Says whether two hosts have the same site. A host with none is the same site only as itself. |
| `entries()` | Lists the entries that were kept. |
| `size_in_bytes()` | The size of the tree, with its filter and shortcuts. |

| Entry | What it means |
|-|-|
| `co.uk` | This is an ending. |
| `*.kobe.jp` | Any one part before `kobe.jp` makes an ending. |
| `!city.kobe.jp` | This is a site, so its ending is `kobe.jp`. |

An exception beats every other match, and otherwise the ending with the most parts wins. With no match, the last part is the ending. Case makes no difference, in any script, and a part in Unicode matches its `xn--` form, unless it has a `ς`. Slices keep the host's own spelling, so compare hosts by `is_same_site`, and not by `==` on their sites.

Pass a host with no port, in ASCII or in Unicode. One that a URL parser would spell another way is refused, so it isn't split, and is the same site only as itself. That covers wide letters, `。`, spaces, invisible characters and accents that are typed separately. It also covers a few everyday letters that a parser takes apart, such as Turkish `İ` and Thai `ำ`, so pass the parser's form of a host that has one. The check is exact, with no margin of extra refusals.

An entry is refused for the same spellings, or for a `ς`, so write that one in ASCII. It's also refused for punctuation other than `-` and `_`, as in `co.uk,` or `"co.uk"`. If a name really has some outside ASCII, as `col·legi.cat` does, list its `xn--` form. NOTES.md has the edge cases.

There's one limit on keeping owners apart. `ς` matches `σ`, since both are `Σ`, but a URL parser keeps them apart. So `βόλος.gr` is the same site as `βόλοσ.gr`, which may have another owner. If you need the two kept apart, pass the `xn--` form.

A host may come from anyone, but a list is trusted. The builder doesn't resist entries that are chosen to collide, and takes quadratic time on them.

## Demo
    stet build demo/main.stet -o tmp/demo
    tmp/demo demo/endings.txt www.shop.co.uk MAIL.Shop.co.uk port.kobe.jp 10.0.0.1

It prints:

    www.shop.co.uk: site shop.co.uk, ending co.uk
    MAIL.Shop.co.uk: site Shop.co.uk, ending co.uk (same site)
    port.kobe.jp: a shared ending
    10.0.0.1: not a domain name

## Size and speed
The Public Suffix List of February 2023 has 9,506 entries. The builder keeps 8,026 of them, in 122 KB, and takes about 4 ms. About 42 KB of that is two tables that only save time: a Bloom filter, which settles most hosts without a search, and shortcuts to short endings such as `com` and `co.uk`.

On one server with AVX-512, and with the hosts in the cache:

| Call | Time |
|-|-|
| `split`, under common endings | 17 ns |
| `split`, under entries picked at random | 85 ns |
| `split`, of a host of 200 bytes | 120 ns |
| `split`, of a host in Unicode | 165 ns |
| `split`, of a host with combining marks, as in Hindi or Thai | 700 ns |
| `is_same_site`, for two different sites | 7 ns |

The quick way is for ASCII domain names of two or more parts and under 64 bytes. bench/browser.stet asks 50 million queries about 100,000 hosts, which don't fit in the cache. That takes about 5 s there, and longer without AVX-512. To time your own list:

    stet build bench/main.stet -o tmp/bench
    tmp/bench demo/endings.txt
    stet build bench/browser.stet -o tmp/browser
    tmp/browser demo/endings.txt

## What's proved
These hold for every list that's accepted, and for any text as a host. They're claims on the public calls, in boundary.stet and proved.stet, so they cover the builder, the LOUDS bits, the scan, the filter, the shortcuts and both walks. They take the claims of Stet's own libraries as given.

- **The ending is the one that the list gives.** The longest exception wins, and otherwise the longest match. That rule is `ending_of`, in src/rules.stet.
- **Dropping changes no answer,** since that rule goes by every entry that you passed, dropped or not.
- **The pieces fall on dots and make up the host,** and the site is the ending and one more part. `split` gives none just if the host isn't a domain name.
- **`is_same_site` agrees with comparing the two sites,** or the two hosts if the first has no site. In ASCII, that comparison ignores case and nothing else.
- **Owners stay apart, among ASCII hosts.** If a host is under an ending or a wildcard, and under no exception, every host of its site has the same part before that ending.
- **The case of an ASCII host doesn't change** whether it's split, or where.
- **`split`, `site` and `is_same_site` never panic,** allocate or loop forever.
- **No index is out of range and no sum overflows** in building a list, or in `entries()`.

The proofs stop at a host that isn't ASCII. Its spelling is judged by whatever `is_unchanged` says, each part matches by whatever label `Label` makes of it, and its site is compared by whatever `is_same_name` says. That those three are right is only tested. The claim on `parse` finds lines, comments and spaces by the same library calls as the code, so that it's the right format is only tested too.

## What's checked at run time
A failure of either would be a panic. No query makes these checks.
- The builder checks that each label that it makes from Unicode is one part of a domain name, in lower-case ASCII.
- `entries()` checks that each label that it reads back is text.

## What's only tested
- Case outside ASCII, `xn--` forms, and comparing hosts that have Unicode in them. Answers are compared with a plain version, tests/plain.tests, on real entries and on generated hosts of every size and spelling.
- Which hosts in Unicode are refused, and that the others get the site of a URL parser's form. That's tried with every assigned character that isn't for private use, against a plain version of UTS 46's mapping, and with every pair that could compose, against Unicode's normal forms.
- That a refused host in Unicode is the same site only as itself, and that the order of two hosts makes no difference.
- That good entries are accepted, and that bad ones, such as those with punctuation, are refused with the right line and reason.
- That no layout of a list's text loses an entry, and that an accepted entry matches the hosts that a URL parser gives. The second is tried with the same characters as hosts are.
- That the builder leaves no redundant entry, and what `entries()` lists.
- That building and `entries()` come to an end. test/large.stet tries 300,000 entries, an entry of 200,000 parts, and hosts of megabytes.
- That the tree stays tiny. A generated list like the Public Suffix List has to fit in 15 bytes an entry, and `size_in_bytes()` is compared with what's allocated.
- That the quick way is taken at all. The times above are measured by hand.

The lemmas are in src/proofs/, and you needn't read them to see what's claimed. The words that the claims use for names are in src/names.stet.
