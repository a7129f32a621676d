// Why the quick ways of comparing two hosts agree with cutting both and comparing their sites.

part of tree

spec fn have_one_site(a: [u8], a_site: Int, b: [u8], b_site: Int) -> Bool {
  if a_site < 0 { return a.equals_no_case_ascii(b) }
  a_site <= a.size and 0 <= b_site <= b.size and a[a_site..].equals_no_case_ascii(b[b_site..])
}

proof fn alike_ends_fold_alike(a: [u8], i: Int, b: [u8], j: Int, count: Int) {
  require 0 <= i <= a.size and 0 <= j <= b.size and a[i..].equals_no_case_ascii(b[j..])
  require 1 <= count <= a.size - i
  claim folded(a)[a.size - count] == folded(b)[b.size - count]
}

// Two hosts of one site have a dot inside it, and any that go on have another before it.
proof fn plainly_different_sites(list: [Listed], a: [u8], a_cuts: Cuts, b: [u8], b_cuts: Cuts) {
  require a_cuts.are_right_for_host(list, a) and b_cuts.are_right_for_host(list, b)
  require any count in 1..9 { differ_near_the_end(a, b, count) }
  claim not have_one_site(a, a_cuts.site, b, b_cuts.site)

  if have_one_site(a, a_cuts.site, b, b_cuts.site) {
    prove every count in 1..9 { not differ_near_the_end(a, b, count) } by {
      one_site_ends_alike(list, a, a_cuts, b, b_cuts, count)
    }
  }
}

proof fn one_site_ends_alike(
  list: [Listed],
  a: [u8],
  a_cuts: Cuts,
  b: [u8],
  b_cuts: Cuts,
  count: Int,
) {
  require a_cuts.are_right_for_host(list, a) and b_cuts.are_right_for_host(list, b)
  require have_one_site(a, a_cuts.site, b, b_cuts.site)
  claim not differ_near_the_end(a, b, count)

  if not (1 <= count <= min(a.size, b.size)) { return }
  if a_cuts.site < 0 {
    alike_ends_fold_alike(a, 0, b, 0, count)
  } else if count <= a.size - a_cuts.site {
    alike_ends_fold_alike(a, a_cuts.site, b, b_cuts.site, count)
  }
}

proof fn comparing_folded_sites(list: [Listed], a: [u8], a_cuts: Cuts, b: [u8], b_cuts: Cuts) {
  require is_name(a) and is_ascii(a) and a_cuts.are_right(list, a)
  require is_name(b) and is_ascii(b) and b_cuts.are_right(list, b)
  claim have_one_site(a, a_cuts.site, b, b_cuts.site)
    == if a_cuts.site < 0 or b_cuts.site < 0 {
      folded(a) == folded(b)
    } else {
      folded(a[a_cuts.site..]) == folded(b[b_cuts.site..])
    }

  if a_cuts.site < 0 or b_cuts.site < 0 {
    if folded(a) == folded(b) { case_moves_no_cut(list, a, a_cuts, b, b_cuts) }
  } else {
    names.folding_ignores_only_case(a[a_cuts.site..], b[b_cuts.site..])
  }
}

// With one name for both, this says that only one cut is right.
proof fn case_moves_no_cut(list: [Listed], a: [u8], a_cuts: Cuts, b: [u8], b_cuts: Cuts) {
  require is_name(a) and is_ascii(a) and a_cuts.are_right(list, a)
  require is_name(b) and is_ascii(b) and b_cuts.are_right(list, b)
  require folded(a) == folded(b)
  claim a_cuts.site == b_cuts.site and a_cuts.ending == b_cuts.ending

  ascii_is_spelled_by_folding(a, 0)
  ascii_is_spelled_by_folding(b, 0)
  prove spelling(a) == spelling(b)
  ascii_is_spelled_by_folding(a, a_cuts.ending)
  ascii_is_spelled_by_folding(b, b_cuts.ending)
  prove a_cuts.ending == b_cuts.ending
  names.folding_keeps_dots(a)
  names.folding_keeps_dots(b)
}

proof fn alike_ends_have_alike_parts(a: [u8], scan: Scan, i: Int, b: [u8], other: Scan, j: Int) {
  require scan.is_of(a) and is_start(a, i) and i <= scan.second
  require other.is_of(b) and is_start(b, j) and j <= other.second
  require folded(a[i..]) == folded(b[j..])
  claim folded(a)[scan.second..] == folded(b)[other.second..]
  claim folded(a)[scan.last..] == folded(b)[other.last..]

  prove every k in i..a.size { (a[k] == '.') == (b[k - i + j] == '.') }
  prove b[scan.last - 1 - i + j] == '.' and a[other.last - 1 - j + i] == '.'
}

// Hosts of one site share their last two parts, and that's enough if the filter settles them.
proof fn comparing_scans(
  tree: Tree,
  scope: Scope,
  a: [u8],
  scan: Scan,
  a_cuts: Cuts,
  b: [u8],
  other: Scan,
  b_cuts: Cuts,
) {
  require scan.is_of(a) and a_cuts.are_right(tree.listed(scope), a)
  require other.is_of(b) and b_cuts.are_right(tree.listed(scope), b)

  spec end_alike = folded(a[scan.second..]) == folded(b[other.second..])
  spec is_same = have_one_site(a, a_cuts.site, b, b_cuts.site)
  claim is_ordinary(a, scan.starts) and is_ordinary(b, other.starts)
  claim if is_same { end_alike }
  claim if end_alike and not tree.filter.may_match(a, scan.second) { is_same }

  scanned_is_ordinary(a, scan)
  scanned_is_ordinary(b, other)
  comparing_folded_sites(tree.listed(scope), a, a_cuts, b, b_cuts)
  prove folded(a[scan.second..]) == folded(a)[scan.second..]
  prove folded(b[other.second..]) == folded(b)[other.second..]
  prove if is_same { end_alike } by {
    if a_cuts.site >= 0 and b_cuts.site >= 0 {
      alike_ends_have_alike_parts(a, scan, a_cuts.site, b, other, b_cuts.site)
    }
  }

  if end_alike and not tree.filter.may_match(a, scan.second) {
    alike_ends_have_alike_parts(a, scan, scan.second, b, other, other.second)
    the_filter_settles_it(tree, scope, a, scan.second, scan.last)
    case_moves_no_cut(tree.listed(scope), a, a_cuts, a, Cuts.without_a_walk(scan.second, scan.last))

    case_moves_no_cut(
      tree.listed(scope),
      b,
      b_cuts,
      b,
      Cuts.without_a_walk(other.second, other.last),
    )
  }
}
