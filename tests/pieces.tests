// The check of a split that the comparisons with the model and the plain version share.

import boundary { Split }

// The split has this ending and this site, and its pieces make up the host.
pub fn expect_pieces(split: Split, host: Str, ending: Text, site: Text?) {
  expect (host, split.ending) == (host, ending)
  expect split.site == site
  if split.subdomain is some(subdomain) {
    expect split.site is some(name) and "{subdomain}.{name}" == host
  } else {
    expect (split.site else split.ending) == host
  }
}
