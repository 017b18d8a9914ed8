// A link can carry a seed, as "/?seed=7" does, and then it always begins the same way.

// url.parse would refuse the whole address for one stray character in some other parameter.
pub fn seed_in(address: Str) -> Int? {
  (before_fragment, _) = address.cut('#')
  (_, query) = before_fragment.cut('?')
  for parameter in (try query).split('&') {
    if parameter.strip_prefix("seed=") is some(value) { return value.to_int() }
  }

  none
}
