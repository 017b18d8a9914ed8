// A link can carry a seed, as "/?seed=7" does, and then it always begins the same way.

pub fn seed_in(address: Str) -> Int? {
  (_, given) = address.cut_text("?seed=")
  given?.to_int()
}
