// These do what `Set.of` and `Set.difference` do. With those, `stet add` can't prove what's in a
// Set of prefixes or authorizations, though `stet prove` can. test/install.sh shows whether it
// still can't.

pub fn set_of<K: Key + Copy>(items: [K]) -> Set<K> {
  claim every key: K { result.has(key) == items.has(key) }

  var set = Set<K>()
  set.reserve(items.size)
  for item in items { set.add(item) }
  set
}

pub fn without<K: Key + Copy>(set: Set<K>, others: Set<K>) -> Set<K> {
  claim every key: K { result.has(key) == (set.has(key) and not others.has(key)) }

  set.filter(key => not others.has(key))
}
