import random { Rng }

// From none to a tree several levels deep, since the random pipelines never fill one leaf.
fn some_names(edit rng: Rng) -> Set<Text> {
  count = [0, 1, 10, 40, 300][rng.below(5)]
  Set.of(List.filled_by(count, _ => "k{rng.below(150)}"))
}

test "sets that are combined again and again match plain ones" (seed: u64) {
  var rng = random.new(seed)
  var sets = List.filled_by(4, _ => {
    names = some_names(edit rng)
    (NameSet.of(names.keys()), names)
  })

  for _ in 0..12 {
    (first, plain_first) = sets[rng.below(sets.size)]
    (second, plain_second) = sets[rng.below(sets.size)]
    [only_first, both, only_second] = List.filled_by(3, _ => rng.below(3) > 0) else panic("three")
    plain = plain_first.union(plain_second).filter(name => {
      if not plain_second.has(name) { return only_first }
      if plain_first.has(name) { both } else { only_second }
    })

    found = first.combined(second, Keep { only_first, both, only_second })
    expect found.to_set() == plain and found.is_empty() == plain.is_empty()
    for n in 0..150 { expect found.contains("k{n}") == plain.has("k{n}") }
    sets.push((found, plain))
  }
}

test "names with the same hash stay apart" {
  entries = List.filled_by(40, n => Entry { hash: 5, name: Frozen.of("k{n}") })
  either = Keep { only_first: true, both: false, only_second: true }
  found = Node.of(entries[..25], top_bit).combined(Node.of(entries[20..], top_bit), either, top_bit)
  for n, entry in entries { expect found.contains(entry, top_bit) == (n < 20 or n >= 25) }
}
