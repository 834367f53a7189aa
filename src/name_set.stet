// Sets of names whose copies share their parts. A copy that differs by a few names costs little,
// however large the set is, so each source of a field can have its own at each filter.
import fnv

pub type NameSet { root: Node }

pub NameSet is Equal

// Which names to keep, by which of two sets have them.
pub data Keep { only_first: Bool, both: Bool, only_second: Bool }

pub fn Keep.keeps(self, is_in_first: Bool, is_in_second: Bool) -> Bool {
  if not is_in_first { return is_in_second and @only_second }
  if is_in_second { @both } else { @only_first }
}

pub fn NameSet.of(names: [Text]) -> NameSet {
  claim every name: Text { result.has(name) == names.has(name) }

  NameSet { root: Node.of(names.map(name => Entry.of(name)), top_bit) }
}

pub spec fn NameSet.has(self, name: Str) -> Bool {
  opaque
  @root.has(Entry.of(name), top_bit)
}

pub fn NameSet.contains(self, name: Str) -> Bool {
  claim result == @has(name)

  @root.contains(Entry.of(name), top_bit)
}

pub fn NameSet.is_empty(self) -> Bool {
  claim if result {
    every name: Text { not @has(name) }
  }

  @root is :empty
}

pub fn NameSet.to_set(self) -> Set<Text> {
  claim every name: Text {
    if @has(name) { result.has(name) }
  }

  var names = Set<Text>()
  @root.collect(edit names)
  names
}

pub fn NameSet.combined(take self, other: NameSet, keep: Keep) -> NameSet {
  claim every name: Text { result.has(name) == keep.keeps(@has(name), other.has(name)) }

  NameSet { root: @root.combined(other.root, keep, top_bit) }
}

data Entry { hash: u32, name: Frozen<Text> }

const top_bit: u32 = 1 << 31
const leaf_size = 16

fn Entry.of(name: Str) -> Entry {
  Entry { hash: fnv.hash_32(name.bytes), name: Frozen.of(copy name) }
}

fn Entry.is_high(self, bit: u32) -> Bool { (@hash & bit) != 0 }

// A binary tree, in which each level sorts the entries by the next `bit` of their hashes. A leaf or
// a fork is never empty.
type Node = empty | leaf(Frozen<List<Entry>>) | fork(Frozen<Fork>)

// The size comes first, so that == is quick to tell most forks apart.
data Fork { size: Int, low: Node, high: Node }

spec fn Node.has(self, entry: Entry, bit: u32) -> Bool {
  match self {
    :empty => false
    :leaf(entries) => entries.has(entry)
    :fork(fork) if entry.is_high(bit) => fork.high.has(entry, bit >> 1)
    :fork(fork) => fork.low.has(entry, bit >> 1)
  }
}

fn Node.contains(self, entry: Entry, bit: u32) -> Bool {
  claim result == @has(entry, bit)

  match self {
    :empty => false
    :leaf(entries) => entries.has(entry)
    :fork(fork) if entry.is_high(bit) => fork.high.contains(entry, bit >> 1)
    :fork(fork) => fork.low.contains(entry, bit >> 1)
  }
}

fn Node.of(take entries: List<Entry>, bit: u32) -> Node {
  claim every entry: Entry { result.has(entry, bit) == (old entries).has(entry) }
  decreases bit

  if entries.is_empty() { return :empty }
  if entries.size <= leaf_size or bit == 0 { return :leaf(Frozen.of(entries)) }
  high = entries.filter(entry => entry.is_high(bit))
  entries.retain(entry => not entry.is_high(bit))

  // allow(deep-input): there is one level for each bit of a hash.
  Node.of_halves(Node.of(entries, bit >> 1), Node.of(high, bit >> 1))
}

fn Node.of_halves(take low: Node, take high: Node) -> Node {
  if low is :empty and high is :empty { return :empty }
  :fork(Frozen.of(Fork { size: low.size() + high.size(), low, high }))
}

fn Node.size(self) -> Int {
  match self {
    :empty => 0
    :leaf(entries) => entries.size
    :fork(fork) => fork.size
  }
}

fn Node.halves(take self, bit: u32) -> (Node, Node) {
  claim every entry: Entry {
    half = if entry.is_high(bit) { result.1 } else { result.0 }
    half.has(entry, bit >> 1) == @has(entry, bit)
  }

  match take self {
    :empty => (:empty, :empty)
    :leaf(entries) => (
      filtered(entries, entry => not entry.is_high(bit)),
      filtered(entries, entry => entry.is_high(bit)),
    )
    :fork(fork) => {
      Fork { low, high, .. } = fork.into_owned()
      (low, high)
    }
  }
}

// The leaf is shared if all of it is kept.
fn filtered(leaf: Frozen<List<Entry>>, is_kept: pure fn(Entry) -> Bool) -> Node {
  if leaf.all(is_kept) { return :leaf(leaf) }
  kept = leaf.filter(is_kept)
  if kept.is_empty() { :empty } else { :leaf(Frozen.of(kept)) }
}

fn Node.collect(self, edit names: Set<Text>) {
  claim every name in old names { names.has(name) }
  claim every entry: Entry {
    every bit: u32 {
      if @has(entry, bit) { names.has(entry.name.value) }
    }
  }

  match self {
    :empty => {}
    :leaf(entries) => for entry in entries { names.add(entry.name.value) }
    :fork(fork) => {
      fork.low.collect(edit names)
      fork.high.collect(edit names)
    }
  }
}

// Where only one side has names, or both have the same, the result shares that part.
fn Node.combined(take self, other: Node, keep: Keep, bit: u32) -> Node {
  decreases bit
  claim every entry: Entry {
    result.has(entry, bit) == keep.keeps(@has(entry, bit), other.has(entry, bit))
  }

  if other is :empty {
    return if keep.only_first { self } else { :empty }
  }

  if self is :empty {
    return if keep.only_second { other } else { :empty }
  }

  if self == other {
    return if keep.both { self } else { :empty }
  }

  if self is :leaf(own) and not keep.only_second {
    return filtered(own, entry => keep.keeps(true, other.contains(entry, bit)))
  }

  if other is :leaf(theirs) and not keep.only_first {
    return filtered(theirs, entry => keep.keeps(@contains(entry, bit), true))
  }

  if self is :leaf(own) and other is :leaf(theirs) {
    kept = own.filter(entry => keep.both or not theirs.has(entry))
    return Node.of(kept + theirs.filter(entry => not own.has(entry)), bit)
  }

  if bit == 0 { panic("no fork lies below the last bit") }
  (own_low, own_high) = @halves(bit)
  (other_low, other_high) = other.halves(bit)

  // allow(deep-input): there is one level for each bit of a hash.
  low = own_low.combined(other_low, keep, bit >> 1)
  high = own_high.combined(other_high, keep, bit >> 1)
  Node.of_halves(low, high)
}
