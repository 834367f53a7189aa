// The types of fields. Each value has one kind, which is just a name such as "int" or "money", and
// a type says which kinds it allows. Every type allows at least one.

// The kinds are sorted and distinct, so that == compares types. An empty list sets no limit.
pub type Type { pub readonly kinds: List<Text> }
  claim @kinds.is_sorted()

pub Type is Equal

pub Type is Shown {
  fn text(self) -> Text {
    if @is_anything() { "anything" } else { @kinds.join(" or ") }
  }
}

pub fn Type.anything() -> Type { Type { kinds: [] } }

// The type that allows just this kind.
pub fn Type.named(kind: Str) -> Type {
  claim every other: Text { result.allows(other) == (other == kind) }

  Type { kinds: [kind] }
}

// The type that allows just these kinds, or none if there are none.
pub fn one_of(kinds: Set<Text>) -> Type? {
  claim every kind: Text {
    (result is some(type) and type.allows(kind)) == kinds.has(kind)
  }

  if kinds.is_empty() { none } else { Type { kinds: kinds.keys().sorted() } }
}

pub fn Type.is_anything(self) -> Bool { @kinds.is_empty() }

pub fn Type.allows(self, kind: Str) -> Bool { @is_anything() or @kinds.has(kind) }

// A binary search, since comparing two types looks up each kind of one in the other.
fn Type.lists(self, kind: Str) -> Bool {
  claim result == @kinds.has(kind)

  @kinds.get(@kinds.partition_point(other => other < kind)) == kind
}

// Whether every value of this type is also one of the other.
pub fn Type.fits(self, other: Type) -> Bool {
  claim every kind: Text {
    if result and @allows(kind) { other.allows(kind) }
  }

  other.is_anything() or (not @is_anything() and @kinds.all(kind => other.lists(kind)))
}

// The type that allows whatever either of these does.
pub fn Type.union(take self, other: Type) -> Type {
  claim every kind: Text { result.allows(kind) == (@allows(kind) or other.allows(kind)) }

  if @is_anything() or other.is_anything() { return Type.anything() }
  var kinds = @kinds + other.kinds.filter(kind => not @lists(kind))
  kinds.sort()
  Type { kinds }
}

// The type that allows what both of these do, or none if they have nothing in common.
pub fn Type.intersection(self, other: Type) -> Type? {
  claim every kind: Text {
    (result is some(both) and both.allows(kind)) == (@allows(kind) and other.allows(kind))
  }

  if @is_anything() { return other }
  if other.is_anything() { return self }
  kinds = @kinds.filter(kind => other.lists(kind))
  if kinds.is_empty() { none } else { Type { kinds } }
}

// The type that allows whatever any of these does, or none if there are none.
pub fn union_of(types: [Type]) -> Type? {
  claim (result is none) == types.is_empty()
  claim every kind: Text {
    (result is some(union) and union.allows(kind)) == any type in types { type.allows(kind) }
  }

  if types.any(type => type.is_anything()) { return Type.anything() }
  var kinds = Set<Text>()
  for type in types { kinds.extend(type.kinds) }
  prove types.is_empty() or kinds.has(types[0].kinds[0])
  one_of(kinds)
}
