// Sets of kinds. Unlike a type, one may be empty, or be "anything but null".
import ./name_set { Keep, NameSet }
import ./schema { Shape }
import ./types { Type, one_of }

// Either just the listed kinds, or all the others. Copies share the list.
pub type Kinds { listed: NameSet, is_all_but: Bool }

pub Kinds is Equal

pub fn Kinds.new() -> Kinds { Kinds { listed: NameSet.of([]), is_all_but: false } }

pub fn Kinds.of(type: Type) -> Kinds {
  claim every kind: Text { result.has(kind) == type.allows(kind) }

  Kinds { listed: NameSet.of(type.kinds), is_all_but: type.is_anything() }
}

pub fn Kinds.in_shape(shape: Shape) -> Kinds {
  claim every kind: Text { result.has(kind) == shape.allows(kind) }

  if shape is :present(type) | :optional(type) { Kinds.of(type) } else { Kinds() }
}

pub spec fn Kinds.has(self, kind: Str) -> Bool { @listed.has(kind) != @is_all_but }

pub fn Kinds.is_empty(self) -> Bool { not @is_all_but and @listed.is_empty() }

// Whether the type allows any of these.
pub fn Kinds.meets(self, type: Type) -> Bool {
  if type.is_anything() or @listed.is_empty() { return not @is_empty() }
  type.kinds.any(kind => @listed.contains(kind) != @is_all_but)
}

// The narrowest type that allows all of these, or none if there are none.
pub fn Kinds.to_type(self) -> Type? {
  claim every kind: Text {
    if @has(kind) { result is some(type) and type.allows(kind) }
  }

  if @is_all_but { Type.anything() } else { one_of(@listed.to_set()) }
}

pub fn Kinds.add_all(edit self, other: Kinds) {
  claim every kind: Text { @has(kind) == ((old self).has(kind) or other.has(kind)) }

  self = replace(edit self, Kinds()).complement().without(other).complement()
}

pub fn Kinds.intersection(take self, other: Kinds) -> Kinds {
  claim every kind: Text { result.has(kind) == (@has(kind) and other.has(kind)) }

  keep = Keep {
    only_first: other.is_all_but,
    both: @is_all_but == other.is_all_but,
    only_second: @is_all_but,
  }

  Kinds {
    listed: @listed.combined(other.listed, keep),
    is_all_but: @is_all_but and other.is_all_but,
  }
}

pub fn Kinds.without(take self, other: Kinds) -> Kinds {
  claim every kind: Text { result.has(kind) == (@has(kind) and not other.has(kind)) }

  @intersection(other.complement())
}

pub fn Kinds.complement(take self) -> Kinds { Kinds { ..self, is_all_but: not @is_all_but } }
