// Sets of kinds. Unlike a type, one may be empty, or be "anything but null".
import ./schema { Shape }
import ./types { Type, one_of }

// Either just the listed kinds, or all the others.
pub type Kinds { listed: Set<Text>, is_all_but: Bool }

pub Kinds is Equal

pub fn Kinds.new() -> Kinds { Kinds { listed: Set(), is_all_but: false } }

pub fn Kinds.of(type: Type) -> Kinds {
  claim every kind: Text { result.has(kind) == type.allows(kind) }

  Kinds { listed: Set.of(type.kinds), is_all_but: type.is_anything() }
}

pub fn Kinds.in_shape(shape: Shape) -> Kinds {
  claim every kind: Text { result.has(kind) == shape.allows(kind) }

  if shape.type() is some(type) { Kinds.of(type) } else { Kinds() }
}

pub fn Kinds.has(self, kind: Str) -> Bool { @listed.has(kind) != @is_all_but }

pub fn Kinds.is_empty(self) -> Bool { not @is_all_but and @listed.is_empty() }

pub fn Kinds.overlaps(self, other: Kinds) -> Bool { not @intersection(other).is_empty() }

// The narrowest type that allows all of these, or none if there are none.
pub fn Kinds.to_type(self) -> Type? {
  claim every kind: Text {
    if @has(kind) { result is some(type) and type.allows(kind) }
  }

  if @is_all_but { Type.anything() } else { one_of(@listed) }
}

// The work goes by the size of `other`, so it's cheap to gather many small sets.
pub fn Kinds.add_all(edit self, other: Kinds) {
  claim every kind: Text { @has(kind) == ((old self).has(kind) or other.has(kind)) }

  if other.is_all_but {
    self = Kinds { listed: other.listed.filter(kind => not @has(kind)), is_all_but: true }
  } else if @is_all_but {
    for kind in other.listed { @listed.swap_remove(kind) }
  } else {
    @listed.add_all(other.listed)
  }
}

pub fn Kinds.intersection(self, other: Kinds) -> Kinds {
  claim every kind: Text { result.has(kind) == (@has(kind) and other.has(kind)) }

  if @is_all_but and other.is_all_but {
    Kinds { listed: @listed.union(other.listed), is_all_but: true }
  } else if other.is_all_but or (not @is_all_but and @listed.size <= other.listed.size) {
    Kinds { listed: @listed.filter(kind => other.has(kind)), is_all_but: false }
  } else {
    Kinds { listed: other.listed.filter(kind => @has(kind)), is_all_but: false }
  }
}

pub fn Kinds.without(self, other: Kinds) -> Kinds {
  claim every kind: Text { result.has(kind) == (@has(kind) and not other.has(kind)) }

  if not @is_all_but {
    Kinds { listed: @listed.filter(kind => not other.has(kind)), is_all_but: false }
  } else if other.is_all_but {
    Kinds { listed: other.listed.filter(kind => @has(kind)), is_all_but: false }
  } else {
    Kinds { listed: @listed.union(other.listed), is_all_but: true }
  }
}
