// What's known, or asked, of a record's fields.
import ./types { Type }

// Whether a record has a field, and its type if it does.
pub type Shape = present(Type) | optional(Type) | absent

pub Shape is Shown {
  fn text(self) -> Text {
    match self {
      :present(type) => "{type}"
      :optional(type) => "{type} (optional)"
      :absent => "absent"
    }
  }
}

pub fn Shape.type(self) -> Type? {
  match self {
    :present(type) | :optional(type) => type
    :absent => none
  }
}

// Whether the field may hold a value of this kind.
pub fn Shape.allows(self, kind: Str) -> Bool {
  match self {
    :present(type) | :optional(type) => type.allows(kind)
    :absent => false
  }
}

// The shape of a field that may have either of these.
pub fn Shape.union(take self, other: Shape) -> Shape {
  claim (result is :present(_)) == (self is :present(_) and other is :present(_))
  claim every kind: Text { result.allows(kind) == (@allows(kind) or other.allows(kind)) }

  match (self, other) {
    (:present(a), :present(b)) => :present(a.union(b))
    (:present(a) | :optional(a), :present(b) | :optional(b)) => :optional(a.union(b))
    (:present(type) | :optional(type), :absent) => :optional(type)
    (:absent, :present(type) | :optional(type)) => :optional(type)
    (:absent, :absent) => :absent
  }
}

// A record may have other fields than those listed, of any type.
pub data Schema { fields: Map<Text, Shape> = Map() }

pub fn Schema.shape(self, field: Str) -> Shape {
  @fields.get(field) else :optional(Type.anything())
}

// Whether every record that fits the schema has this field.
pub fn Schema.guarantees(self, field: Str) -> Bool { @fields.get(field) is some(:present(_)) }
