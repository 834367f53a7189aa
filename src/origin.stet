// One way that a field may have come to be as it is. An origin names a field of the input and not
// its type, so it's known before the input's schema is.
//
// An origin may leave the field empty. A `Source` is less: it's what a report blames for a value
// that's there.
import ./blame { Cause, Source, Write }
import ./citations { Citation }
import ./kinds { Kinds }
import ./meaning { Record, Value, fits, has_shape }
import ./schema { Schema, Shape }

pub type Origin =
  | input(Text)                 // Whatever the input had under this name, which may be nothing.
  | changed_input(Text, Write)  // A new value if the input had this field, and otherwise nothing.
  | written(Write)
  | removed(Cause)
  // A value that a test has found to be there, and the kinds that are left.
  | tested(Source, Kinds)

// Whether a field with this origin could hold the value, in a run that began with `input`.
pub spec fn Origin.explains(self, input: Record, value: Value?) -> Bool {
  match self {
    :input(field) => value == input.get(field)
    :changed_input(field, _) if input.get(field) is none => value is none
    :changed_input(_, write) | :written(write) => has_shape(value, :present(write.type))
    :removed(_) => value is none
    :tested(_, kinds) => value is some(found) and kinds.has(found.kind)
  }
}

pub spec fn Origin.cites(self, citation: Citation) -> Bool {
  match self {
    :input(field) => citation == :input(field)
    :changed_input(field, write) => citation == :input(field) or citation == :write(write)
    :written(write) => citation == :write(write)
    :removed(cause) => citation == :cause(cause)
    :tested(source, _) => citation == source.citation()
  }
}

// The field of the input that decides whether this one is there.
pub fn Origin.input_field(self) -> Text? {
  match self {
    :input(field) | :changed_input(field, _) => field
    :written(_) | :removed(_) | :tested(_, _) => none
  }
}

pub fn Origin.source(self) -> Source? {
  match self {
    :input(field) => :input(field)
    :changed_input(_, write) | :written(write) => :written(write)
    :removed(_) => none
    :tested(source, _) => source
  }
}

// Whether this leaves the field empty whenever the input lacks the given field.
pub spec fn Origin.is_gone_without(self, field: Text) -> Bool {
  self is :removed(_) or @input_field() == field
}

pub fn Origin.changed(self, write: Write) -> Origin {
  match self {
    :input(field) | :changed_input(field, _) => :changed_input(field, write)
    :written(_) => :written(write)
    :removed(_) => self
    :tested(_, _) => :tested(:written(write), Kinds.of(write.type))
  }
}

pub fn Origin.shape(self, input: Schema) -> Shape {
  claim every record: Record {
    every value: Value? {
      if fits(record, input) and @explains(record, value) { has_shape(value, result) }
    }
  }

  match self {
    :input(field) => input.shape(field)
    :changed_input(field, write) if input.guarantees(field) => :present(write.type)
    :changed_input(field, _) if input.shape(field) is :absent => :absent
    :changed_input(_, write) => :optional(write.type)
    :written(write) => :present(write.type)
    :removed(_) => :absent
    :tested(_, kinds) => :present(kinds.to_type() else panic("an origin with no kinds is dropped"))
  }
}

// Unlike `shape`, this costs the same however wide the type is.
pub fn Origin.is_present(self, input: Schema) -> Bool {
  match self {
    :input(field) | :changed_input(field, _) => input.guarantees(field)
    :written(_) | :tested(_, _) => true
    :removed(_) => false
  }
}
