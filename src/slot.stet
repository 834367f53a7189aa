// What a field may hold at some point in a pipeline, in terms of where it came from. That's known
// before the input's schema is, and lets a need be traced back through renames to the input.
import ./citations { Citation }
import ./meaning { Record, Value, fits, has_shape }
import ./schema { Schema, Shape }
import ./types { Type }

pub data Write { step: Text, type: Type }

// Why a field isn't there.
pub type Cause =
  | deleted(Text, Text)        // The step, and the field.
  | renamed(Text, Text, Text)  // The step, the old name and the new one.
  | only_some_arms(Text)       // The branch.

pub Cause is Shown {
  fn text(self) -> Text {
    match self {
      :deleted(step, field) => "'{step}' deleted {field}"
      :renamed(step, from, to) => "'{step}' renamed {from} to {to}"
      :only_some_arms(branch) => "not every arm of '{branch}' is sure to produce it"
    }
  }
}

// Why a field holds a value.
pub type Source = input(Text) | written(Write)

pub spec fn Source.citation(self) -> Citation {
  match self {
    :input(field) => :input(field)
    :written(write) => :write(write)
  }
}

pub Source is Shown {
  fn text(self) -> Text {
    match self {
      :input(field) => "the input may have {field}"
      :written(write) => "'{write.step}' wrote it as {write.type}"
    }
  }
}

pub type Origin =
  | input(Text)                 // Whatever the input had under this name, which may be nothing.
  | changed_input(Text, Write)  // A new value if the input had this field, and otherwise nothing.
  | written(Write)
  | removed(Cause)

// Whether a field with this origin could hold the value, in a run that began with `input`.
pub spec fn Origin.explains(self, input: Record, value: Value?) -> Bool {
  match self {
    :input(field) => value == input.get(field)
    :changed_input(field, _) if input.get(field) is none => value is none
    :changed_input(_, write) | :written(write) => has_shape(value, :present(write.type))
    :removed(_) => value is none
  }
}

pub spec fn Origin.cites(self, citation: Citation) -> Bool {
  match self {
    :input(field) => citation == :input(field)
    :changed_input(field, write) => citation == :input(field) or citation == :write(write)
    :written(write) => citation == :write(write)
    :removed(cause) => citation == :cause(cause)
  }
}

// The field of the input that decides whether this one is there.
pub fn Origin.input_field(self) -> Text? {
  match self {
    :input(field) | :changed_input(field, _) => field
    :written(_) | :removed(_) => none
  }
}

pub fn Origin.source(self) -> Source? {
  match self {
    :input(field) => :input(field)
    :changed_input(_, write) | :written(write) => :written(write)
    :removed(_) => none
  }
}

pub spec fn Origin.is_gone_without(self, field: Text) -> Bool {
  self is :removed(_) or @input_field() == field
}

pub fn Origin.changed(self, write: Write) -> Origin {
  match self {
    :input(field) | :changed_input(field, _) => :changed_input(field, write)
    :written(_) => :written(write)
    :removed(_) => self
  }
}

pub fn Origin.shape(self, input: Schema) -> Shape {
  claim every record: Record {
    every value: Value? {
      if fits(record, input) and @explains(record, value) { has_shape(value, result) }
    }
  }

  match self {
    :input(field) => input.shape(field)
    :changed_input(field, write) if input.guarantees(field) => :present(write.type)
    :changed_input(field, _) if input.shape(field) is :absent => :absent
    :changed_input(_, write) => :optional(write.type)
    :written(write) => :present(write.type)
    :removed(_) => :absent
  }
}

// What two origins share if they differ only in which step they name.
type Likeness = input(Text) | changed_input(Text, Type) | written(Type) | removed

fn Origin.likeness(self) -> Likeness {
  match self {
    :input(field) => :input(field)
    :changed_input(field, write) => :changed_input(field, write.type)
    :written(write) => :written(write.type)
    :removed(_) => :removed
  }
}

pub type Slot {
  // Of origins that are alike, a branch keeps only the first. One is enough to explain a fault, and
  // the list then doesn't grow with the length of the pipeline.
  pub readonly origins: List<Origin>,
  // For a field of the input, the first branch that left the slot up to it on only some arms.
  pub readonly splits: Map<Text, Text> = Map(),
}
  // A source has a split exactly if it isn't the only one.
  claim has_right_splits(@origins, @splits)

pub spec fn has_right_splits(origins: [Origin], splits: Map<Text, Text>) -> Bool {
  opaque
  every origin in origins {
    if origin.input_field() is some(field) {
      splits.has(field) != every other in origins { other.is_gone_without(field) }
    }
  }
}

pub spec fn Slot.is_gone(self) -> Bool {
  every origin in @origins { origin is :removed(_) }
}

// Whether the slot holds nothing unless the input has this field.
pub spec fn Slot.is_gone_without(self, input_field: Text) -> Bool {
  every origin in @origins { origin.is_gone_without(input_field) }
}

pub spec fn Slot.explains(self, input: Record, value: Value?) -> Bool {
  any origin in @origins { origin.explains(input, value) }
}

pub spec fn Slot.cites(self, citation: Citation) -> Bool {
  (any origin in @origins { origin.cites(citation) })
    or any _, branch in @splits { citation == :cause(:only_some_arms(branch)) }
}

pub fn Slot.of(take origin: Origin) -> Slot { Slot { origins: [origin] } }

pub spec fn Slot.covers(self, other: Slot) -> Bool {
  opaque
  every input: Record {
    every value: Value? {
      if other.explains(input, value) { @explains(input, value) }
    }
  }
}

// Whether all that the slot may hold has this shape, if the input fits its schema.
pub spec fn Slot.is_within(self, shape: Shape, input: Schema) -> Bool {
  every record: Record {
    every value: Value? {
      if fits(record, input) and @explains(record, value) { has_shape(value, shape) }
    }
  }
}

// Whether the slot holds something whenever the input has the fields that its schema guarantees,
// whatever their types.
pub spec fn Slot.is_sure(self, input: Schema) -> Bool {
  every origin in @origins {
    origin is :written(_) or (origin.input_field() is some(field) and input.guarantees(field))
  }
}

// What removed the field, if it has been removed on every route.
pub fn Slot.gone_because(self) -> Cause? {
  if @origins is [:removed(cause)] { cause } else { none }
}

// The first branch that made this field of the input just one of the slot's sources, if any has.
pub fn Slot.split_by(self, input_field: Str) -> Text? {
  claim if any origin in @origins { origin.input_field() == input_field } {
    (result is none) == @is_gone_without(input_field)
  }

  @splits.get(input_field)
}

pub fn Slot.changed(self, write: Write) -> Slot {
  claim every input: Record {
    if @explains(input, none) { result.explains(input, none) }
  }

  claim every input: Record {
    every was: Value {
      every now: Value {
        if @explains(input, was) and write.type.allows(now.kind) { result.explains(input, now) }
      }
    }
  }

  claim every citation: Citation {
    if result.cites(citation) { @cites(citation) or citation == :write(write) }
  }

  claim result.is_gone() == @is_gone()
  claim every field: Text { result.is_gone_without(field) == @is_gone_without(field) }

  Slot { ..self, origins: @origins.map(origin => origin.changed(write)) }
}

pub fn Slot.shape(self, input: Schema) -> Shape {
  claim @is_within(result, input)
  claim (result is :present(_)) == @is_sure(input)

  var shape = @origins[0].shape(input)
  for origin in @origins[1..] { shape = shape.union(origin.shape(input)) }
  shape
}

// What a field holds after a branch, given what it holds at the end of each arm.
pub fn Slot.joined(ends: [Slot], branch: Str) -> Slot {
  claim every end in ends { result.covers(end) }
  claim every citation: Citation {
    if result.cites(citation) {
      citation == :cause(:only_some_arms(branch)) or any end in ends { end.cites(citation) }
    }
  }

  claim result.is_gone() == every end in ends { end.is_gone() }
  claim every field: Text {
    result.is_gone_without(field) == every end in ends { end.is_gone_without(field) }
  }

  origins = joined_origins(ends)
  splits = joined_splits(ends, origins, branch)
  Slot { origins, splits }
}

fn joined_origins(ends: [Slot]) -> List<Origin> {
  claim every end in ends {
    every origin in end.origins { has_like(result, origin.likeness()) }
  }

  claim every kept in result {
    any end in ends { end.origins.has(kept) }
  }

  var origins = List<Origin>(), seen = Set<Likeness>()
  for end in ends {
    invariant every likeness: Likeness { seen.has(likeness) == has_like(origins, likeness) }

    for origin in end.origins {
      if seen.put(origin.likeness()) { origins.push(origin) }
    }
  }

  origins
}

spec fn has_like(origins: [Origin], likeness: Likeness) -> Bool {
  any origin in origins { origin.likeness() == likeness }
}

spec fn is_split_by(ends: [Slot], field: Text, branch: Text) -> Bool {
  opaque
  any end in ends { end.splits.get(field) == branch }
}

fn joined_splits(ends: [Slot], origins: [Origin], branch: Str) -> Map<Text, Text> {
  claim has_right_splits(origins, result)
  claim every field, first in result { first == branch or is_split_by(ends, field, first) }

  if has_one_source(origins) { return Map() }

  var splits = earlier_splits(ends)
  for at, origin in origins {
    invariant every done in origins[..at] {
      if done.input_field() is some(field) { splits.has(field) }
    }

    input_field = origin.input_field() else continue
    _ = splits.get_or_insert(input_field, branch)
  }

  splits
}

// The first split that any arm has for each field of the input.
fn earlier_splits(ends: [Slot]) -> Map<Text, Text> {
  claim every field, branch in result { is_split_by(ends, field, branch) }

  var splits = Map<Text, Text>()
  for end in ends {
    for field, branch in end.splits { _ = splits.get_or_insert(field, branch) }
  }

  splits
}

// Whether the origins that may be there all come from steps, or all from one field of the input.
fn has_one_source(origins: [Origin]) -> Bool {
  claim every origin in origins {
    if origin.input_field() is some(field) {
      result == every other in origins { other.is_gone_without(field) }
    }
  }

  sources = origins.filter(origin => origin is not :removed(_)).map(origin => origin.input_field())
  sources.all(source => source == sources[0])
}
