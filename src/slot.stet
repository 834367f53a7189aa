// What a field may hold at some point in a pipeline, as a list of origins. That lets a need be
// traced back through renames and branches to the input.

part slot_join

import ./blame { Cause, Source, Write }
import ./citations { Citation }
import ./kinds { Kinds }
import ./meaning { Record, Value, fits, has_shape }
import ./origin { Origin }
import ./schema { Schema, Shape }
import ./supply { Supply, untested_are_gone_without }
import ./types { Type }

pub type Slot {
  // Of origins that are alike, a branch keeps only the first. One is enough to explain a fault, and
  // the list then doesn't grow with the length of the pipeline. It's empty if tests let nothing in.
  pub readonly origins: List<Origin>,
  // For a field of the input, the first branch that left the slot up to it on only some arms.
  pub readonly splits: Map<Text, Text> = Map(),
  // Where the values that reached a test began, even those that it then turned away. So what the
  // input has to have doesn't depend on any types.
  tested_supply: Supply = :nothing,
}
  // A field of the input has a split exactly if it isn't the slot's whole supply.
  claim has_right_splits(@origins, @tested_supply, @splits)

pub spec fn has_right_splits(origins: [Origin], tested: Supply, splits: Map<Text, Text>) -> Bool {
  opaque
  every origin in origins {
    if origin.input_field() is some(field) {
      splits.has(field)
        != (tested.is_gone_without(field) and untested_are_gone_without(origins, field))
    }
  }
}

// Whether the field has been removed or tested on every route.
pub spec fn Slot.is_settled(self) -> Bool {
  every origin in @origins { origin is :removed(_) | :tested(_, _) }
}

// Whether every value that has reached the slot began in this field of the input, even those that a
// test turned away. The slot then holds nothing if the input lacks that field.
pub spec fn Slot.is_gone_without(self, input_field: Text) -> Bool {
  opaque
  @tested_supply.is_gone_without(input_field) and untested_are_gone_without(@origins, input_field)
}

pub spec fn Slot.explains(self, input: Record, value: Value?) -> Bool {
  any origin in @origins { origin.explains(input, value) }
}

pub spec fn Slot.cites(self, citation: Citation) -> Bool {
  (any origin in @origins { origin.cites(citation) })
    or any _, branch in @splits { citation == :cause(:only_some_arms(branch)) }
}

pub fn Slot.of(take origin: Origin) -> Slot { Slot { origins: [origin] } }

pub spec fn Slot.covers(self, other: Slot) -> Bool {
  opaque
  every input: Record {
    every value: Value? {
      if other.explains(input, value) { @explains(input, value) }
    }
  }
}

// Whether all that the slot may hold has this shape, if the input fits its schema.
pub spec fn Slot.is_within(self, shape: Shape, input: Schema) -> Bool {
  every record: Record {
    every value: Value? {
      if fits(record, input) and @explains(record, value) { has_shape(value, shape) }
    }
  }
}

// Whether the slot holds something whenever the input has the fields that its schema guarantees,
// whatever their types.
pub spec fn Slot.is_sure(self, input: Schema) -> Bool {
  not @origins.is_empty() and every origin in @origins {
    origin is :written(_) | :tested(_, _)
      or (origin.input_field() is some(field) and input.guarantees(field))
  }
}

// Why the field is missing, if it is on every route.
pub fn Slot.gone_because(self) -> Cause? {
  [:removed(cause), ..] = @origins else return none
  if @origins.all(origin => origin is :removed(_)) { cause } else { none }
}

// The first branch that made this field of the input just one of the slot's sources, if any has.
pub fn Slot.split_by(self, input_field: Str) -> Text? {
  claim if any origin in @origins { origin.input_field() == input_field } {
    (result is none) == @is_gone_without(input_field)
  }

  @splits.get(input_field)
}

pub fn Slot.changed(self, write: Write) -> Slot {
  claim every input: Record {
    if @explains(input, none) { result.explains(input, none) }
  }

  claim every input: Record {
    every was: Value {
      every now: Value {
        if @explains(input, was) and write.type.allows(now.kind) { result.explains(input, now) }
      }
    }
  }

  claim every citation: Citation {
    if result.cites(citation) { @cites(citation) or citation == :write(write) }
  }

  claim result.is_settled() == @is_settled()
  claim every field: Text { result.is_gone_without(field) == @is_gone_without(field) }

  Slot { ..self, origins: @origins.map(origin => origin.changed(write)) }
}

pub fn Slot.shape(self, input: Schema) -> Shape {
  claim @is_within(result, input)
  claim (result is :present(_)) == @is_sure(input)

  if @origins.is_empty() { return :absent }
  var shape = @origins[0].shape(input)
  for origin in @origins[1..] { shape = shape.union(origin.shape(input)) }
  shape
}

// The slot once a test has let in just these parts of its origins.
pub fn Slot.left_with(self, take parts: List<Origin>) -> Slot {
  proved require every part in parts { part is :removed(_) | :tested(_, _) }
  claim identical(result.origins, parts) and result.splits.is_empty()
  claim every field: Text { result.is_gone_without(field) == @is_gone_without(field) }

  Slot { origins: parts, tested_supply: @tested_supply.with_untested(@origins) }
}

// The tested field at the end of an arm that's never taken. It holds nothing, but keeps its supply,
// because the input's schema was inferred with this arm counted as a source. If that left a field
// optional, a later branch still has to split it, or its fault would have no branch to blame.
pub fn Slot.emptied(self) -> Slot {
  claim every citation: Citation { not result.cites(citation) }
  claim every field: Text { result.is_gone_without(field) == @is_gone_without(field) }

  @left_with([])
}
