// What enters each arm of a test.
import ./assumption { Assumption }
import ./citations { Citation, is_about_test }
import ./kinds { Kinds }
import ./meaning { Record, Value, fits, is_first_to_take, takes }
import ./origin { Origin }
import ./pipeline { Arm }
import ./schema { Schema }
import ./slot { Slot }

// What an arm takes, and no earlier arm took.
pub data Intake {
  kinds: Kinds,
  has_missing: Bool,
  // An arm that names its kinds expects them. One that takes anything doesn't.
  names_kinds: Bool,
}

pub spec fn Intake.has(self, value: Value?) -> Bool {
  if value is some(found) { @kinds.has(found.kind) } else { @has_missing }
}

pub spec fn Intake.is_for(self, arms: [Arm], at: Int) -> Bool {
  opaque
  every value: Value? { @has(value) == is_first_to_take(arms, at, value) }
}

pub fn intakes_of(arms: [Arm]) -> List<Intake> {
  claim result.size == arms.size and every at, intake in result { intake.is_for(arms, at) }

  var intakes = List<Intake>(), taken = Kinds(), is_missing_taken = false
  for at, arm in arms {
    invariant intakes.size == at and every i, intake in intakes { intake.is_for(arms, i) }
    invariant is_missing_taken == any i in 0..at { takes(arms[i], none) }
    invariant every value: Value {
      taken.has(value.kind) == any i in 0..at { takes(arms[i], value) }
    }

    shape = arm.takes else panic("a Pipeline refuses a test whose arms don't say what they take")
    kinds = Kinds.in_shape(shape).without(taken)
    has_missing = shape is not :present(_) and not is_missing_taken
    names_kinds = shape.type() is some(type) and not type.is_anything()
    taken.add_all(kinds)
    if has_missing { is_missing_taken = true }
    intakes.push(Intake { kinds, has_missing, names_kinds })
  }

  intakes
}

// What a tested field holds at the start of the arm, for an input that fits the schema.
pub fn Intake.part_of(self, tested: Slot, branch: Str, input: Assumption) -> Slot {
  claim @is_covered_by(result, tested, input.schema())
  claim every citation: Citation {
    if result.cites(citation) { tested.cites(citation) or is_about_test(citation, branch) }
  }

  claim result.is_settled()
  claim every field: Text {
    result.is_gone_without(field) == tested.is_gone_without(field)
  }

  parts = tested.origins.filter_map(origin => @missing_part(origin, branch, input.schema()))
    + tested.origins.filter_map(origin => @present_part(origin, branch, input))
  tested.left_with(parts)
}

// Whether `part` explains all that the arm takes from the tested slot, if the input fits its
// schema.
pub spec fn Intake.is_covered_by(self, part: Slot, tested: Slot, input: Schema) -> Bool {
  every record: Record {
    every value: Value? {
      if fits(record, input) and tested.explains(record, value) and @has(value) {
        part.explains(record, value)
      }
    }
  }
}

spec fn cites_only(part: Origin, whole: Origin, branch: Text) -> Bool {
  every citation: Citation {
    if part.cites(citation) { whole.cites(citation) or is_about_test(citation, branch) }
  }
}

// The part of an origin that enters the arm as a missing field, if any does.
fn Intake.missing_part(self, origin: Origin, branch: Str, input: Schema) -> Origin? {
  claim result is none or result is some(:removed(_))
  claim every record: Record {
    if fits(record, input) and origin.explains(record, none) and @has_missing { result is not none }
  }

  claim if result is some(part) { cites_only(part, origin, branch) }

  if not @has_missing or origin.is_present(input) { return none }
  if origin is :removed(:deleted(_, _) | :renamed(_, _, _)) {
    origin
  } else {
    Origin.removed(:expected_missing(branch))
  }
}

// The part that enters it as a value.
fn Intake.present_part(self, origin: Origin, branch: Str, input: Assumption) -> Origin? {
  claim result is none or result is some(:tested(_, _))
  claim every record: Record {
    every value: Value {
      if fits(record, input.schema()) and origin.explains(record, value) and @has(value) {
        result is some(part) and part.explains(record, value)
      }
    }
  }

  claim if result is some(part) { cites_only(part, origin, branch) }

  held = match origin {
    :tested(_, left) => left
    :input(field) => input.kinds_of(field)
    else => Kinds.in_shape(origin.shape(input.schema()))
  }

  kinds = held.intersection(@kinds)
  if kinds.is_empty() { return none }
  source = try origin.source()
  is_expected = @names_kinds and source is not :written(_)
  Origin.tested(if is_expected { :expected(branch) } else { source }, kinds)
}
