// What enters each arm of a test.
import ./kinds { Kinds }
import ./meaning { Value, is_first_to_take, takes }
import ./pipeline { Arm }

// What an arm takes, and no earlier arm took.
pub data Intake {
  kinds: Kinds,
  has_missing: Bool,
  // An arm that names its kinds expects them. One that takes anything doesn't.
  names_kinds: Bool,
}

pub spec fn Intake.has(self, value: Value?) -> Bool {
  if value is some(found) { @kinds.has(found.kind) } else { @has_missing }
}

pub spec fn Intake.is_for(self, arms: [Arm], at: Int) -> Bool {
  opaque
  every value: Value? { @has(value) == is_first_to_take(arms, at, value) }
}

pub fn intakes_of(arms: [Arm]) -> List<Intake> {
  claim result.size == arms.size and every at, intake in result { intake.is_for(arms, at) }

  var intakes = List<Intake>(), taken = Kinds(), is_missing_taken = false
  for at, arm in arms {
    invariant intakes.size == at and every i, intake in intakes { intake.is_for(arms, i) }
    invariant is_missing_taken == any i in 0..at { takes(arms[i], none) }
    invariant every value: Value {
      taken.has(value.kind) == any i in 0..at { takes(arms[i], value) }
    }

    shape = arm.takes else panic("a Pipeline refuses a test whose arms don't say what they take")
    kinds = Kinds.in_shape(shape).without(taken)
    has_missing = shape is not :present(_) and not is_missing_taken
    names_kinds = shape.type() is some(type) and not type.is_anything()
    taken.add_all(kinds)
    if has_missing { is_missing_taken = true }
    intakes.push(Intake { kinds, has_missing, names_kinds })
  }

  intakes
}
