// What enters each arm of a test.
import ./kinds { Kinds }
import ./pipeline { Arm }

// What an arm takes, and no earlier arm took.
pub data Intake {
  kinds: Kinds,
  has_missing: Bool,
  // An arm that names its kinds expects them. One that takes anything doesn't.
  names_kinds: Bool,
}

pub fn intakes_of(arms: [Arm]) -> List<Intake> {
  var intakes = List<Intake>(), taken = Kinds(), is_missing_taken = false
  for arm in arms {
    takes = arm.takes else panic("a Pipeline refuses a test whose arms don't say what they take")
    kinds = Kinds.in_shape(takes).without(taken)
    has_missing = takes is not :present(_) and not is_missing_taken
    names_kinds = takes.type() is some(type) and not type.is_anything()
    taken.add_all(kinds)
    if has_missing { is_missing_taken = true }
    intakes.push(Intake { kinds, has_missing, names_kinds })
  }

  intakes
}
