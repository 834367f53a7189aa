// Finds the needs that may go unmet, even for an input that fits the inferred schema.
import ./blame { Cause, Source, Write }
import ./citations { Citation }
import ./flow { Use }
import ./input { Requirement }
import ./kinds { Kinds }
import ./origin { Origin }
import ./pipeline { Need, Site }
import ./schema { Schema }
import ./slot { Slot }
import ./types { Type }

pub data Fault { site: Site, field: Text, problem: Problem }

pub type Problem =
  | missing(Cause)
  | maybe_missing(Cause)
  | wrong_type(Type, Write)      // The type that's needed, and a write that doesn't fit it.
  | conflict(Type, Limit)        // The type that's needed, and a limit that lets none of it arrive.
  | let_through(Type, Expected)  // The type that's needed, and what a test expects beyond it.
  | not_missing(Source)          // A value reaches a test whose arms take only a missing field.
  | nothing_comes_out            // A test stops every record, and no other route reaches the end.

pub spec fn Problem.citation(self) -> Citation? {
  match self {
    :missing(cause) | :maybe_missing(cause) => :cause(cause)
    :wrong_type(_, write) => :write(write)
    :conflict(_, limit) => :input(limit.input_field)
    :let_through(_, expected) => :test(expected.branch)
    :not_missing(source) => source.citation()
    :nothing_comes_out => none
  }
}

// The type that other sites need a field of the input to have, and the last one to narrow it.
pub data Limit { input_field: Text, type: Type, site: Site }

// Kinds of the input that a test has an arm for, and that a later need doesn't accept.
pub data Expected { branch: Text, type: Type }

pub Fault is Shown {
  fn text(self) -> Text {
    need = "{@site} needs {@field}"
    match @problem {
      :missing(cause) => "{need}, which is missing: {cause}"
      :maybe_missing(cause) => "{need}, which may be missing: {cause}"
      :wrong_type(needed, write) =>
        "{need} as {needed}, but '{write.step}' wrote it as {write.type}"
      :conflict(needed, limit) => {
        "{need} as {needed}, but {limit.site} limits the input's {limit.input_field} to {limit.type}"
      }
      :let_through(needed, expected) => {
        "{need} as {needed}, but '{expected.branch}' lets it through as {expected.type}"
      }
      :not_missing(source) => "{need} to be missing, but {source}"
      :nothing_comes_out => {
        "{@site} tests {@field} and stops every record that reaches it: no record can come out"
      }
    }
  }
}

pub fn find(uses: [Use], input: Schema, requirements: Map<Text, Requirement>) -> List<Fault> {
  claim if result.is_empty() {
    every use in uses { use.is_met(input) }
  }

  claim every fault in result {
    fault.problem.citation() is some(cited) and any use in uses { use.slot.cites(cited) }
  }

  var faults = List<Fault>()
  for at, use in uses {
    // Each use that isn't met adds at least one fault.
    invariant if faults.is_empty() {
      every done in uses[..at] { done.is_met(input) }
    }

    for problem in problems(use, input, requirements) {
      faults.push(Fault { site: use.site, field: use.need.field, problem })
    }
  }

  // Several actions of a step, or several origins of a field, can have the same fault.
  Set.of(faults).into_list()
}

fn problems(use: Use, input: Schema, requirements: Map<Text, Requirement>) -> List<Problem> {
  claim if result.is_empty() { use.is_met(input) }
  claim every problem in result { problem.citation() is some(cited) and use.slot.cites(cited) }

  var found = List<Problem>()
  for origin in use.slot.origins {
    if use.need.is_required and not origin.is_present(input) {
      found.push(absence(origin, use.slot))
    }

    // A wide type is costly to work out, and can't be wrong for a need that accepts anything.
    if use.need.type.is_anything() and not use.need.must_be_missing { continue }
    shape = origin.shape(input)
    if shape.type() is some(type) and (use.need.must_be_missing or not type.fits(use.need.type)) {
      found.push(mismatch(origin, type, use.need, requirements))
    }
  }

  found
}

// Explains why an origin of a required field may hold nothing.
fn absence(origin: Origin, found: Slot) -> Problem {
  match origin {
    :removed(cause) if found.gone_because() is not none => :missing(cause)
    :removed(cause) => :maybe_missing(cause)
    :input(field) | :changed_input(field, _) => {
      branch = found.split_by(field) else panic("with no split, the input has to have the field")
      :maybe_missing(:only_some_arms(branch))
    }
    :written(_) | :tested(_, _) => panic("a value that was written or tested is there")
  }
}

// Explains why an origin may hold a value that the need doesn't accept.
fn mismatch(
  origin: Origin,
  held: Type,
  need: Need,
  requirements: Map<Text, Requirement>,
) -> Problem {
  source = origin.source() else panic("a field that was removed has no type")
  if need.must_be_missing { return :not_missing(source) }
  match source {
    :written(write) => :wrong_type(need.type, write)
    :expected(branch) => {
      type =
        Kinds.of(held).without(Kinds.of(need.type)).to_type() else panic("some kind doesn't fit")
      :let_through(need.type, Expected { branch, type })
    }
    :input(input_field) => {
      asked = requirements.get(input_field) else panic("every input that's used has a requirement")
      limit = Limit { input_field, type: asked.narrowing.type, site: asked.narrowing.site }
      :conflict(need.type, limit)
    }
  }
}
