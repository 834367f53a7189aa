// What it means to take work out of a pipeline. The runs of meaning.stet won't do for that, since a
// step may now read something else, and then it may compute something else. Nothing here is
// compiled, or calls the analysis.
import ./meaning {
  Choices, Record, Sight, State, Value, act, action_mentions, is_requested, mentions,
  stage_mentions, taken_arm,
}
import ./pipeline { Action, Branch, Request, Stage, Step }
import ./waste { Waste }

// What one of a step's actions computes, if the step has read just these values so far.
pub spec data Answer { step: Text, at: Int, seen: List<Value?>, value: Value }

// What the user's code does. Only the arms of its choices are used.
pub spec data Behavior { choices: Choices, answers: List<Answer> }

pub spec fn Behavior.value(self, step: Text, at: Int, seen: [Value?]) -> Value {
  opaque
  found =
    @answers.first_where(answer => answer.step == step and answer.at == at and answer.seen == seen)
  found?.value else Value { kind: "", content: 0 }
}

// An action that no longer sets its field, by its step's name and its index, and the fields that
// are deleted in its place.
pub data Cut { step: Text, at: Int, clears: List<Text> }

pub spec fn Cut.applies_to(self, step: Step, at: Int) -> Bool { @step == step.name and @at == at }

pub spec fn is_check(step: Step) -> Bool {
  every action in step.actions { action is not :add(_, _) | :change(_, _) }
}

// The record, what the current step has read, and what checks, effects and branches have found.
pub spec data Progress {
  record: Record,
  seen: List<Value?>,
  noticed: List<Sight>,
  has_left: Bool = false,
}

pub spec fn perform(stages: [Stage], behavior: Behavior, cuts: [Cut], from: Progress) -> Progress {
  if stages.is_empty() { return from }
  perform(stages[1..], behavior, cuts, perform_stage(stages[0], behavior, cuts, from))
}

pub spec fn perform_stage(
  stage: Stage,
  behavior: Behavior,
  cuts: [Cut],
  from: Progress,
) -> Progress {
  if from.has_left { return from }
  match stage {
    :step(step) => perform_actions(step, 0, behavior, cuts, Progress { ..from, seen: [] })
    :branch(branch) => {
      decided = decide(branch, from)
      at = taken_arm(branch, behavior.choices, from.record) else return decided.leaving_if(true)
      arm = branch.arms[at]
      perform(arm.stages, behavior, cuts, decided).leaving_if(arm.stops)
    }
  }
}

pub spec fn Progress.leaving_if(self, leaves: Bool) -> Progress {
  Progress { ..self, has_left: @has_left or leaves }
}

pub spec fn decide(branch: Branch, from: Progress) -> Progress {
  found = branch.needs.map(need => Sight { need, value: from.record.get(need.field) })
  Progress { ..from, noticed: from.noticed + found }
}

// Performs a step's actions from `at` on.
pub spec fn perform_actions(
  step: Step,
  at: Int,
  behavior: Behavior,
  cuts: [Cut],
  from: Progress,
) -> Progress {
  require 0 <= at <= step.actions.size
  decreases step.actions.size - at

  if at == step.actions.size { return from }
  perform_actions(step, at + 1, behavior, cuts, perform_action(step, at, behavior, cuts, from))
}

// An action that's cut still reads its field, and deletes those of its fields that the cut lists.
pub spec fn perform_action(
  step: Step,
  at: Int,
  behavior: Behavior,
  cuts: [Cut],
  from: Progress,
) -> Progress {
  require 0 <= at < step.actions.size

  action = step.actions[at]
  var seen = from.seen, noticed = from.noticed
  if action is :read(need) | :change(need, _) | :rename(need, _) {
    value = from.record.get(need.field)
    if action is not :rename(_, _) { seen = seen + [value] }
    if step.has_effects or (action is :read(_) and is_check(step)) {
      noticed = noticed + [Sight { need, value }]
    }
  }

  record = if cuts.first_where(cut => cut.applies_to(step, at)) is some(cut) {
    from.record.filter((field, _) => not (cut.clears.has(field) and action_mentions(action, field)))
  } else {
    state = State { record: from.record, sights: [] }
    act(action, behavior.value(step.name, at, seen), state).record
  }

  Progress { ..from, record, seen, noticed }
}

pub spec fn is_called_wasted(cut: Cut, waste: [Waste]) -> Bool {
  any item in waste {
    item.stage == cut.step
      and item.action is some(at)
      and at == cut.at
      and item.clears == cut.clears
      and item.reason is not :already_gone(_)
  }
}

// Whether the cuts alter nothing that's requested, or that a check, an effect or a branch finds.
// Both runs take the same arms of ordinary branches, which is fair because those read the same
// values.
pub spec fn go_unnoticed(
  cuts: [Cut],
  stages: [Stage],
  request: Request,
  behavior: Behavior,
  input: Record,
) -> Bool {
  start = Progress { record: input, seen: [], noticed: [] }
  full = perform(stages, behavior, [], start)
  lean = perform(stages, behavior, cuts, start)
  full.noticed == lean.noticed and full.has_left == lean.has_left and every field: Text {
    if not full.has_left and is_requested(field, request) {
      full.record.get(field) == lean.record.get(field)
    }
  }
}

// Whether any or all of the wasted values can be cut, whatever the input and the user's code.
pub spec fn can_be_cut(waste: [Waste], stages: [Stage], request: Request) -> Bool {
  every cuts: List<Cut> {
    every behavior: Behavior {
      every input: Record {
        if (every cut in cuts { is_called_wasted(cut, waste) }) {
          go_unnoticed(cuts, stages, request, behavior, input)
        }
      }
    }
  }
}

// Cut or not, stages don't touch a field that they don't mention.
proof fn stages_skip(
  stages: [Stage],
  field: Text,
  behavior: Behavior,
  cuts: [Cut],
  from: Progress,
) {
  require not mentions(stages, field)
  claim perform(stages, behavior, cuts, from).record.get(field) == from.record.get(field)

  if not stages.is_empty() {
    stage_skips(stages[0], field, behavior, cuts, from)
    stages_skip(stages[1..], field, behavior, cuts, perform_stage(stages[0], behavior, cuts, from))
  }
}

pub proof fn stage_skips(
  stage: Stage,
  field: Text,
  behavior: Behavior,
  cuts: [Cut],
  from: Progress,
) {
  require not stage_mentions(stage, field)
  claim perform_stage(stage, behavior, cuts, from).record.get(field) == from.record.get(field)

  match stage {
    :step(step) => actions_skip(step, 0, field, behavior, cuts, Progress { ..from, seen: [] })
    :branch(branch) => if taken_arm(branch, behavior.choices, from.record) is some(at) {
      stages_skip(branch.arms[at].stages, field, behavior, cuts, decide(branch, from))
    }
  }
}

proof fn actions_skip(
  step: Step,
  at: Int,
  field: Text,
  behavior: Behavior,
  cuts: [Cut],
  from: Progress,
) {
  require 0 <= at <= step.actions.size, not stage_mentions(:step(step), field)
  decreases step.actions.size - at
  claim perform_actions(step, at, behavior, cuts, from).record.get(field) == from.record.get(field)

  if at < step.actions.size {
    actions_skip(
      step,
      at + 1,
      field,
      behavior,
      cuts,
      perform_action(step, at, behavior, cuts, from),
    )
  }
}
