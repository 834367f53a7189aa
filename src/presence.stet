// Which fields an input has to have, going by the declarations alone. Nothing here is compiled, or
// calls the analysis.
import ./meaning {
  Choices, Record, State, enter, fits, has_test, has_way_on, look, mentions, run, run_actions,
  run_stage, run_stages, stage_mentions, taken_arm,
}
import ./pipeline { Action, Branch, Need, Request, Stage, Step }
import ./schema { Schema }

pub type Fields = SpecSet<Text>

// The fields that are missing on every route through the stages, given those missing before them.
// Any route may take any arm of a test. With `or_tested`, a value that a test has seen counts too.
pub spec fn gone_after(stages: [Stage], gone: Fields, or_tested: Bool) -> Fields {
  if stages.is_empty() { return gone }
  last = stages.size - 1
  gone_after_stage(stages[last], gone_after(stages[..last], gone, or_tested), or_tested)
}

pub spec fn gone_after_stage(stage: Stage, gone: Fields, or_tested: Bool) -> Fields {
  match stage {
    :step(step) => gone_after_actions(step, step.actions.size, gone)
    :branch(branch) => {
      if not has_way_on(branch) { return gone }  // No Pipeline has such a branch.
      inside = gone_inside(branch, gone, or_tested)
      common(branch, branch.arms.map(arm => gone_after(arm.stages, inside, or_tested)))
    }
  }
}

spec fn gone_inside(branch: Branch, gone: Fields, or_tested: Bool) -> Fields {
  if or_tested and branch.tested_field() is some(field) { gone.with_key(field) } else { gone }
}

// What's in the set of every arm that doesn't stop.
spec fn common(branch: Branch, sets: [Fields]) -> Fields {
  opaque

  require has_way_on(branch), sets.size == branch.arms.size
  claim every field: Text { result.has(field) == is_in_all(branch, sets, field) }

  first = branch.arms.find_where(arm => not arm.stops) else 0
  sets[first].filter(field => is_in_all(branch, sets, field))
}

spec fn is_in_all(branch: Branch, sets: [Fields], field: Text) -> Bool {
  sets.size == branch.arms.size
    and every i in 0..sets.size { branch.arms[i].stops or sets[i].has(field) }
}

pub spec fn gone_after_actions(step: Step, count: Int, gone: Fields) -> Fields {
  require 0 <= count <= step.actions.size

  if count == 0 { return gone }
  gone_after_action(step.actions[count - 1], gone_after_actions(step, count - 1, gone))
}

pub spec fn gone_after_action(action: Action, gone: Fields) -> Fields {
  match action {
    :read(_) | :change(_, _) => gone
    :add(field, _) => gone.without(field)
    :rename(need, to) if gone.has(need.field) => gone.with_key(to)
    :rename(need, to) => gone.with_key(need.field).without(to)
    :delete(field) => gone.with_key(field)
  }
}

// On every route to some point, the `settled` fields are removed or tested whatever the input, and
// the others are missing if it lacks a certain field.
pub spec data Gaps { settled: Fields, if_lacking: Fields }

pub spec fn Gaps.after(self, stages: [Stage]) -> Gaps {
  Gaps {
    settled: gone_after(stages, @settled, or_tested: true),
    if_lacking: gone_after(stages, @if_lacking, or_tested: false),
  }
}

pub spec fn Gaps.after_stage(self, stage: Stage) -> Gaps {
  Gaps {
    settled: gone_after_stage(stage, @settled, or_tested: true),
    if_lacking: gone_after_stage(stage, @if_lacking, or_tested: false),
  }
}

pub spec fn Gaps.inside(self, branch: Branch) -> Gaps {
  Gaps { ..self, settled: gone_inside(branch, @settled, or_tested: true) }
}

pub spec fn Gaps.after_actions(self, step: Step, count: Int) -> Gaps {
  require 0 <= count <= step.actions.size

  Gaps {
    settled: gone_after_actions(step, count, @settled),
    if_lacking: gone_after_actions(step, count, @if_lacking),
  }
}

pub spec fn Gaps.after_action(self, action: Action) -> Gaps {
  Gaps {
    settled: gone_after_action(action, @settled),
    if_lacking: gone_after_action(action, @if_lacking),
  }
}

// Whether the need is required, and the lack is why no route can meet it. A test has dealt with
// the lack already: either it requires the field itself, or it expects records without it.
pub spec fn Gaps.starve_need(self, need: Need) -> Bool {
  need.is_required and @if_lacking.has(need.field) and not @settled.has(need.field)
}

pub spec fn Gaps.starve(self, stages: [Stage]) -> Bool {
  if stages.is_empty() { return false }
  earlier = stages[..stages.size - 1]
  @starve(earlier) or @after(earlier).starve_stage(stages[stages.size - 1])
}

pub spec fn Gaps.starve_stage(self, stage: Stage) -> Bool {
  match stage {
    :step(step) => @starve_actions(step, step.actions.size)
    :branch(branch) => {
      (any need in branch.needs { @starve_need(need) })
        or any arm in branch.arms { @inside(branch).starve(arm.stages) }
    }
  }
}

pub spec fn Gaps.starve_actions(self, step: Step, count: Int) -> Bool {
  require 0 <= count <= step.actions.size

  if count == 0 { return false }
  @starve_actions(step, count - 1)
    or (step.actions[count - 1] is :read(need) | :change(need, _) | :rename(need, _)
      and @after_actions(step, count - 1).starve_need(need))
}

// Whether this field of the input is the only source of something that's required. If even one arm
// produces that some other way, it isn't.
pub spec fn is_indispensable(stages: [Stage], request: Request, field: Text) -> Bool {
  gaps = Gaps { settled: SpecSet(), if_lacking: SpecSet<Text>().with_key(field) }
  gaps.starve(stages) or any need in request.needs() { gaps.after(stages).starve_need(need) }
}

// Whether each field that the schema guarantees is in every record that comes out, even for an
// input that has only the indispensable fields. Their types only matter if there are tests.
pub spec fn earns_guarantees(
  stages: [Stage],
  request: Request,
  schema: Schema,
  output: Schema,
) -> Bool {
  every input: Record {
    every choices: Choices {
      is_enough = every field: Text {
        if is_indispensable(stages, request, field) { input.has(field) }
      }

      is_typed = fits(input, schema) or not has_test(stages)
      end = run(stages, request, input, choices)
      if choices.drops.is_empty() and is_enough and is_typed and end.fate == :going {
        every field: Text {
          if output.guarantees(field) { end.record.has(field) }
        }
      }
    }
  }
}

pub spec fn lacks_all(state: State, gone: Fields) -> Bool {
  every field: Text {
    if state.fate == :going and gone.has(field) { state.record.get(field) is none }
  }
}

// What `gone_after` calls missing on every route is missing in every run that gets that far.
pub proof fn gone_fields_are_missing(
  stages: [Stage],
  gone: Fields,
  choices: Choices,
  state: State,
) {
  require lacks_all(state, gone)
  claim lacks_all(run_stages(stages, choices, state), gone_after(stages, gone, or_tested: false))

  if not stages.is_empty() {
    earlier = stages[..stages.size - 1]
    gone_fields_are_missing(earlier, gone, choices, state)
    reached = run_stages(earlier, choices, state)
    gone_there = gone_after(earlier, gone, or_tested: false)
    stage_leaves_missing(stages[stages.size - 1], gone_there, choices, reached)
  }
}

proof fn stage_leaves_missing(stage: Stage, gone: Fields, choices: Choices, state: State) {
  require lacks_all(state, gone)
  claim lacks_all(run_stage(stage, choices, state), gone_after_stage(stage, gone, or_tested: false))

  match stage {
    :step(step) => {
      prove every count in 0..=step.actions.size {
        lacks_all(run_actions(step, count, choices, state), gone_after_actions(step, count, gone))
      }
    }
    :branch(branch) => if taken_arm(branch, choices, state.record) is some(at) {
      arm = branch.arms[at]
      entered = enter(branch, arm, choices, look(branch.needs, state))
      gone_fields_are_missing(arm.stages, gone, choices, entered)
    }
  }
}

// Stages that don't mention a field make no difference to whether it's gone.
proof fn stages_keep_gap(stages: [Stage], field: Text, gone: Fields, or_tested: Bool) {
  require not mentions(stages, field)
  claim gone_after(stages, gone, or_tested).has(field) == gone.has(field)

  if not stages.is_empty() {
    earlier = stages[..stages.size - 1]
    stages_keep_gap(earlier, field, gone, or_tested)
    stage_keeps_gap(stages[stages.size - 1], field, gone_after(earlier, gone, or_tested), or_tested)
  }
}

pub proof fn stage_keeps_gap(stage: Stage, field: Text, gone: Fields, or_tested: Bool) {
  require not stage_mentions(stage, field)
  claim gone_after_stage(stage, gone, or_tested).has(field) == gone.has(field)

  match stage {
    :step(step) => {
      prove every count in 0..=step.actions.size {
        gone_after_actions(step, count, gone).has(field) == gone.has(field)
      }
    }
    :branch(branch) => {
      inside = gone_inside(branch, gone, or_tested)
      prove every arm in branch.arms {
        gone_after(arm.stages, inside, or_tested).has(field) == gone.has(field)
      } by {
        stages_keep_gap(arm.stages, field, inside, or_tested)
      }
    }
  }
}
