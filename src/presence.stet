// Which fields an input has to have, going by the declarations alone. Nothing here is compiled, or
// calls the analysis.
import ./meaning {
  Choices, Record, State, chosen_arm, look, mentions, reach, run, run_actions, run_stage,
  run_stages, stage_mentions,
}
import ./pipeline { Action, Need, Request, Stage, Step }
import ./schema { Schema }

pub type Fields = SpecSet<Text>

// The fields that are missing on every route through the stages, given those missing before them.
pub spec fn gone_after(stages: [Stage], gone: Fields) -> Fields {
  if stages.is_empty() { return gone }
  gone_after_stage(stages[stages.size - 1], gone_after(stages[..stages.size - 1], gone))
}

pub spec fn gone_after_stage(stage: Stage, gone: Fields) -> Fields {
  match stage {
    :step(step) => gone_after_actions(step, step.actions.size, gone)
    :branch(branch) => {
      if branch.arms.is_empty() { return gone }
      common(branch.arms.map(arm => gone_after(arm.stages, gone)))
    }
  }
}

spec fn common(sets: [Fields]) -> Fields {
  require sets.size > 0
  claim every field: Text {
    result.has(field) == every set in sets { set.has(field) }
  }

  if sets.size == 1 { sets[0] } else { common(sets[1..]).intersection(sets[0]) }
}

pub spec fn gone_after_actions(step: Step, count: Int, gone: Fields) -> Fields {
  require 0 <= count <= step.actions.size

  if count == 0 { return gone }
  gone_after_action(step.actions[count - 1], gone_after_actions(step, count - 1, gone))
}

pub spec fn gone_after_action(action: Action, gone: Fields) -> Fields {
  match action {
    :read(_) | :change(_, _) => gone
    :add(field, _) => gone.without(field)
    :rename(need, to) if gone.has(need.field) => gone.with_key(to)
    :rename(need, to) => gone.with_key(need.field).without(to)
    :delete(field) => gone.with_key(field)
  }
}

// What's missing on every route to some point: whatever the input, and if it lacks a certain field.
pub spec data Gaps { anyway: Fields, if_lacking: Fields }

pub spec fn Gaps.after(self, stages: [Stage]) -> Gaps {
  Gaps { anyway: gone_after(stages, @anyway), if_lacking: gone_after(stages, @if_lacking) }
}

pub spec fn Gaps.after_stage(self, stage: Stage) -> Gaps {
  Gaps {
    anyway: gone_after_stage(stage, @anyway),
    if_lacking: gone_after_stage(stage, @if_lacking),
  }
}

pub spec fn Gaps.after_actions(self, step: Step, count: Int) -> Gaps {
  require 0 <= count <= step.actions.size

  Gaps {
    anyway: gone_after_actions(step, count, @anyway),
    if_lacking: gone_after_actions(step, count, @if_lacking),
  }
}

pub spec fn Gaps.after_action(self, action: Action) -> Gaps {
  Gaps {
    anyway: gone_after_action(action, @anyway),
    if_lacking: gone_after_action(action, @if_lacking),
  }
}

// Whether the need is required, and the lack is why no route can meet it.
pub spec fn Gaps.starve_need(self, need: Need) -> Bool {
  need.is_required and @if_lacking.has(need.field) and not @anyway.has(need.field)
}

pub spec fn Gaps.starve(self, stages: [Stage]) -> Bool {
  if stages.is_empty() { return false }
  earlier = stages[..stages.size - 1]
  @starve(earlier) or @after(earlier).starve_stage(stages[stages.size - 1])
}

pub spec fn Gaps.starve_stage(self, stage: Stage) -> Bool {
  match stage {
    :step(step) => @starve_actions(step, step.actions.size)
    :branch(branch) => {
      (any need in branch.needs { @starve_need(need) })
        or any arm in branch.arms { @starve(arm.stages) }
    }
  }
}

pub spec fn Gaps.starve_actions(self, step: Step, count: Int) -> Bool {
  require 0 <= count <= step.actions.size

  if count == 0 { return false }
  @starve_actions(step, count - 1)
    or (step.actions[count - 1] is :read(need) | :change(need, _) | :rename(need, _)
      and @after_actions(step, count - 1).starve_need(need))
}

// Whether this field of the input is the only source of something that's required. If even one arm
// produces that some other way, it isn't.
pub spec fn is_indispensable(stages: [Stage], request: Request, field: Text) -> Bool {
  gaps = Gaps { anyway: SpecSet(), if_lacking: SpecSet<Text>().with_key(field) }
  gaps.starve(stages) or any need in request.needs() { gaps.after(stages).starve_need(need) }
}

// Whether each field that the schema guarantees comes out on every route, even for an input that
// has only the indispensable fields.
pub spec fn earns_guarantees(stages: [Stage], request: Request, output: Schema) -> Bool {
  every input: Record {
    every choices: Choices {
      is_enough = every field: Text {
        if is_indispensable(stages, request, field) { input.has(field) }
      }

      if choices.drops.is_empty() and is_enough {
        every field: Text {
          if output.guarantees(field) { run(stages, request, input, choices).record.has(field) }
        }
      }
    }
  }
}

pub spec fn lacks_all(state: State, gone: Fields) -> Bool {
  every field: Text {
    if gone.has(field) { state.record.get(field) is none }
  }
}

// What `gone_after` calls missing on every route is missing in every run.
pub proof fn gone_fields_are_missing(
  stages: [Stage],
  gone: Fields,
  choices: Choices,
  state: State,
) {
  require lacks_all(state, gone)
  claim lacks_all(run_stages(stages, choices, state), gone_after(stages, gone))

  if not stages.is_empty() {
    earlier = stages[..stages.size - 1]
    gone_fields_are_missing(earlier, gone, choices, state)
    reached = run_stages(earlier, choices, state)
    stage_leaves_missing(stages[stages.size - 1], gone_after(earlier, gone), choices, reached)
  }
}

proof fn stage_leaves_missing(stage: Stage, gone: Fields, choices: Choices, state: State) {
  require lacks_all(state, gone)
  claim lacks_all(run_stage(stage, choices, state), gone_after_stage(stage, gone))

  match stage {
    :step(step) => {
      prove every count in 0..=step.actions.size {
        lacks_all(run_actions(step, count, choices, state), gone_after_actions(step, count, gone))
      }
    }
    :branch(branch) => if not branch.arms.is_empty() {
      arm = branch.arms[chosen_arm(branch, choices)]
      entered = reach(:entering(branch.name, arm.name), choices, look(branch.needs, state))
      gone_fields_are_missing(arm.stages, gone, choices, entered)
    }
  }
}

// Stages that don't mention a field make no difference to whether it's gone.
proof fn stages_keep_gap(stages: [Stage], field: Text, gone: Fields) {
  require not mentions(stages, field)
  claim gone_after(stages, gone).has(field) == gone.has(field)

  if not stages.is_empty() {
    earlier = stages[..stages.size - 1]
    stages_keep_gap(earlier, field, gone)
    stage_keeps_gap(stages[stages.size - 1], field, gone_after(earlier, gone))
  }
}

pub proof fn stage_keeps_gap(stage: Stage, field: Text, gone: Fields) {
  require not stage_mentions(stage, field)
  claim gone_after_stage(stage, gone).has(field) == gone.has(field)

  match stage {
    :step(step) => {
      prove every count in 0..=step.actions.size {
        gone_after_actions(step, count, gone).has(field) == gone.has(field)
      }
    }
    :branch(branch) => {
      prove every arm in branch.arms {
        gone_after(arm.stages, gone).has(field) == gone.has(field)
      } by {
        stages_keep_gap(arm.stages, field, gone)
      }
    }
  }
}
