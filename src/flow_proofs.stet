// Why the forward pass keeps up with every run.

part of flow

// A run with no drops, and the fields of it that a proof is following.
pub spec data Scene { input: Record, choices: Choices, scope: SpecSet<Text> }

pub spec fn Flow.describes(self, scene: Scene, record: Record) -> Bool {
  every field: Text {
    if scene.scope.has(field) { @slot(field).explains(scene.input, record.get(field)) }
  }
}

pub spec fn is_foreseen(sight: Sight, uses: [Use], input: Record) -> Bool {
  any use in uses {
    use.need == sight.need and use.slot.explains(input, sight.value)
  }
}

pub spec fn Flow.has_noted(self, needs: [Need], uses: [Use]) -> Bool {
  every need in needs {
    any use in uses { use.need == need and use.slot == @slot(need.field) }
  }
}

// Whether the flow describes the state `next`, and the uses foresaw all that was read since
// `state`.
pub spec fn Flow.keeps_up(self, uses: [Use], scene: Scene, state: State, next: State) -> Bool {
  @describes(scene, next.record) and every sight in next.sights {
    state.sights.has(sight) or is_foreseen(sight, uses, scene.input)
  }
}

// Whether `after` keeps up with every run of the stages whose start `before` describes.
pub spec fn follows_stages(before: Flow, stages: [Stage], after: Flow, uses: [Use]) -> Bool {
  every scene: Scene {
    every state: State {
      if scene.spans(stages) and before.describes(scene, state.record) {
        after.keeps_up(uses, scene, state, run_stages(stages, scene.choices, state))
      }
    }
  }
}

spec fn follows_stage(before: Flow, stage: Stage, after: Flow, uses: [Use]) -> Bool {
  every scene: Scene {
    every state: State {
      if scene.spans_stage(stage) and before.describes(scene, state.record) {
        after.keeps_up(uses, scene, state, run_stage(stage, scene.choices, state))
      }
    }
  }
}

spec fn follows_actions(before: Flow, step: Step, count: Int, after: Flow, uses: [Use]) -> Bool {
  require 0 <= count <= step.actions.size

  every scene: Scene {
    every state: State {
      if scene.spans_stage(:step(step)) and before.describes(scene, state.record) {
        after.keeps_up(uses, scene, state, run_actions(step, count, scene.choices, state))
      }
    }
  }
}

spec fn follows_action(before: Flow, action: Action, after: Flow) -> Bool {
  every scene: Scene {
    every state: State {
      every chosen: Value {
        if scene.spans_action(action) and before.describes(scene, state.record) {
          after.describes(scene, act(action, chosen, state).record)
        }
      }
    }
  }
}

pub spec fn Scene.spans(self, stages: [Stage]) -> Bool {
  @choices.drops.is_empty() and every field: Text {
    if mentions(stages, field) { @scope.has(field) }
  }
}

spec fn Scene.spans_stage(self, stage: Stage) -> Bool {
  @choices.drops.is_empty() and every field: Text {
    if stage_mentions(stage, field) { @scope.has(field) }
  }
}

spec fn Scene.spans_action(self, action: Action) -> Bool {
  every field: Text {
    if action_mentions(action, field) { @scope.has(field) }
  }
}

spec fn is_joined(before: Flow, ends: [Flow], fields: Set<Text>, after: Flow) -> Bool {
  every field: Text {
    if fields.has(field) {
      every end in ends { after.slot(field).covers(end.slot(field)) }
    } else {
      after.slot(field) == before.slot(field)
    }
  }
}

proof fn one_more_action(
  before: Flow,
  middle: Flow,
  after: Flow,
  step: Step,
  at: Int,
  earlier: [Use],
  uses: [Use],
) {
  require 0 <= at < step.actions.size, earlier.is_prefix_of(uses)
  require follows_actions(before, step, at, middle, earlier)
  require follows_action(middle, step.actions[at], after)
  require if step.actions[at].need() is some(need) { middle.has_noted([need], uses) }
  claim follows_actions(before, step, at + 1, after, uses)
}

proof fn one_more_stage(
  before: Flow,
  middle: Flow,
  after: Flow,
  stages: [Stage],
  earlier: [Use],
  uses: [Use],
) {
  require stages.size > 0, earlier.is_prefix_of(uses)
  require follows_stages(before, stages[..stages.size - 1], middle, earlier)
  require follows_stage(middle, stages[stages.size - 1], after, uses)
  claim follows_stages(before, stages, after, uses)

  first = stages[..stages.size - 1]
  prove every scene: Scene {
    every state: State {
      if scene.spans(stages) and before.describes(scene, state.record) {
        after.keeps_up(uses, scene, state, run_stages(stages, scene.choices, state))
      }
    }
  } by {
    reached = run_stages(first, scene.choices, state)
    prove scene.spans(first) and scene.spans_stage(stages[stages.size - 1])
    prove after.keeps_up(uses, scene, reached, run_stages(stages, scene.choices, state))
  }
}

proof fn arms_are_joined(
  before: Flow,
  start: Flow,
  ends: [Flow],
  after: Flow,
  branch: Branch,
  fields: Set<Text>,
  uses: [Use],
) {
  require ends.size == branch.arms.size, ends.size > 0
  require every field: Text { fields.has(field) == branch_mentions(branch, field) }
  require every field in fields { start.slot(field) == before.slot(field) }
  require every i in 0..ends.size { follows_stages(start, branch.arms[i].stages, ends[i], uses) }
  require before.has_noted(branch.needs, uses), is_joined(before, ends, fields, after)
  claim follows_stage(before, :branch(branch), after, uses)

  prove every scene: Scene {
    every state: State {
      if scene.spans_stage(:branch(branch)) and before.describes(scene, state.record) {
        after.keeps_up(uses, scene, state, run_stage(:branch(branch), scene.choices, state))
      }
    }
  } by {
    at = chosen_arm(branch, scene.choices)
    inner = Scene { ..scene, scope: SpecSet.of(fields.keys()) }
    entered = look(branch.needs, state)
    next = run_stages(branch.arms[at].stages, inner.choices, entered)
    prove identical(next, run_stage(:branch(branch), scene.choices, state))
    prove every field in fields {
      stage_mentions(:branch(branch), field) and scene.scope.has(field)
    }

    prove before.keeps_up(uses, scene, state, entered)

    // The arm that's taken accounts for the branch's fields, and the others don't change.
    prove inner.spans(branch.arms[at].stages) and start.describes(inner, entered.record)
    prove ends[at].keeps_up(uses, inner, entered, next)
    prove every field: Text {
      if not fields.has(field) { next.record.get(field) == state.record.get(field) }
    } by {
      stage_leaves_alone(:branch(branch), field, scene.choices, state)
    }

    prove after.describes(scene, next.record)
  }
}

// What the forward pass knows once it has gone through a whole pipeline and its request.
pub spec fn is_traced(
  stages: [Stage],
  request: Request,
  end: Flow,
  uses: [Use],
  fields: Set<Text>,
) -> Bool {
  follows_stages(Flow(), stages, end, uses)
    and end.has_noted(request.needs(), uses)
    and (every field: Text {
      if mentions(stages, field) { fields.has(field) }
    })
    and every need in request.needs() { fields.has(need.field) }
}

proof fn whole_run_is_followed(
  stages: [Stage],
  request: Request,
  end: Flow,
  uses: [Use],
  fields: Set<Text>,
  input: Record,
  choices: Choices,
) {
  require is_traced(stages, request, end, uses, fields), choices.drops.is_empty()

  spec last = run(stages, request, input, choices)
  claim every field in fields { end.slot(field).explains(input, last.record.get(field)) }
  claim every sight in last.sights { is_foreseen(sight, uses, input) }

  scene = Scene { input, choices, scope: SpecSet.of(fields.keys()) }
  state = State { record: input, sights: [] }
  prove scene.spans(stages) and Flow().describes(scene, state.record)
}

pub proof fn output_is_sound(
  stages: [Stage],
  request: Request,
  end: Flow,
  uses: [Use],
  fields: Set<Text>,
  input: Schema,
  output: Schema,
) {
  require is_traced(stages, request, end, uses, fields)
  require every field: Text { output.fields.has(field) == fields.has(field) }
  require every field in fields { end.slot(field).is_within(output.shape(field), input) }
  claim delivers(stages, request, input, output)

  prove every record: Record {
    every choices: Choices {
      if choices.drops.is_empty() and fits(record, input) {
        fits(run(stages, request, record, choices).record, output)
      }
    }
  } by {
    whole_run_is_followed(stages, request, end, uses, fields, record, choices)
  }
}

pub proof fn met_uses_are_enough(
  stages: [Stage],
  request: Request,
  end: Flow,
  uses: [Use],
  fields: Set<Text>,
  input: Schema,
) {
  require is_traced(stages, request, end, uses, fields)
  claim if (every use in uses { use.is_met(input) }) { meets_every_need(stages, request, input) }

  prove every record: Record {
    every choices: Choices {
      if choices.drops.is_empty() {
        every sight in run(stages, request, record, choices).sights {
          is_foreseen(sight, uses, record)
        }
      }
    }
  } by {
    whole_run_is_followed(stages, request, end, uses, fields, record, choices)
  }
}
