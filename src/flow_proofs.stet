// Why the forward pass keeps up with every run.

part of flow

// A run with no drops, and the fields of it that a proof is following.
pub spec data Scene { input: Record, choices: Choices, scope: SpecSet<Text> }

pub spec fn Flow.describes(self, scene: Scene, record: Record) -> Bool {
  every field: Text {
    if scene.scope.has(field) { @slot(field).explains(scene.input, record.get(field)) }
  }
}

// Whether the flow describes a record that's still going, and whose input is as assumed.
pub spec fn Flow.has_reached(self, assumed: Assumption, scene: Scene, state: State) -> Bool {
  scene.suits(assumed.schema()) and state.fate == :going and @describes(scene, state.record)
}

pub spec fn Scene.suits(self, schema: Schema) -> Bool {
  opaque
  fits(@input, schema)
}

pub spec fn is_foreseen(sight: Sight, uses: [Use], input: Record) -> Bool {
  any use in uses {
    use.need == sight.need and use.slot.explains(input, sight.value)
  }
}

pub spec fn Flow.has_noted(self, needs: [Need], uses: [Use]) -> Bool {
  every need in needs {
    any use in uses { use.need == need and identical(use.slot, @slot(need.field)) }
  }
}

// Whether the flow describes the state `next` unless the record has left, and the trail foresaw all
// that was read and each test's arm that was taken since `state`.
pub spec fn Flow.keeps_up(self, trail: Trail, scene: Scene, state: State, next: State) -> Bool {
  (next.fate != :going or @describes(scene, next.record))
    and trail.foresees(scene.input, state, next)
}

pub spec fn Trail.foresees(self, input: Record, state: State, next: State) -> Bool {
  (every sight in next.sights { state.sights.has(sight) or is_foreseen(sight, @uses, input) })
    and every arm in next.test_arms { state.test_arms.has(arm) or @may_take(arm) }
}

// Whether `after` keeps up with every run of the stages whose start `before` describes.
pub spec fn follows_stages(
  before: Flow,
  stages: [Stage],
  after: Flow,
  trail: Trail,
  assumed: Assumption,
) -> Bool {
  every scene: Scene {
    every state: State {
      if scene.spans(stages) and before.has_reached(assumed, scene, state) {
        after.keeps_up(trail, scene, state, run_stages(stages, scene.choices, state))
      }
    }
  }
}

spec fn follows_stage(
  before: Flow,
  stage: Stage,
  after: Flow,
  trail: Trail,
  assumed: Assumption,
) -> Bool {
  every scene: Scene {
    every state: State {
      if scene.spans_stage(stage) and before.has_reached(assumed, scene, state) {
        after.keeps_up(trail, scene, state, run_stage(stage, scene.choices, state))
      }
    }
  }
}

spec fn follows_actions(
  before: Flow,
  step: Step,
  count: Int,
  after: Flow,
  trail: Trail,
  assumed: Assumption,
) -> Bool {
  require 0 <= count <= step.actions.size

  every scene: Scene {
    every state: State {
      if scene.spans_stage(:step(step)) and before.has_reached(assumed, scene, state) {
        after.keeps_up(trail, scene, state, run_actions(step, count, scene.choices, state))
      }
    }
  }
}

spec fn follows_action(before: Flow, action: Action, after: Flow) -> Bool {
  every scene: Scene {
    every state: State {
      every chosen: Value {
        if scene.spans_action(action) and before.describes(scene, state.record) {
          after.describes(scene, act(action, chosen, state).record)
        }
      }
    }
  }
}

// The same for the runs that take one arm of a branch, as far as its start and then its end.
spec fn follows_entry(
  start: Flow,
  branch: Branch,
  at: Int,
  inside: Flow,
  trail: Trail,
  assumed: Assumption,
) -> Bool {
  require 0 <= at < branch.arms.size

  every scene: Scene {
    every state: State {
      if scene.takes(branch, at, state) and start.has_reached(assumed, scene, state) {
        inside.keeps_up(trail, scene, state, enter(branch, branch.arms[at], scene.choices, state))
      }
    }
  }
}

spec fn follows_arm(
  start: Flow,
  branch: Branch,
  at: Int,
  end: Flow,
  trail: Trail,
  assumed: Assumption,
) -> Bool {
  opaque

  require 0 <= at < branch.arms.size

  arm = branch.arms[at]
  every scene: Scene {
    every state: State {
      if scene.takes(branch, at, state) and start.has_reached(assumed, scene, state) {
        entered = enter(branch, arm, scene.choices, state)
        end.keeps_up(trail, scene, state, run_stages(arm.stages, scene.choices, entered))
      }
    }
  }
}

spec fn Scene.takes(self, branch: Branch, at: Int, state: State) -> Bool {
  @spans_stage(:branch(branch))
    and taken_arm(branch, @choices, state.record) is some(taken)
    and taken == at
}

pub spec fn Scene.spans(self, stages: [Stage]) -> Bool {
  @choices.drops.is_empty() and every field: Text {
    if mentions(stages, field) { @scope.has(field) }
  }
}

spec fn Scene.spans_stage(self, stage: Stage) -> Bool {
  @choices.drops.is_empty() and every field: Text {
    if stage_mentions(stage, field) { @scope.has(field) }
  }
}

spec fn Scene.spans_action(self, action: Action) -> Bool {
  every field: Text {
    if action_mentions(action, field) { @scope.has(field) }
  }
}

spec fn covers_ends(joined: Slot, ends: [Flow], branch: Branch, field: Text) -> Bool {
  opaque
  ends.size == branch.arms.size
    and every i in 0..ends.size { branch.arms[i].stops or joined.covers(ends[i].slot(field)) }
}

spec fn is_joined(
  before: Flow,
  ends: [Flow],
  branch: Branch,
  fields: Set<Text>,
  after: Flow,
) -> Bool {
  every field: Text {
    if fields.has(field) {
      covers_ends(after.slot(field), ends, branch, field)
    } else {
      identical(after.slot(field), before.slot(field))
    }
  }
}

proof fn one_more_action(
  before: Flow,
  middle: Flow,
  after: Flow,
  step: Step,
  at: Int,
  earlier: Trail,
  trail: Trail,
) {
  require 0 <= at < step.actions.size, trail.extends(earlier)
  require every assumed: Assumption { follows_actions(before, step, at, middle, earlier, assumed) }
  require follows_action(middle, step.actions[at], after)
  require if step.actions[at].need() is some(need) { middle.has_noted([need], trail.uses) }
  claim every assumed: Assumption { follows_actions(before, step, at + 1, after, trail, assumed) }
}

proof fn one_more_stage(
  before: Flow,
  middle: Flow,
  after: Flow,
  stages: [Stage],
  earlier: Trail,
  trail: Trail,
  assumed: Assumption,
) {
  require stages.size > 0, trail.extends(earlier)
  require follows_stages(before, stages[..stages.size - 1], middle, earlier, assumed)
  require follows_stage(middle, stages[stages.size - 1], after, trail, assumed)
  claim follows_stages(before, stages, after, trail, assumed)

  first = stages[..stages.size - 1]
  prove every scene: Scene {
    every state: State {
      if scene.spans(stages) and before.has_reached(assumed, scene, state) {
        after.keeps_up(trail, scene, state, run_stages(stages, scene.choices, state))
      }
    }
  } by {
    reached = run_stages(first, scene.choices, state)
    prove scene.spans(first) and scene.spans_stage(stages[stages.size - 1])
    prove after.keeps_up(trail, scene, reached, run_stages(stages, scene.choices, state))
  }
}

proof fn test_is_followed(
  start: Flow,
  inside: Flow,
  branch: Branch,
  at: Int,
  field: Text,
  intake: Intake,
  trail: Trail,
  assumed: Assumption,
) {
  require 0 <= at < branch.arms.size, branch.tested_field() == field, intake.is_for(branch.arms, at)
  require every other: Text {
    other == field or identical(inside.slot(other), start.slot(other))
  }

  require intake.is_covered_by(inside.slot(field), start.slot(field), assumed.schema())
  require inside.slot(field).origins.is_empty()
    or trail.may_take(ArmName { branch: branch.name, arm: branch.arms[at].name })
  claim follows_entry(start, branch, at, inside, trail, assumed)
}

proof fn untaken_arm_is_followed(
  start: Flow,
  inside: Flow,
  end: Flow,
  branch: Branch,
  at: Int,
  field: Text,
  entered: Trail,
  trail: Trail,
  assumed: Assumption,
) {
  require 0 <= at < branch.arms.size, trail.extends(entered), branch.tested_field() == field
  require follows_entry(start, branch, at, inside, entered, assumed),
    inside.slot(field).origins.is_empty()
  claim follows_arm(start, branch, at, end, trail, assumed)
}

proof fn arm_is_followed(
  start: Flow,
  inside: Flow,
  end: Flow,
  branch: Branch,
  at: Int,
  entered: Trail,
  trail: Trail,
  assumed: Assumption,
) {
  require 0 <= at < branch.arms.size, trail.extends(entered)
  require follows_entry(start, branch, at, inside, entered, assumed)
  require follows_stages(inside, branch.arms[at].stages, end, trail, assumed)
  claim follows_arm(start, branch, at, end, trail, assumed)
}

proof fn arms_are_joined(
  before: Flow,
  start: Flow,
  ends: [Flow],
  after: Flow,
  branch: Branch,
  fields: Set<Text>,
  trail: Trail,
  assumed: Assumption,
) {
  require ends.size == branch.arms.size
  require every field: Text { fields.has(field) == branch_mentions(branch, field) }
  require every field in fields { identical(start.slot(field), before.slot(field)) }
  require every i in 0..ends.size { follows_arm(start, branch, i, ends[i], trail, assumed) }
  require before.has_noted(branch.needs, trail.uses), is_joined(before, ends, branch, fields, after)
  claim follows_stage(before, :branch(branch), after, trail, assumed)

  prove every scene: Scene {
    every state: State {
      if scene.spans_stage(:branch(branch)) and before.has_reached(assumed, scene, state) {
        after.keeps_up(trail, scene, state, run_stage(:branch(branch), scene.choices, state))
      }
    }
  } by {
    inner = Scene { ..scene, scope: SpecSet.of(fields.keys()) }
    looked = look(branch.needs, state)
    next = run_stage(:branch(branch), scene.choices, state)
    prove every field in fields {
      stage_mentions(:branch(branch), field) and scene.scope.has(field)
    }

    prove before.keeps_up(trail, scene, state, looked)
    prove every field: Text {
      if not fields.has(field) { next.record.get(field) == state.record.get(field) }
    } by {
      stage_leaves_alone(:branch(branch), field, scene.choices, state)
    }

    // The arm that's taken accounts for the branch's fields, and the others don't change.
    if taken_arm(branch, scene.choices, state.record) is some(at) {
      arm = branch.arms[at]
      left = run_stages(arm.stages, inner.choices, enter(branch, arm, inner.choices, looked))
      prove inner.takes(branch, at, looked) and start.has_reached(assumed, inner, looked)
      prove ends[at].keeps_up(trail, inner, looked, left)
      prove identical(next, meaning.leave(arm, left))
      prove arm.stops or every field in fields { after.slot(field).covers(ends[at].slot(field)) }
      prove next.fate != :going or after.describes(scene, next.record)
    }
  }
}

// What the forward pass knows once it has gone through a whole pipeline and its request. It only
// supposes that the input fits its schema if there are tests.
pub spec fn is_traced(
  stages: [Stage],
  request: Request,
  end: Flow,
  trail: Trail,
  fields: Set<Text>,
  input: Schema,
  assumed: Assumption,
) -> Bool {
  follows_stages(Flow(), stages, end, trail, assumed)
    and (if has_test(stages) {
      identical(assumed.schema(), input)
    } else {
      assumed.schema().fields.is_empty()
    })
    and end.has_noted(request.needs(), trail.uses)
    and (every field: Text {
      if mentions(stages, field) { fields.has(field) }
    })
    and every need in request.needs() { fields.has(need.field) }
}

proof fn whole_run_is_followed(
  stages: [Stage],
  request: Request,
  end: Flow,
  trail: Trail,
  fields: Set<Text>,
  input: Schema,
  record: Record,
  choices: Choices,
  assumed: Assumption,
) {
  require is_traced(stages, request, end, trail, fields, input, assumed)
  require choices.drops.is_empty(), fits(record, input) or not has_test(stages)

  spec last = run(stages, request, record, choices)
  claim if last.fate == :going {
    every field in fields { end.slot(field).explains(record, last.record.get(field)) }
  }

  claim every sight in last.sights { is_foreseen(sight, trail.uses, record) }
  claim every arm in last.test_arms { trail.may_take(arm) }

  scene = Scene { input: record, choices, scope: SpecSet.of(fields.keys()) }
  state = State { record, sights: [] }
  prove scene.spans(stages) and Flow().has_reached(assumed, scene, state)
  prove end.keeps_up(trail, scene, state, run_stages(stages, choices, state))
}

pub proof fn output_is_sound(
  stages: [Stage],
  request: Request,
  end: Flow,
  trail: Trail,
  fields: Set<Text>,
  input: Schema,
  output: Schema,
  assumed: Assumption,
) {
  require is_traced(stages, request, end, trail, fields, input, assumed)
  require every field: Text { output.fields.has(field) == fields.has(field) }
  require every field in fields { end.slot(field).is_within(output.shape(field), input) }
  claim delivers(stages, request, input, output)

  prove every record: Record {
    every choices: Choices {
      if choices.drops.is_empty() and fits(record, input) {
        last = run(stages, request, record, choices)
        last.fate != :going or fits(last.record, output)
      }
    }
  } by {
    whole_run_is_followed(stages, request, end, trail, fields, input, record, choices, assumed)
  }
}

pub proof fn met_uses_are_enough(
  stages: [Stage],
  request: Request,
  end: Flow,
  trail: Trail,
  fields: Set<Text>,
  input: Schema,
  assumed: Assumption,
) {
  require is_traced(stages, request, end, trail, fields, input, assumed)
  claim if (every use in trail.uses { use.is_met(input) }) {
    meets_every_need(stages, request, input)
  }

  prove every record: Record {
    every choices: Choices {
      if choices.drops.is_empty() and fits(record, input) {
        every sight in run(stages, request, record, choices).sights {
          is_foreseen(sight, trail.uses, record)
        }
      }
    }
  } by {
    whole_run_is_followed(stages, request, end, trail, fields, input, record, choices, assumed)
  }
}

pub proof fn untaken_arms_are_avoided(
  stages: [Stage],
  request: Request,
  end: Flow,
  trail: Trail,
  fields: Set<Text>,
  input: Schema,
  arms: [ArmName],
  assumed: Assumption,
) {
  require is_traced(stages, request, end, trail, fields, input, assumed)
  require every arm in arms { not trail.may_take(arm) }
  claim avoids(stages, request, input, arms)

  prove every record: Record {
    every choices: Choices {
      if choices.drops.is_empty() and fits(record, input) {
        every arm in run(stages, request, record, choices).test_arms { trail.may_take(arm) }
      }
    }
  } by {
    whole_run_is_followed(stages, request, end, trail, fields, input, record, choices, assumed)
  }
}
