// When a field's value may still be read, and why it's harmless to drop one that can't be. These
// definitions take one field at a time, and `after` says if it's needed after the part in question.
import ./meaning {
  Choices, Record, State, enter, has_way_on, is_harmless_drop, is_requested, look, mentions, reach,
  run, run_actions, run_stage, run_stages, serves_equally, stage_mentions, taken_arm,
}
import ./pipeline { Action, Arm, Branch, Need, Point, Request, Stage, Step }

pub spec fn needed_by_stages(stages: [Stage], field: Text, after: Bool) -> Bool {
  if stages.is_empty() { return after }
  last = stages.size - 1
  needed_by_stages(stages[..last], field, needed_by_stage(stages[last], field, after))
}

pub spec fn needed_by_stage(stage: Stage, field: Text, after: Bool) -> Bool {
  match stage {
    :step(step) => needed_by_actions(step, step.actions.size, field, after)
    :branch(branch) => {
      (any need in branch.needs { need.field == field })
        or (not has_way_on(branch) and after)  // No Pipeline has such a branch.
        or any arm in branch.arms { needed_by_stages(arm.stages, field, after and not arm.stops) }
    }
  }
}

pub spec fn needed_by_actions(step: Step, count: Int, field: Text, after: Bool) -> Bool {
  require 0 <= count <= step.actions.size

  if count == 0 { return after }
  needed_by_actions(step, count - 1, field, needed_by_action(step.actions[count - 1], field, after))
}

pub spec fn needed_by_action(action: Action, field: Text, after: Bool) -> Bool {
  match action {
    :read(need) | :change(need, _) => field == need.field or after
    :add(name, _) | :delete(name) => field != name and after
    :rename(need, to) => field == need.field or (field != to and after)
  }
}

// Whether a step's first few actions are sure to leave the field missing.
pub spec fn removes(step: Step, count: Int, field: Text) -> Bool {
  require 0 <= count <= step.actions.size

  if count == 0 { return false }
  earlier = removes(step, count - 1, field)
  match step.actions[count - 1] {
    :read(_) | :change(_, _) => earlier
    :add(name, _) => field != name and earlier
    :delete(name) => field == name or earlier
    :rename(need, to) => field != to and (field == need.field or earlier)
  }
}

// The number of places inside the stages that a point names.
pub spec fn places(stages: [Stage], point: Point) -> Int {
  claim result >= 0
  claim point != :end or result == 0

  if stages.is_empty() { return 0 }
  places(stages[..stages.size - 1], point) + stage_places(stages[stages.size - 1], point)
}

pub spec fn stage_places(stage: Stage, point: Point) -> Int {
  claim result >= 0
  claim point != :end or result == 0

  match stage {
    :step(step) => Int(point == :after(step.name))
    :branch(branch) => branch.arms.sum(arm => arm_places(branch.name, arm, point))
  }
}

pub spec fn arm_places(branch: Text, arm: Arm, point: Point) -> Int {
  claim result >= 0
  claim point != :end or result == 0

  Int(point == :entering(branch, arm.name)) + places(arm.stages, point)
}

// The number of those places where the field isn't needed, or has just been removed.
pub spec fn spare_places(stages: [Stage], point: Point, field: Text, after: Bool) -> Int {
  claim 0 <= result <= places(stages, point)

  if stages.is_empty() { return 0 }
  last = stages.size - 1
  spare_places(stages[..last], point, field, needed_by_stage(stages[last], field, after))
    + stage_spare_places(stages[last], point, field, after)
}

pub spec fn stage_spare_places(stage: Stage, point: Point, field: Text, after: Bool) -> Int {
  claim 0 <= result <= stage_places(stage, point)

  match stage {
    :step(step) => {
      Int(point == :after(step.name) and (not after or removes(step, step.actions.size, field)))
    }
    :branch(branch) =>
      branch.arms.sum(arm => arm_spare_places(branch.name, arm, point, field, after))
  }
}

pub spec fn arm_spare_places(
  branch: Text,
  arm: Arm,
  point: Point,
  field: Text,
  after: Bool,
) -> Int {
  claim 0 <= result <= arm_places(branch, arm, point)

  at_end = after and not arm.stops
  Int(point == :entering(branch, arm.name) and not needed_by_stages(arm.stages, field, at_end))
    + spare_places(arm.stages, point, field, at_end)
}

// Two runs that make the same choices, except that the second also drops a field at a point.
spec data Twins { choices: Choices, point: Point, field: Text }

spec fn Twins.second(self) -> Choices { @choices.with_drop(@point, @field) }

// Whether they've read the same, and differ at most in that field, and then only if it's not
// needed or the records have left.
spec fn Twins.agree(self, a: State, b: State, is_needed: Bool) -> Bool {
  a.sights == b.sights and a.fate == b.fate and every field: Text {
    (field == @field and (not is_needed or a.fate != :going))
      or a.record.get(field) == b.record.get(field)
  }
}

proof fn actions_agree(twins: Twins, step: Step, count: Int, after: Bool, a: State, b: State) {
  require 0 <= count <= step.actions.size, a.fate == :going
  require twins.agree(a, b, needed_by_actions(step, count, twins.field, after))
  claim twins.agree(
    run_actions(step, count, twins.choices, a),
    run_actions(step, count, twins.second(), b),
    after,
  )

  if count > 0 {
    action = step.actions[count - 1]
    actions_agree(twins, step, count - 1, needed_by_action(action, twins.field, after), a, b)
  }
}

proof fn removed_is_missing(step: Step, count: Int, field: Text, choices: Choices, state: State) {
  require 0 <= count <= step.actions.size
  claim if removes(step, count, field) {
    run_actions(step, count, choices, state).record.get(field) is none
  }

  if count > 0 { removed_is_missing(step, count - 1, field, choices, state) }
}

proof fn stages_agree(twins: Twins, stages: [Stage], after: Bool, a: State, b: State) {
  require spare_places(stages, twins.point, twins.field, after) == places(stages, twins.point)
  require twins.agree(a, b, needed_by_stages(stages, twins.field, after))
  claim twins.agree(
    run_stages(stages, twins.choices, a),
    run_stages(stages, twins.second(), b),
    after,
  )

  if not stages.is_empty() {
    earlier = stages[..stages.size - 1]
    last = stages[stages.size - 1]
    stages_agree(twins, earlier, needed_by_stage(last, twins.field, after), a, b)
    next_a = run_stages(earlier, twins.choices, a)
    next_b = run_stages(earlier, twins.second(), b)
    if next_a.fate == :going { stage_agrees(twins, last, after, next_a, next_b) }
  }
}

proof fn stage_agrees(twins: Twins, stage: Stage, after: Bool, a: State, b: State) {
  require stage_spare_places(stage, twins.point, twins.field, after)
    == stage_places(stage, twins.point)
  require a.fate == :going, twins.agree(a, b, needed_by_stage(stage, twins.field, after))
  claim twins.agree(run_stage(stage, twins.choices, a), run_stage(stage, twins.second(), b), after)

  match stage {
    :step(step) => {
      actions_agree(twins, step, step.actions.size, after, a, b)
      removed_is_missing(step, step.actions.size, twins.field, twins.choices, a)
    }
    :branch(branch) => {
      seen_a = look(branch.needs, a)
      seen_b = look(branch.needs, b)
      prove every need in branch.needs { a.record.get(need.field) == b.record.get(need.field) }
      prove taken_arm(branch, twins.choices, a.record)
        == taken_arm(branch, twins.second(), b.record)
      if taken_arm(branch, twins.choices, a.record) is some(at) {
        arm = branch.arms[at]
        next_a = enter(branch, arm, twins.choices, seen_a)
        next_b = enter(branch, arm, twins.second(), seen_b)
        stages_agree(twins, arm.stages, after and not arm.stops, next_a, next_b)
      }
    }
  }
}

// Whether a caller may drop the field here. The point has to be one of the pipeline's own, since a
// drop that no run reaches is harmless whatever its field. An unmentioned field has to pass
// through, unless it's one of the input's listed fields and goes at the start.
pub spec fn may_drop(
  stages: [Stage],
  request: Request,
  input_fields: [Text],
  point: Point,
  field: Text,
) -> Bool {
  (point == :start or places(stages, point) > 0)
    and (mentions(stages, field) or (point == :start and input_fields.has(field)))
    and is_harmless_drop(stages, request, point, field)
}

// Whether some route reads or outputs the value that the field came in with.
pub spec fn needed_at_start(stages: [Stage], request: Request, field: Text) -> Bool {
  needed_by_stages(stages, field, is_requested(field, request))
}

// Whether the field isn't needed at any place that the point names.
pub spec fn is_spare(stages: [Stage], request: Request, point: Point, field: Text) -> Bool {
  after = is_requested(field, request)
  spare_places(stages, point, field, after) == places(stages, point)
    and (point != :start or not needed_by_stages(stages, field, after))
}

pub proof fn spare_is_harmless(stages: [Stage], request: Request, point: Point, field: Text) {
  require is_spare(stages, request, point, field)
  claim is_harmless_drop(stages, request, point, field)

  after = is_requested(field, request)
  prove every input: Record {
    every choices: Choices {
      serves_equally(
        request,
        run(stages, request, input, choices),
        run(stages, request, input, choices.with_drop(point, field)),
      )
    }
  } by {
    twins = Twins { choices, point, field }
    state = State { record: input, sights: [] }
    a = reach(:start, choices, state)
    b = reach(:start, twins.second(), state)
    stages_agree(twins, stages, after, a, b)
  }
}

// Stages that don't mention a field make no difference to whether it's needed.
pub proof fn stages_ignore(stages: [Stage], field: Text, after: Bool) {
  require not mentions(stages, field)
  claim needed_by_stages(stages, field, after) == after

  if not stages.is_empty() {
    stage_ignores(stages[stages.size - 1], field, after)
    stages_ignore(stages[..stages.size - 1], field, after)
  }
}

pub proof fn stage_ignores(stage: Stage, field: Text, after: Bool) {
  require not stage_mentions(stage, field)
  claim needed_by_stage(stage, field, after) == after

  match stage {
    :step(step) => {
      prove every count in 0..=step.actions.size {
        needed_by_actions(step, count, field, after) == after
      }
    }
    :branch(branch) => {
      prove every arm in branch.arms {
        needed_by_stages(arm.stages, field, after and not arm.stops) == (after and not arm.stops)
      } by {
        stages_ignore(arm.stages, field, after and not arm.stops)
      }
    }
  }
}
