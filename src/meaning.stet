// What it means to run a pipeline on a record. The claims are stated in these terms. Nothing here
// is compiled, or calls the analysis.
import ./pipeline { Action, Arm, ArmName, Branch, Need, Point, Request, Stage, Step }
import ./schema { Schema, Shape }
import ./types { Type }

// The content stands for whatever tells two values of one kind apart.
pub data Value { kind: Text, content: Int }
pub type Record = SpecMap<Text, Value>

// All that the declarations leave open about a run.
pub spec data Choices {
  arms: SpecMap<Text, Int>,             // The arm that's taken, by an ordinary branch's name.
  values: SpecMap<(Text, Int), Value>,  // What's computed, by the step's name and action's index.
  drops: List<(Point, Text)>,           // The fields that the user drops along the way.
}

pub spec fn Choices.value(self, step: Step, at: Int) -> Value {
  require 0 <= at < step.actions.size

  @values.get((step.name, at)) else Value { kind: "", content: 0 }
}

pub spec fn Choices.with_drop(self, point: Point, field: Text) -> Choices {
  Choices { ..self, drops: @drops + [(point, field)] }
}

pub spec fn Choices.keeps(self, field: Text) -> Bool {
  every drop in @drops { drop.1 != field }
}

// What a need found.
pub data Sight { need: Need, value: Value? }

// A record is stranded if a test has no arm for it.
pub type Fate = going | stopped | stranded

// A run carries on past a need that isn't met, so that claims cover faulty pipelines too.
pub spec data State {
  record: Record,
  sights: List<Sight>,
  test_arms: List<ArmName> = [],
  fate: Fate = :going,
}

// The record as it comes out or leaves, and all that the steps, the branches and the request have
// read.
pub spec fn run(stages: [Stage], request: Request, input: Record, choices: Choices) -> State {
  start = reach(:start, choices, State { record: input, sights: [] })
  end = run_stages(stages, choices, start)
  if end.fate == :going { look(request.needs(), end) } else { end }
}

pub spec fn run_stages(stages: [Stage], choices: Choices, state: State) -> State {
  if stages.is_empty() { return state }
  reached = run_stages(stages[..stages.size - 1], choices, state)
  if reached.fate == :going {
    run_stage(stages[stages.size - 1], choices, reached)
  } else {
    reached
  }
}

pub spec fn run_stage(stage: Stage, choices: Choices, state: State) -> State {
  match stage {
    :step(step) => {
      reach(:after(step.name), choices, run_actions(step, step.actions.size, choices, state))
    }
    :branch(branch) => run_branch(branch, choices, state)
  }
}

pub spec fn run_branch(branch: Branch, choices: Choices, state: State) -> State {
  looked = look(branch.needs, state)
  at = taken_arm(branch, choices, state.record) else return State { ..looked, fate: :stranded }
  arm = branch.arms[at]
  leave(arm, run_stages(arm.stages, choices, enter(branch, arm, choices, looked)))
}

pub spec fn enter(branch: Branch, arm: Arm, choices: Choices, state: State) -> State {
  entered = reach(:entering(branch.name, arm.name), choices, state)
  if branch.tested_field() is none { return entered }
  State {
    ..entered,
    test_arms: entered.test_arms + [ArmName { branch: branch.name, arm: arm.name }],
  }
}

pub spec fn leave(arm: Arm, state: State) -> State {
  if arm.stops and state.fate == :going { State { ..state, fate: :stopped } } else { state }
}

// The state after a step's first few actions.
pub spec fn run_actions(step: Step, count: Int, choices: Choices, state: State) -> State {
  require 0 <= count <= step.actions.size
  claim result.fate == state.fate and result.test_arms == state.test_arms

  if count == 0 { return state }
  chosen = choices.value(step, count - 1)
  act(step.actions[count - 1], chosen, run_actions(step, count - 1, choices, state))
}

pub spec fn act(action: Action, chosen: Value, state: State) -> State {
  before = state.record
  record = match action {
    :read(_) => before
    :add(field, type) => before.with_entry(field, of_type(chosen, type))
    :change(need, _) if not before.has(need.field) => before
    :change(need, type) => before.with_entry(need.field, of_type(chosen, type))
    :rename(need, to) => match before.get(need.field) {
      some(value) => before.without(need.field).with_entry(to, value)
      none => before.without(to)
    }
    :delete(field) => before.without(field)
  }

  match action {
    :read(need) | :change(need, _) | :rename(need, _) => {
      State {
        ..state,
        record,
        sights: state.sights + [Sight { need, value: before.get(need.field) }],
      }
    }
    :add(_, _) | :delete(_) => State { ..state, record }
  }
}

pub spec fn look(needs: [Need], state: State) -> State {
  found = needs.map(need => Sight { need, value: state.record.get(need.field) })
  State { ..state, sights: state.sights + found }
}

pub spec fn reach(point: Point, choices: Choices, state: State) -> State {
  claim result.sights == state.sights
  claim result.fate == state.fate and result.test_arms == state.test_arms
  claim every field: Text {
    result.record.get(field)
      == if choices.drops.has((point, field)) { none } else { state.record.get(field) }
  }

  if choices.drops.is_empty() { return state }
  record = state.record.filter((field, _) => not choices.drops.has((point, field)))
  State { ..state, record }
}

pub spec fn takes(arm: Arm, value: Value?) -> Bool {
  arm.takes is some(shape) and has_shape(value, shape)
}

pub spec fn is_first_to_take(arms: [Arm], at: Int, value: Value?) -> Bool {
  0 <= at < arms.size and takes(arms[at], value) and every i in 0..at { not takes(arms[i], value) }
}

// The index of the arm that the record goes down, if any.
pub spec fn taken_arm(branch: Branch, choices: Choices, record: Record) -> Int? {
  claim if result is some(at) { 0 <= at < branch.arms.size }

  if branch.tested_field() is some(field) { return first_to_take(branch.arms, record.get(field)) }
  if branch.arms.is_empty() { none } else { chosen_arm(branch, choices) }
}

spec fn first_to_take(arms: [Arm], value: Value?) -> Int? {
  opaque

  claim if result is some(at) {
    is_first_to_take(arms, at, value)
  } else {
    every arm in arms { not takes(arm, value) }
  }

  arms.find_where(arm => takes(arm, value))
}

// A choice that the declarations rule out stands for one that they allow, here and in `of_type`.
spec fn chosen_arm(branch: Branch, choices: Choices) -> Int {
  claim branch.arms.is_empty() or 0 <= result < branch.arms.size

  if choices.arms.get(branch.name) is some(at) and 0 <= at < branch.arms.size { at } else { 0 }
}

pub spec fn of_type(value: Value, type: Type) -> Value {
  claim type.allows(result.kind)

  if type.allows(value.kind) { value } else { Value { kind: type.kinds[0], content: 0 } }
}

pub spec fn has_shape(value: Value?, shape: Shape) -> Bool {
  match shape {
    :present(type) => value is some(found) and type.allows(found.kind)
    :optional(type) => if value is some(found) { type.allows(found.kind) } else { true }
    :absent => value is none
  }
}

pub spec fn fits(record: Record, schema: Schema) -> Bool {
  every field: Text { has_shape(record.get(field), schema.shape(field)) }
}

// Whether every input that fits one schema, and comes out, fits the other, on every route.
pub spec fn delivers(stages: [Stage], request: Request, input: Schema, output: Schema) -> Bool {
  every record: Record {
    every choices: Choices {
      if choices.drops.is_empty() and fits(record, input) {
        end = run(stages, request, record, choices)
        end.fate != :going or fits(end.record, output)
      }
    }
  }
}

pub spec fn wanted_shape(need: Need) -> Shape {
  if need.must_be_missing { return :absent }
  if need.is_required { :present(need.type) } else { :optional(need.type) }
}

// Whether every need finds what it wants, for every input that fits the schema, on every route.
pub spec fn meets_every_need(stages: [Stage], request: Request, input: Schema) -> Bool {
  every record: Record {
    every choices: Choices {
      if choices.drops.is_empty() and fits(record, input) {
        every sight in run(stages, request, record, choices).sights {
          has_shape(sight.value, wanted_shape(sight.need))
        }
      }
    }
  }
}

// Whether every input that fits the schema finds an arm at every test, on every route.
pub spec fn strands_nothing(stages: [Stage], request: Request, input: Schema) -> Bool {
  every record: Record {
    every choices: Choices {
      if choices.drops.is_empty() and fits(record, input) {
        run(stages, request, record, choices).fate != :stranded
      }
    }
  }
}

// Whether no input that fits the schema goes down any of these arms of tests, on any route.
pub spec fn avoids(stages: [Stage], request: Request, input: Schema, arms: [ArmName]) -> Bool {
  every record: Record {
    every choices: Choices {
      if choices.drops.is_empty() and fits(record, input) {
        every arm in run(stages, request, record, choices).test_arms { not arms.has(arm) }
      }
    }
  }
}

// Whether no input that fits the schema comes out, on any route.
pub spec fn lets_nothing_out(stages: [Stage], request: Request, input: Schema) -> Bool {
  every record: Record {
    every choices: Choices {
      if choices.drops.is_empty() and fits(record, input) {
        run(stages, request, record, choices).fate != :going
      }
    }
  }
}

pub spec fn is_requested(field: Text, request: Request) -> Bool {
  match request {
    :only(needs) => any need in needs { need.field == field }
    :at_least(_) => true
  }
}

// Whether two runs read the same values all the way through, meet the same fate, and give the same
// requested output if they come out.
pub spec fn serves_equally(request: Request, a: State, b: State) -> Bool {
  a.sights == b.sights and a.fate == b.fate and every field: Text {
    if a.fate == :going and is_requested(field, request) {
      a.record.get(field) == b.record.get(field)
    }
  }
}

// Whether a drop makes no difference to any run, whatever the input and whatever else is dropped.
// The two runs make the same choices, which is fair because their steps read the same values.
pub spec fn is_harmless_drop(stages: [Stage], request: Request, point: Point, field: Text) -> Bool {
  every input: Record {
    every choices: Choices {
      serves_equally(
        request,
        run(stages, request, input, choices),
        run(stages, request, input, choices.with_drop(point, field)),
      )
    }
  }
}

// Whether each branch, at any depth, has an arm that carries on, and each test has an arm for
// whatever meets its need.
pub spec fn has_arms(stages: [Stage]) -> Bool {
  every stage in stages {
    if stage is :branch(branch) { branch_has_arms(branch) }
  }
}

pub spec fn branch_has_arms(branch: Branch) -> Bool {
  has_way_on(branch)
    and (not branch.is_test or (branch.needs is [need] and is_taken_between(need, branch.arms)))
    and every arm in branch.arms { has_arms(arm.stages) }
}

pub spec fn has_test(stages: [Stage]) -> Bool {
  any stage in stages {
    stage is :branch(branch) and (branch.is_test or any arm in branch.arms { has_test(arm.stages) })
  }
}

pub spec fn has_way_on(branch: Branch) -> Bool {
  any arm in branch.arms { not arm.stops }
}

// Whether the need accepts just what the arms take between them.
pub spec fn is_taken_between(need: Need, arms: [Arm]) -> Bool {
  opaque
  every value: Value? {
    has_shape(value, wanted_shape(need)) == any arm in arms { takes(arm, value) }
  }
}

pub spec fn names(stages: [Stage], request: Request, field: Text) -> Bool {
  mentions(stages, field) or any need in request.needs() { need.field == field }
}

pub spec fn mentions(stages: [Stage], field: Text) -> Bool {
  any stage in stages { stage_mentions(stage, field) }
}

pub spec fn stage_mentions(stage: Stage, field: Text) -> Bool {
  match stage {
    :step(step) => any action in step.actions { action_mentions(action, field) }
    :branch(branch) => branch_mentions(branch, field)
  }
}

pub spec fn branch_mentions(branch: Branch, field: Text) -> Bool {
  (any need in branch.needs { need.field == field })
    or any arm in branch.arms { mentions(arm.stages, field) }
}

pub spec fn action_mentions(action: Action, field: Text) -> Bool {
  match action {
    :read(need) | :change(need, _) => field == need.field
    :add(name, _) | :delete(name) => field == name
    :rename(need, to) => field == need.field or field == to
  }
}

// A run leaves alone any field that the stages don't mention, and that the user doesn't drop.
pub proof fn stages_leave_alone(stages: [Stage], field: Text, choices: Choices, state: State) {
  require choices.keeps(field), not mentions(stages, field)
  claim run_stages(stages, choices, state).record.get(field) == state.record.get(field)

  if not stages.is_empty() {
    earlier = stages[..stages.size - 1]
    stages_leave_alone(earlier, field, choices, state)
    stage_leaves_alone(stages[stages.size - 1], field, choices, run_stages(earlier, choices, state))
  }
}

pub proof fn stage_leaves_alone(stage: Stage, field: Text, choices: Choices, state: State) {
  require choices.keeps(field), not stage_mentions(stage, field)
  claim run_stage(stage, choices, state).record.get(field) == state.record.get(field)

  match stage {
    :step(step) => {
      prove every count in 0..=step.actions.size {
        run_actions(step, count, choices, state).record.get(field) == state.record.get(field)
      }
    }
    :branch(branch) => if taken_arm(branch, choices, state.record) is some(at) {
      arm = branch.arms[at]
      entered = enter(branch, arm, choices, look(branch.needs, state))
      stages_leave_alone(arm.stages, field, choices, entered)
    }
  }
}

spec fn is_stranded_only_if_unmet(state: State) -> Bool {
  state.fate != :stranded
    or any sight in state.sights { not has_shape(sight.value, wanted_shape(sight.need)) }
}

// A record only finds no arm if it doesn't meet the test's need.
pub proof fn met_needs_strand_nothing(stages: [Stage], request: Request, input: Schema) {
  require has_arms(stages)
  claim if meets_every_need(stages, request, input) { strands_nothing(stages, request, input) }

  prove every record: Record {
    every choices: Choices {
      is_stranded_only_if_unmet(run(stages, request, record, choices))
    }
  } by {
    stages_find_arms(stages, choices, reach(:start, choices, State { record, sights: [] }))
  }
}

proof fn stages_find_arms(stages: [Stage], choices: Choices, state: State) {
  require has_arms(stages), state.fate == :going
  claim is_stranded_only_if_unmet(run_stages(stages, choices, state))

  if not stages.is_empty() {
    earlier = stages[..stages.size - 1]
    stages_find_arms(earlier, choices, state)
  }
}
