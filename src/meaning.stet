// What it means to run a pipeline on a record. The claims are stated in these terms. Nothing here
// is compiled, or calls the analysis.
import ./pipeline { Action, Branch, Need, Point, Request, Stage, Step }
import ./schema { Schema, Shape }
import ./types { Type }

// The content stands for whatever tells two values of one kind apart.
pub data Value { kind: Text, content: Int }
pub type Record = SpecMap<Text, Value>

// All that the declarations leave open about a run.
pub spec data Choices {
  arms: SpecMap<Text, Int>,             // The arm that's taken, by the branch's name.
  values: SpecMap<(Text, Int), Value>,  // What's computed, by the step's name and action's index.
  drops: List<(Point, Text)>,           // The fields that the user drops along the way.
}

pub spec fn Choices.value(self, step: Step, at: Int) -> Value {
  require 0 <= at < step.actions.size

  @values.get((step.name, at)) else Value { kind: "", content: 0 }
}

pub spec fn Choices.with_drop(self, point: Point, field: Text) -> Choices {
  Choices { ..self, drops: @drops + [(point, field)] }
}

pub spec fn Choices.keeps(self, field: Text) -> Bool {
  every drop in @drops { drop.1 != field }
}

// What a need found.
pub data Sight { need: Need, value: Value? }

// A run carries on past a need that isn't met, so that claims cover faulty pipelines too.
pub spec data State { record: Record, sights: List<Sight> }

// The record that comes out, and all that the steps, the branches and the request have read.
pub spec fn run(stages: [Stage], request: Request, input: Record, choices: Choices) -> State {
  start = reach(:start, choices, State { record: input, sights: [] })
  look(request.needs(), run_stages(stages, choices, start))
}

pub spec fn run_stages(stages: [Stage], choices: Choices, state: State) -> State {
  if stages.is_empty() { return state }
  run_stage(stages[stages.size - 1], choices, run_stages(stages[..stages.size - 1], choices, state))
}

pub spec fn run_stage(stage: Stage, choices: Choices, state: State) -> State {
  match stage {
    :step(step) => {
      reach(:after(step.name), choices, run_actions(step, step.actions.size, choices, state))
    }
    :branch(branch) => run_branch(branch, choices, state)
  }
}

pub spec fn run_branch(branch: Branch, choices: Choices, state: State) -> State {
  if branch.arms.is_empty() { return look(branch.needs, state) }  // No Pipeline has such a branch.
  arm = branch.arms[chosen_arm(branch, choices)]
  entered = reach(:entering(branch.name, arm.name), choices, look(branch.needs, state))
  run_stages(arm.stages, choices, entered)
}

// The state after a step's first few actions.
pub spec fn run_actions(step: Step, count: Int, choices: Choices, state: State) -> State {
  require 0 <= count <= step.actions.size

  if count == 0 { return state }
  chosen = choices.value(step, count - 1)
  act(step.actions[count - 1], chosen, run_actions(step, count - 1, choices, state))
}

pub spec fn act(action: Action, chosen: Value, state: State) -> State {
  before = state.record
  record = match action {
    :read(_) => before
    :add(field, type) => before.with_entry(field, of_type(chosen, type))
    :change(need, _) if not before.has(need.field) => before
    :change(need, type) => before.with_entry(need.field, of_type(chosen, type))
    :rename(need, to) => match before.get(need.field) {
      some(value) => before.without(need.field).with_entry(to, value)
      none => before.without(to)
    }
    :delete(field) => before.without(field)
  }

  match action {
    :read(need) | :change(need, _) | :rename(need, _) => {
      State { record, sights: state.sights + [Sight { need, value: before.get(need.field) }] }
    }
    :add(_, _) | :delete(_) => State { record, sights: state.sights }
  }
}

pub spec fn look(needs: [Need], state: State) -> State {
  found = needs.map(need => Sight { need, value: state.record.get(need.field) })
  State { record: state.record, sights: state.sights + found }
}

pub spec fn reach(point: Point, choices: Choices, state: State) -> State {
  claim result.sights == state.sights
  claim every field: Text {
    result.record.get(field)
      == if choices.drops.has((point, field)) { none } else { state.record.get(field) }
  }

  if choices.drops.is_empty() { return state }
  record = state.record.filter((field, _) => not choices.drops.has((point, field)))
  State { record, sights: state.sights }
}

// A choice that the declarations rule out stands for one that they allow, here and in `of_type`.
pub spec fn chosen_arm(branch: Branch, choices: Choices) -> Int {
  claim branch.arms.is_empty() or 0 <= result < branch.arms.size

  if choices.arms.get(branch.name) is some(at) and 0 <= at < branch.arms.size { at } else { 0 }
}

pub spec fn of_type(value: Value, type: Type) -> Value {
  claim type.allows(result.kind)

  if type.allows(value.kind) { value } else { Value { kind: type.kinds[0], content: 0 } }
}

pub spec fn has_shape(value: Value?, shape: Shape) -> Bool {
  match shape {
    :present(type) => value is some(found) and type.allows(found.kind)
    :optional(type) => if value is some(found) { type.allows(found.kind) } else { true }
    :absent => value is none
  }
}

pub spec fn fits(record: Record, schema: Schema) -> Bool {
  every field: Text { has_shape(record.get(field), schema.shape(field)) }
}

// Whether every input that fits one schema comes out fitting the other, on every route.
pub spec fn delivers(stages: [Stage], request: Request, input: Schema, output: Schema) -> Bool {
  every record: Record {
    every choices: Choices {
      if choices.drops.is_empty() and fits(record, input) {
        fits(run(stages, request, record, choices).record, output)
      }
    }
  }
}

pub spec fn wanted_shape(need: Need) -> Shape {
  if need.must_be_missing { return :absent }
  if need.is_required { :present(need.type) } else { :optional(need.type) }
}

// Whether every need finds what it wants, for every input that fits the schema, on every route.
pub spec fn meets_every_need(stages: [Stage], request: Request, input: Schema) -> Bool {
  every record: Record {
    every choices: Choices {
      if choices.drops.is_empty() and fits(record, input) {
        every sight in run(stages, request, record, choices).sights {
          has_shape(sight.value, wanted_shape(sight.need))
        }
      }
    }
  }
}

pub spec fn is_requested(field: Text, request: Request) -> Bool {
  match request {
    :only(needs) => any need in needs { need.field == field }
    :at_least(_) => true
  }
}

// Whether two runs read the same values all the way through, and give the same requested output.
pub spec fn serves_equally(request: Request, a: State, b: State) -> Bool {
  a.sights == b.sights and every field: Text {
    if is_requested(field, request) { a.record.get(field) == b.record.get(field) }
  }
}

// Whether a drop makes no difference to any run, whatever the input and whatever else is dropped.
// The two runs make the same choices, which is fair because their steps read the same values.
pub spec fn is_harmless_drop(stages: [Stage], request: Request, point: Point, field: Text) -> Bool {
  every input: Record {
    every choices: Choices {
      serves_equally(
        request,
        run(stages, request, input, choices),
        run(stages, request, input, choices.with_drop(point, field)),
      )
    }
  }
}

// Whether each branch, at any depth, has an arm to take.
pub spec fn has_arms(stages: [Stage]) -> Bool {
  every stage in stages {
    if stage is :branch(branch) { branch_has_arms(branch) }
  }
}

pub spec fn branch_has_arms(branch: Branch) -> Bool {
  branch.arms.size > 0 and every arm in branch.arms { has_arms(arm.stages) }
}

pub spec fn names(stages: [Stage], request: Request, field: Text) -> Bool {
  mentions(stages, field) or any need in request.needs() { need.field == field }
}

pub spec fn mentions(stages: [Stage], field: Text) -> Bool {
  any stage in stages { stage_mentions(stage, field) }
}

pub spec fn stage_mentions(stage: Stage, field: Text) -> Bool {
  match stage {
    :step(step) => any action in step.actions { action_mentions(action, field) }
    :branch(branch) => branch_mentions(branch, field)
  }
}

pub spec fn branch_mentions(branch: Branch, field: Text) -> Bool {
  (any need in branch.needs { need.field == field })
    or any arm in branch.arms { mentions(arm.stages, field) }
}

pub spec fn action_mentions(action: Action, field: Text) -> Bool {
  match action {
    :read(need) | :change(need, _) => field == need.field
    :add(name, _) | :delete(name) => field == name
    :rename(need, to) => field == need.field or field == to
  }
}

// A run leaves alone any field that the stages don't mention, and that the user doesn't drop.
pub proof fn stages_leave_alone(stages: [Stage], field: Text, choices: Choices, state: State) {
  require choices.keeps(field), not mentions(stages, field)
  claim run_stages(stages, choices, state).record.get(field) == state.record.get(field)

  if not stages.is_empty() {
    earlier = stages[..stages.size - 1]
    stages_leave_alone(earlier, field, choices, state)
    stage_leaves_alone(stages[stages.size - 1], field, choices, run_stages(earlier, choices, state))
  }
}

pub proof fn stage_leaves_alone(stage: Stage, field: Text, choices: Choices, state: State) {
  require choices.keeps(field), not stage_mentions(stage, field)
  claim run_stage(stage, choices, state).record.get(field) == state.record.get(field)

  match stage {
    :step(step) => {
      prove every count in 0..=step.actions.size {
        run_actions(step, count, choices, state).record.get(field) == state.record.get(field)
      }
    }
    :branch(branch) => if not branch.arms.is_empty() {
      arm = branch.arms[chosen_arm(branch, choices)]
      entered = reach(:entering(branch.name, arm.name), choices, look(branch.needs, state))
      stages_leave_alone(arm.stages, field, choices, entered)
    }
  }
}
