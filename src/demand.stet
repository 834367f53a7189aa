// The backward pass, which works out where each field's value stops being needed, and which values
// make no difference.
import ./pipeline { Action, Branch, Need, Point, Request, Stage, Step }
import ./waste { Reason, Waste }

pub data Drop {
  point: Point,
  // The fields that stop being needed here, and may still be in the record.
  fields: List<Text>,
  // Those that the step just before has used and then removed, so there's no need to drop them.
  removed: List<Text> = [],
}

pub data Findings { drops: List<Drop> = [], waste: List<Waste> = [] }

// How much a value matters, from least to most, and what that makes of the work of setting it. A
// value that only wasted work reads is still needed, since that work is still in the pipeline.
table Demand | waste: Reason? {
  unneeded   | :unused
  for_waste  | :feeds_only_waste
  useful     | none
}

fn Demand.or_more(self, other: Demand) -> Demand {
  if Int(other) > Int(self) { other } else { self }
}

// The demand on each field's value, from all that comes after one point.
pub type Demands { fields: Map<Text, Demand>, others: Demand }

pub fn Demands.at_end(request: Request) -> Demands {
  others: Demand = if request is :at_least(_) { :useful } else { :unneeded }
  var demands = Demands { fields: Map(), others }
  for need in request.needs() { demands.fields[need.field] = :useful }
  demands
}

fn Demands.on(self, field: Str) -> Demand { @fields.get(field) else @others }

pub fn Demands.is_needed(self, field: Str) -> Bool { @on(field) != :unneeded }

// Moves back to before the stages, and adds their drops and waste to the findings.
pub fn Demands.pass(edit self, stages: [Stage], edit found: Findings) {
  for stage in reverse stages {
    match stage {
      :step(step) => @pass_step(step, edit found)
      :branch(branch) => @pass_branch(branch, edit found)
    }
  }
}

fn Demands.pass_step(edit self, step: Step, edit found: Findings) {
  (left, removed) = fields_used_by(step)
  spare = left.filter(field => not @is_needed(field))
  found.drops.push(Drop { point: :after(step.name), fields: spare, removed })

  for_reading: Demand = if @has_use_for(step) { :useful } else { :for_waste }
  for action in reverse step.actions {
    if action.target() is some(field) and @on(field).waste is some(reason) {
      found.waste.push(Waste { stage: step.name, field, reason })
    }

    @undo(action, for_reading)
    if step.has_effects and action.need() is some(need) { @fields[need.field] = :useful }
  }
}

// Whether what a step reads is put to use, given the demands just after it. A step that computes
// no value must read for its own sake, as a check does.
fn Demands.has_use_for(self, step: Step) -> Bool {
  not step.actions.any(action => action is :add(_, _) | :change(_, _))
    or step.actions.any(action => action.target() is some(field) and @on(field) == :useful)
}

// The fields that a step reads or sets: those that it leaves, and those that it ends up removing.
fn fields_used_by(step: Step) -> (List<Text>, List<Text>) {
  var used = Set<Text>(), gone = Set<Text>()
  for action in step.actions {
    if action is not :delete(_) { used.extend(action.fields()) }
    if action is :delete(field) | :rename(Need { field, .. }, _) { gone.add(field) }
    if action is :add(field, _) | :rename(_, field) { gone.swap_remove(field) }
  }

  (used.difference(gone).into_list(), used.intersection(gone).into_list())
}

// Moves back to before an action. `for_reading` is the demand on what its step reads there.
fn Demands.undo(edit self, action: Action, for_reading: Demand) {
  match action {
    :read(need) => @fields[need.field] = @on(need.field).or_more(for_reading)
    :change(need, _) => @fields[need.field] = for_reading
    :add(field, _) | :delete(field) => @fields[field] = :unneeded
    :rename(need, to) => {
      // A rename only moves its value, so the step's other values don't depend on it.
      moved = @on(to).or_more(:for_waste)
      @fields[to] = :unneeded
      @fields[need.field] = moved
    }
  }
}

fn Demands.pass_branch(edit self, branch: Branch, edit found: Findings) {
  // The arms get only the fields that the branch mentions, so a wide record costs nothing here.
  var fields = Set<Text>()
  branch.collect_fields(edit fields)

  var starts = List<Demands>()
  for arm in branch.arms {
    var demands = @only(fields)
    demands.pass(arm.stages, edit found)
    starts.push(demands)
  }

  for field in fields { @fields[field] = greatest_demand(starts, field) }
  for need in branch.needs { @fields[need.field] = :useful }

  // What only the branch or the other arms need can go as soon as an arm is chosen.
  needed = fields.keys().filter(field => @is_needed(field))
  for at, arm in branch.arms {
    spare = needed.filter(field => not starts[at].is_needed(field))
    found.drops.push(Drop { point: :entering(branch.name, arm.name), fields: spare })
  }
}

fn greatest_demand(starts: [Demands], field: Str) -> Demand {
  var greatest = Demand.unneeded
  for start in starts { greatest = greatest.or_more(start.on(field)) }
  greatest
}

fn Demands.only(self, fields: Set<Text>) -> Demands {
  var kept = Demands { fields: Map(), others: @others }
  for field in fields {
    if @fields.get(field) is some(demand) { kept.fields[field] = demand }
  }

  kept
}
