// The backward pass, which works out where each field's value stops being needed.
import ./pipeline { Action, Branch, Point, Request, Stage, Step }

pub data Drop {
  point: Point,
  // The fields that stop being needed here, and may still be in the record.
  fields: List<Text>,
  // Those that the step just before has used and then removed, so there's no need to drop them.
  removed: List<Text> = [],
}

// Whether anything after one point may read each field's value, counting the requested output.
pub type Demands { fields: Map<Text, Bool>, others: Bool }

pub fn Demands.at_end(request: Request) -> Demands {
  var demands = Demands { fields: Map(), others: request is :at_least(_) }
  for need in request.needs() { demands.fields[need.field] = true }
  demands
}

pub fn Demands.is_needed(self, field: Str) -> Bool { @fields.get(field) else @others }

// Moves back to before the stages, and adds their drops to the list.
pub fn Demands.pass(edit self, stages: [Stage], edit drops: List<Drop>) {
  for stage in reverse stages {
    match stage {
      :step(step) => @pass_step(step, edit drops)
      :branch(branch) => @pass_branch(branch, edit drops)
    }
  }
}

fn Demands.pass_step(edit self, step: Step, edit drops: List<Drop>) {
  (left, removed) = fields_used_by(step)
  spare = left.filter(field => not @is_needed(field))
  drops.push(Drop { point: :after(step.name), fields: spare, removed })
  for action in reverse step.actions { @undo(action) }
}

// The fields that a step reads or sets: those that it leaves, and those that it ends up removing.
fn fields_used_by(step: Step) -> (List<Text>, List<Text>) {
  var is_left = Map<Text, Bool>()
  for action in step.actions {
    match action {
      :read(need) | :change(need, _) => _ = is_left.get_or_insert(need.field, true)
      :add(field, _) => is_left[field] = true
      :rename(need, to) => {
        is_left[need.field] = false
        is_left[to] = true
      }
      :delete(field) => if is_left.has(field) { is_left[field] = false }
    }
  }

  (is_left.filter((_, left) => left).keys(), is_left.filter((_, left) => not left).keys())
}

fn Demands.undo(edit self, action: Action) {
  match action {
    :read(need) | :change(need, _) => @fields[need.field] = true
    :add(field, _) | :delete(field) => @fields[field] = false
    :rename(need, to) => {
      @fields[to] = false
      @fields[need.field] = true
    }
  }
}

fn Demands.pass_branch(edit self, branch: Branch, edit drops: List<Drop>) {
  // The arms get only the fields that the branch mentions, so a wide record costs nothing here.
  var fields = Set<Text>()
  branch.collect_fields(edit fields)

  var starts = List<Demands>()
  for arm in branch.arms {
    var demands = @only(fields)
    demands.pass(arm.stages, edit drops)
    starts.push(demands)
  }

  for field in fields { @fields[field] = starts.any(start => start.is_needed(field)) }
  for need in branch.needs { @fields[need.field] = true }

  // What only the branch or the other arms need can go as soon as an arm is chosen.
  needed = fields.keys().filter(field => @is_needed(field))
  for at, arm in branch.arms {
    spare = needed.filter(field => not starts[at].is_needed(field))
    drops.push(Drop { point: :entering(branch.name, arm.name), fields: spare })
  }
}

fn Demands.only(self, fields: Set<Text>) -> Demands {
  var kept = Demands { fields: Map(), others: @others }
  for field in fields {
    if @fields.get(field) is some(demand) { kept.fields[field] = demand }
  }

  kept
}
