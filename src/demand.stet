// The backward pass, which works out where each field's value stops being needed, and which values
// make no difference.

part demand_proofs, waste_proofs

import ./citations { sets, stage_sets, step_sets }
import ./liveness {
  arm_places, may_drop, needed_at_start, needed_by_action, needed_by_actions, needed_by_stage,
  needed_by_stages, places, removes, spare_is_harmless, spare_places, stage_ignores, stage_places,
  stage_spare_places,
}
import ./meaning {
  Record, action_mentions, branch_has_arms, branch_mentions, has_arms, has_way_on, is_requested,
  mentions, stage_mentions, taken_arm,
}
import ./pipeline { Action, Arm, Branch, Need, Pipeline, Point, Request, Stage, Step, position_of }
import ./trimming {
  Behavior, Cut, Progress, can_be_cut, decide, go_unnoticed, is_called_wasted, is_check, perform,
  perform_action, perform_actions, perform_stage, stage_skips,
}
import ./waste { Reason, Waste }

// A point, and the fields whose values aren't needed past it.
pub data LastPoint {
  point: Point,
  // Those that may still be in the record.
  to_drop: List<Text>,
  // Those that the step just before has used and then removed itself.
  removed: List<Text> = [],
}

pub data Findings { last_points: List<LastPoint> = [], waste: List<Waste> = [] }

// Goes back through a whole pipeline. Of the fields that are unneeded from the start, only those
// in `expected_inputs` are listed, since most are just fields that haven't been added yet.
pub fn find(declared: Pipeline, request: Request, expected_inputs: [Text]) -> Findings {
  claim every last in result.last_points {
    last.is_harmless(declared.stages, request, expected_inputs)
  }

  claim start_is_exact(result.last_points, declared.stages, request, expected_inputs)
  claim can_be_cut(result.waste, declared.stages, request)
  claim every item in result.waste { sets(declared.stages, item) }

  var start = Demands.at_end(request), found = Findings {}
  spec end = start
  start.pass(declared.stages, edit found)
  proof guarded_waste_can_be_cut(declared, request, start, end, found.waste)
  prove every last in found.last_points { last.leaves_start_alone() }

  unread = expected_inputs.filter(field => not start.is_needed(field))
  first = LastPoint { point: :start, to_drop: unread }
  prove first.trims_input(declared.stages, request, expected_inputs)
  found.last_points.push(first)
  prove every last in found.last_points {
    last.is_harmless(declared.stages, request, expected_inputs)
  } by {
    safe_drop_is_harmless(declared, request, expected_inputs, end, last)
  }

  found.last_points.sort_by_int(last => position_of(last.point, declared))
  found
}

// How much a value matters, from least to most, and what that makes of the work of setting it. A
// value that only wasted work reads is still needed, since that work is still in the pipeline.
table Demand | waste: Reason? {
  unneeded   | :unused
  for_waste  | :feeds_only_waste
  useful     | none
}

fn Demand.or_more(self, other: Demand) -> Demand {
  if Int(other) > Int(self) { other } else { self }
}

// The demand on each field's value, from all that comes after one point.
pub type Demands { fields: Map<Text, Demand>, others: Demand }

pub fn Demands.at_end(request: Request) -> Demands {
  claim every field: Text { result.is_needed(field) == is_requested(field, request) }
  claim every field: Text { result.is_useful(field) == is_requested(field, request) }

  others: Demand = if request is :at_least(_) { :useful } else { :unneeded }
  var demands = Demands { fields: Map(), others }
  for need in request.needs() { demands.fields[need.field] = :useful }
  demands
}

fn Demands.on(self, field: Str) -> Demand { @fields.get(field) else @others }

pub fn Demands.is_needed(self, field: Str) -> Bool { @on(field) != :unneeded }

fn Demands.is_useful(self, field: Str) -> Bool { @on(field) == :useful }

// Moves back to before the stages, and adds their last points and waste to the findings.
fn Demands.pass(edit self, stages: [Stage], edit found: Findings) {
  proved require has_arms(stages)
  claim @precedes(stages, old self)
  claim adds_safe_drops(old found.last_points, found.last_points, stages, old self)
  claim @guard(stages, old self, old found.waste, found.waste)
  claim every item in found.waste { (old found.waste).has(item) or sets(stages, item) }

  for at, stage in reverse stages {
    // The demands sum up the stages that come later.
    invariant @is_partway(stages, at, old self)

    // Runs that agree on the useful fields here still agree at the end, whatever waste is cut.
    invariant @guard(stages[at..], old self, old found.waste, found.waste)

    spec middle = self
    spec earlier = found
    match stage {
      :step(step) => @pass_step(step, edit found)
      :branch(branch) => @pass_branch(branch, edit found)
    }

    proof one_stage_back(self, middle, old self, stages, at, earlier.last_points, found.last_points)
    proof guard_one_more(
      self,
      middle,
      old self,
      stages[at..],
      old found.waste,
      earlier.waste,
      found.waste,
    )
  }
}

fn Demands.pass_step(edit self, step: Step, edit found: Findings) {
  claim @precedes_stage(:step(step), old self)
  claim stage_adds_safe_drops(old found.last_points, found.last_points, :step(step), old self)
  claim @guard_stage(:step(step), old self, old found.waste, found.waste)
  claim every item in found.waste { (old found.waste).has(item) or stage_sets(:step(step), item) }

  (left, removed) = fields_used_by(step)
  spare = left.filter(field => not @is_needed(field))
  found.last_points.push(LastPoint { point: :after(step.name), to_drop: spare, removed })

  for_reading: Demand = if @has_use_for(step) { :useful } else { :for_waste }
  spec is_used = for_reading == :useful or step.has_effects
  for at in reverse 0..step.actions.size {
    invariant every field: Text {
      needed_by_actions(step, at, field, @is_needed(field))
        == needed_by_actions(step, step.actions.size, field, (old self).is_needed(field))
    }

    // Runs that agree on the useful fields here still agree after the step.
    invariant @guard_actions(step, at, is_used, old self, old found.waste, found.waste)

    spec middle = self
    spec earlier = found.waste
    @pass_action(step, at, for_reading, edit found.waste)
    proof guard_action(
      self,
      middle,
      old self,
      step,
      at,
      is_used,
      old found.waste,
      earlier,
      found.waste,
    )
  }

  proof guard_step(self, old self, step, is_used, old found.waste, found.waste)
}

fn Demands.pass_action(
  edit self,
  step: Step,
  at: Size,
  for_reading: Demand,
  edit wasted: List<Waste>,
) {
  require at < step.actions.size, for_reading != :unneeded
  claim every field: Text {
    @is_needed(field) == needed_by_action(step.actions[at], field, (old self).is_needed(field))
  }

  claim @precedes_action(
    step,
    step.actions[at],
    for_reading == :useful or step.has_effects,
    old self,
  )
  claim adds_waste(step, at, old self, old wasted, wasted)
  claim every item in wasted { (old wasted).has(item) or step_sets(step, item) }

  action = step.actions[at]
  if action.target() is some(field) and @on(field).waste is some(reason) {
    wasted.push(Waste { stage: step.name, action: at, field, reason, clears: action.clears() })
  }

  @undo(action, for_reading)
  if step.has_effects and action.need() is some(need) { @fields[need.field] = :useful }
}

// Whether what a step reads is put to use, given the demands just after it. A step that computes
// no value must read for its own sake, as a check does.
fn Demands.has_use_for(self, step: Step) -> Bool {
  claim result or step.has_effects or @is_idle(step, step.actions.size)

  not step.actions.any(action => action is :add(_, _) | :change(_, _))
    or values_left_by(step).any(field => @is_useful(field))
}

// The fields that end up holding a value which the step computed, and didn't just move.
fn values_left_by(step: Step) -> Set<Text> {
  claim every field: Text { result.has(field) == leaves(step, step.actions.size, field) }

  var fields = Set<Text>()
  for at, action in step.actions {
    invariant every field: Text { fields.has(field) == leaves(step, at, field) }

    match action {
      :read(_) => {}
      :add(field, _) | :change(Need { field, .. }, _) => fields.add(field)
      :rename(need, to) => {
        if fields.swap_remove(need.field) { fields.add(to) } else { fields.swap_remove(to) }
      }
      :delete(field) => fields.swap_remove(field)
    }
  }

  fields
}

// The fields that a step reads or sets: those that it leaves, and those that it ends up removing.
fn fields_used_by(step: Step) -> (List<Text>, List<Text>) {
  claim every field in result.0 + result.1 { stage_mentions(:step(step), field) }
  claim every field in result.1 { removes(step, step.actions.size, field) }

  var used = Set<Text>(), gone = Set<Text>()
  for at, action in step.actions {
    invariant every field: Text { gone.has(field) == removes(step, at, field) }

    if action is not :delete(_) { used.extend(action.fields()) }
    if action is :delete(field) | :rename(Need { field, .. }, _) { gone.add(field) }
    if action is :add(field, _) | :rename(_, field) { gone.swap_remove(field) }
  }

  (used.difference(gone).into_list(), used.intersection(gone).into_list())
}

// Moves back to before an action. `for_reading` is the demand on what its step reads there.
fn Demands.undo(edit self, action: Action, for_reading: Demand) {
  match action {
    :read(need) => @fields[need.field] = @on(need.field).or_more(for_reading)
    :change(need, _) => @fields[need.field] = for_reading
    :add(field, _) | :delete(field) => @fields[field] = :unneeded
    :rename(need, to) => {
      // A rename only moves its value, so the step's other values don't depend on it.
      moved = @on(to).or_more(:for_waste)
      @fields[to] = :unneeded
      @fields[need.field] = moved
    }
  }
}

fn Demands.pass_branch(edit self, branch: Branch, edit found: Findings) {
  proved require branch_has_arms(branch)
  claim @precedes_stage(:branch(branch), old self)
  claim stage_adds_safe_drops(old found.last_points, found.last_points, :branch(branch), old self)
  claim @guard_stage(:branch(branch), old self, old found.waste, found.waste)
  claim every item in found.waste {
    (old found.waste).has(item) or stage_sets(:branch(branch), item)
  }

  // The arms get only the fields that the branch mentions, so a wide record costs nothing here.
  var fields = Set<Text>()
  branch.collect_fields(edit fields)
  end = @only(fields)

  var starts = List<Demands>()
  for at, arm in branch.arms {
    invariant starts.size == at

    // Each start is what a record needs if it takes that arm.
    invariant every i in 0..at { starts[i].precedes_arm(branch.arms[i], end) }
    invariant guard_arms(starts, branch, end, old found.waste, found.waste)

    spec earlier = found
    var start = end.after_arm(arm)
    spec arm_end = start
    start.pass(arm.stages, edit found)
    proof guard_arm(
      starts,
      start,
      branch,
      arm_end,
      end,
      old found.waste,
      earlier.waste,
      found.waste,
    )
    starts.push(start)
    proof arm_drops_are_safe(branch, at, arm_end, end, self, earlier.last_points, found.last_points)
  }

  @join(starts, fields, branch.needs)
  proof arms_are_joined(self, starts, end, old self, branch, fields)
  proof guard_branch(self, starts, end, old self, branch, fields, old found.waste, found.waste)

  // What only the branch or the other arms need can go as soon as an arm is chosen.
  needed = fields.keys().filter(field => @is_needed(field))
  for at, arm in branch.arms {
    spare = needed.filter(field => not starts[at].is_needed(field))
    last = LastPoint { point: :entering(branch.name, arm.name), to_drop: spare }
    proof entry_drop_is_safe(branch, at, starts[at], end, old self, last)
    found.last_points.push(last)
  }
}

// The demands at the end of an arm, if these are the ones past its branch.
fn Demands.after_arm(self, arm: Arm) -> Demands {
  claim result.ends(arm, self)

  if arm.stops { Demands { fields: Map(), others: :unneeded } } else { self }
}

fn Demands.join(edit self, starts: [Demands], fields: Set<Text>, needs: [Need]) {
  claim is_joined(self, starts, fields, needs, old self)
  claim keeps_useful(self, starts, fields, needs, old self)

  for field in fields { @fields[field] = greatest_demand(starts, field) }
  for need in needs { @fields[need.field] = :useful }
}

fn greatest_demand(starts: [Demands], field: Str) -> Demand {
  claim (result != :unneeded) == any start in starts { start.is_needed(field) }
  claim (result == :useful) == any start in starts { start.is_useful(field) }

  var greatest = Demand.unneeded
  for start in starts { greatest = greatest.or_more(start.on(field)) }
  greatest
}

fn Demands.only(self, fields: Set<Text>) -> Demands {
  claim every field in fields { result.on(field) == @on(field) }

  var kept = Demands { fields: Map(), others: @others }
  for field in fields {
    if @fields.get(field) is some(demand) { kept.fields[field] = demand }
  }

  kept
}
