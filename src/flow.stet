// The forward pass, which works out what each need may find in its field.

part flow_proofs, gap_proofs

import ./assumption { Assumption }
import ./blame { Write }
import ./citations { Citation, action_declares, declares, stage_declares }
import ./intake { Intake, intakes_of }
import ./meaning {
  Choices, Record, Sight, State, Value, act, action_mentions, avoids, branch_has_arms,
  branch_mentions, delivers, enter, fits, has_arms, has_test, has_way_on, look, meets_every_need,
  mentions, run, run_actions, run_stage, run_stages, stage_leaves_alone, stage_mentions, taken_arm,
  wanted_shape,
}
import ./pipeline { Action, ArmName, Branch, Need, Request, Site, Stage, Step }
import ./presence { Gaps, earns_guarantees, is_indispensable, stage_keeps_gap }
import ./schema { Schema }
import ./slot { Slot }

// A need, and what it finds. If it's a step's, it has its action's index and what that clears.
pub data Use { site: Site, action: Size? = none, clears: List<Text> = [], need: Need, slot: Slot }

pub spec fn Use.is_met(self, input: Schema) -> Bool { @slot.is_within(wanted_shape(@need), input) }

// A field that a step deletes, and what it held.
pub data Deletion { step: Text, action: Size, field: Text, slot: Slot }

// What a pass finds on its way.
pub data Trail {
  uses: List<Use> = [],
  deletions: List<Deletion> = [],
  // The arms of every test, and whether anything may enter each.
  test_arms: Map<ArmName, Bool> = Map(),
}

pub spec fn Trail.may_take(self, arm: ArmName) -> Bool { @test_arms.get(arm) == true }

pub spec fn Trail.extends(self, earlier: Trail) -> Bool {
  earlier.uses.is_prefix_of(@uses) and every arm: ArmName {
    if earlier.may_take(arm) { @may_take(arm) }
  }
}

fn Trail.note_arm(edit self, arm: ArmName, may_be_taken: Bool) {
  claim @extends(old self) and (@may_take(arm) or not may_be_taken)

  @test_arms[arm] = may_be_taken or @test_arms.get(arm) == true
}

pub fn Trail.never_taken(self) -> List<ArmName> {
  claim every arm in result { not @may_take(arm) }

  @test_arms.keys().filter(arm => @test_arms.get(arm) == false)
}

pub spec fn Trail.cites(self, citation: Citation) -> Bool {
  (any use in @uses { use.slot.cites(citation) })
    or any deletion in @deletions { deletion.slot.cites(citation) }
}

// What every field holds at one point. A field with no entry is still as it was in the input.
pub type Flow { slots: Map<Text, Slot> }

pub spec fn Flow.cites(self, citation: Citation) -> Bool {
  any _, held in @slots { held.cites(citation) }
}

// Whether a flow or its trail has come to cite something that neither did before.
pub spec fn is_new(
  citation: Citation,
  before: Flow,
  earlier: Trail,
  after: Flow,
  trail: Trail,
) -> Bool {
  (after.cites(citation) or trail.cites(citation))
    and not (before.cites(citation) or earlier.cites(citation))
}

pub fn Flow.new() -> Flow { Flow { slots: Map() } }

pub fn Flow.slot(self, field: Str) -> Slot { @slots.get(field) else Slot.of(:input(field)) }

fn Flow.use(self, site: Site, need: Need) -> Use { Use { site, need, slot: @slot(need.field) } }

// Adds to the trail what each of these needs finds here.
pub fn Flow.note_needs(self, site: Site, needs: [Need], edit trail: Trail) {
  claim trail.extends(old trail)
  claim @has_noted(needs, trail.uses)
  claim @adds_reliance(needs, old trail.uses, trail.uses)
  claim identical(trail.deletions, old trail.deletions)
  claim every citation: Citation {
    if is_new(citation, self, old trail, self, trail) {
      any need in needs { citation == :input(need.field) }
    }
  }

  for need in needs { trail.uses.push(@use(site, need)) }
}

// The shapes that these fields have here, for an input that fits the given schema.
pub fn Flow.to_schema(self, fields: Set<Text>, input: Schema) -> Schema {
  claim every field: Text { result.fields.has(field) == fields.has(field) }
  claim every field in fields { @slot(field).is_within(result.shape(field), input) }
  claim every field in fields { result.guarantees(field) == @slot(field).is_sure(input) }

  var output = Schema {}
  for field in fields { output.fields[field] = @slot(field).shape(input) }
  output
}

// Moves past the stages, and adds what they find to the trail.
pub fn Flow.pass(edit self, stages: [Stage], assumed: Assumption, edit trail: Trail) {
  proved require has_arms(stages)
  claim trail.extends(old trail)
  claim follows_stages(old self, stages, self, trail, assumed)
  claim tracks_stages(old self, stages, self, old trail.uses, trail.uses, assumed)
  claim every citation: Citation {
    if is_new(citation, old self, old trail, self, trail) { declares(stages, citation) }
  }

  for at, stage in stages {
    // The flow describes every run of the stages so far.
    invariant follows_stages(old self, stages[..at], self, trail, assumed)

    // It has just the gaps that those stages leave.
    invariant tracks_stages(old self, stages[..at], self, old trail.uses, trail.uses, assumed)

    spec middle = self
    spec earlier = trail
    match stage {
      :step(step) => @pass_step(step, edit trail)
      :branch(branch) => @pass_branch(branch, assumed, edit trail)
    }

    proof one_more_stage(old self, middle, self, stages[..at + 1], earlier, trail, assumed)
    proof track_stage(
      old self,
      middle,
      self,
      stages[..at + 1],
      old trail.uses,
      earlier.uses,
      trail.uses,
      assumed,
    )
  }
}

fn Flow.pass_step(edit self, step: Step, edit trail: Trail) {
  claim trail.extends(old trail)
  claim every assumed: Assumption { follows_stage(old self, :step(step), self, trail, assumed) }
  claim every assumed: Assumption {
    tracks_stage(old self, :step(step), self, old trail.uses, trail.uses, assumed)
  }

  claim every citation: Citation {
    if is_new(citation, old self, old trail, self, trail) { stage_declares(:step(step), citation) }
  }

  for at, action in step.actions {
    // The flow describes every run of the actions so far.
    invariant every assumed: Assumption {
      follows_actions(old self, step, at, self, trail, assumed)
    }

    invariant tracks_actions(old self, step, at, self, old trail.uses, trail.uses)

    spec middle = self
    spec earlier = trail
    if action.need() is some(need) {
      trail.uses.push(Use { ..@use(:stage(step.name), need), action: at, clears: action.clears() })
    }

    if action is :delete(field) {
      trail.deletions.push(Deletion { step: step.name, action: at, field, slot: @slot(field) })
    }

    @apply(action, step.name)
    proof one_more_action(old self, middle, self, step, at, earlier, trail)
    proof track_action(old self, middle, self, step, at, old trail.uses, earlier.uses, trail.uses)
  }
}

fn Flow.apply(edit self, action: Action, step: Str) {
  claim follows_action(old self, action, self)
  claim tracks_action(old self, action, self)
  claim every citation: Citation {
    if @cites(citation) {
      (old self).cites(citation) or action_declares(step, action, citation)
    }
  }

  match action {
    :read(_) => {}
    :add(field, type) => @slots[field] = Slot.of(:written(Write { step, type }))
    :change(need, type) => @slots[need.field] = @slot(need.field).changed(Write { step, type })
    :rename(need, to) => {
      moved = @slot(need.field)
      @slots[need.field] = Slot.of(:removed(:renamed(step, need.field, to)))
      @slots[to] = moved
    }
    :delete(field) => @slots[field] = Slot.of(:removed(:deleted(step, field)))
  }
}

fn Flow.pass_branch(edit self, branch: Branch, assumed: Assumption, edit trail: Trail) {
  proved require branch_has_arms(branch)
  claim trail.extends(old trail)
  claim follows_stage(old self, :branch(branch), self, trail, assumed)
  claim tracks_stage(old self, :branch(branch), self, old trail.uses, trail.uses, assumed)
  claim every citation: Citation {
    if is_new(citation, old self, old trail, self, trail) {
      stage_declares(:branch(branch), citation)
    }
  }

  @note_needs(:stage(branch.name), branch.needs, edit trail)
  spec noted = trail.uses

  // The arms get only the fields that the branch mentions, so a wide record costs nothing here.
  var fields = Set<Text>()
  branch.collect_fields(edit fields)
  start = @only(fields)

  intakes = if branch.is_test { intakes_of(branch.arms) } else { List<Intake>() }
  var ends = List<Flow>()
  for at in 0..branch.arms.size {
    invariant ends.size == at and trail.extends(old trail)

    // Each end describes the runs that take its arm.
    invariant every i in 0..at { follows_arm(start, branch, i, ends[i], trail, assumed) }

    // Each also has just the gaps that its arm leaves.
    invariant tracks_arms(start, branch, ends, noted, trail.uses, assumed)

    // Whatever the arms have come to cite is declared in this branch.
    invariant every citation: Citation {
      if trail.cites(citation) or any done in ends { done.cites(citation) } {
        @cites(citation) or (old trail).cites(citation) or stage_declares(:branch(branch), citation)
      }
    }

    var end = start
    end.pass_arm(branch, at, intakes, assumed, edit trail)
    ends.push(end)
  }

  @join(ends, fields, branch)
  proof arms_are_joined(old self, start, ends, self, branch, fields, trail, assumed)
  proof track_branch(
    old self,
    start,
    ends,
    self,
    branch,
    fields,
    old trail.uses,
    noted,
    trail.uses,
    assumed,
  )
}

// Moves to the end of one of a branch's arms. A test has an intake for each.
fn Flow.pass_arm(
  edit self,
  branch: Branch,
  at: Size,
  intakes: [Intake],
  assumed: Assumption,
  edit trail: Trail,
) {
  require at < branch.arms.size
  proved require has_arms(branch.arms[at].stages)
  proved require if branch.is_test { at < intakes.size and intakes[at].is_for(branch.arms, at) }
  claim trail.extends(old trail)
  claim follows_arm(old self, branch, at, self, trail, assumed)
  claim tracks_arm(old self, branch, at, self, old trail.uses, trail.uses, assumed)
  claim every citation: Citation {
    if is_new(citation, old self, old trail, self, trail) {
      stage_declares(:branch(branch), citation)
    }
  }

  may_be_taken = @enter(branch, at, intakes, assumed, edit trail)
  spec inside = self
  spec entered = trail

  @pass(branch.arms[at].stages, assumed, edit trail)
  proof arm_is_followed(old self, inside, self, branch, at, entered, trail, assumed)
  proof track_through_arm(old self, inside, self, branch, at, old trail.uses, trail.uses, assumed)

  // An arm that's never taken passes on nothing in the tested field, though its needs and its
  // actions on other fields still count. That waits for the input's schema, which has to suit all
  // that's declared, such as a field that this arm renames to the tested one.
  if not may_be_taken and assumed.is_inferred() and branch.tested_field() is some(field) {
    @slots[field] = @slot(field).emptied()
    proof untaken_arm_is_followed(
      old self,
      inside,
      self,
      branch,
      at,
      field,
      entered,
      trail,
      assumed,
    )
  }
}

// Moves to the start of that arm, and returns whether anything may enter it.
fn Flow.enter(
  edit self,
  branch: Branch,
  at: Size,
  intakes: [Intake],
  assumed: Assumption,
  edit trail: Trail,
) -> Bool {
  require at < branch.arms.size
  proved require if branch.is_test { at < intakes.size and intakes[at].is_for(branch.arms, at) }
  claim trail.extends(old trail)
  claim identical(trail, Trail { ..old trail, test_arms: trail.test_arms })
  claim follows_entry(old self, branch, at, self, trail, assumed)
  claim tracks_entry(old self, branch, self)
  claim result != (branch.tested_field() is some(tested) and @slot(tested).origins.is_empty())
  claim every citation: Citation {
    if @cites(citation) {
      (old self).cites(citation) or stage_declares(:branch(branch), citation)
    }
  }

  field = branch.tested_field() else return true
  entering = intakes[at].part_of(@slot(field), branch.name, assumed)
  may_be_taken = not entering.origins.is_empty()
  trail.note_arm(ArmName { branch: branch.name, arm: branch.arms[at].name }, may_be_taken)
  @slots[field] = entering
  proof test_is_followed(old self, self, branch, at, field, intakes[at], trail, assumed)
  may_be_taken
}

fn Flow.only(self, fields: Set<Text>) -> Flow {
  claim every field in fields { identical(result.slot(field), @slot(field)) }
  claim every citation: Citation {
    if result.cites(citation) { @cites(citation) }
  }

  var slots = Map<Text, Slot>()
  for field in fields {
    if @slots.get(field) is some(found) { slots[field] = found }
  }

  Flow { slots }
}

fn Flow.join(edit self, ends: [Flow], fields: Set<Text>, branch: Branch) {
  require ends.size == branch.arms.size
  claim is_joined(old self, ends, branch, fields, self)
  claim every field in fields { has_common_gaps(@slot(field), ends, branch, field) }
  claim every citation: Citation {
    if @cites(citation) and not (old self).cites(citation) {
      (citation is :input(field) and fields.has(field))
        or citation == :cause(:only_some_arms(branch.name))
        or any end in ends { end.cites(citation) }
    }
  }

  for field in fields {
    invariant every other: Text {
      fields.has(other) or identical(@slot(other), (old self).slot(other))
    }

    invariant every done in fields {
      _rest.has(done) or covers_ends(@slot(done), ends, branch, done)
    }

    invariant every done in fields {
      _rest.has(done) or has_common_gaps(@slot(done), ends, branch, done)
    }

    @slots[field] = joined_slot(ends, branch, field)
  }
}

// An arm that stops has no bearing on what a field holds past its branch.
fn joined_slot(ends: [Flow], branch: Branch, field: Str) -> Slot {
  require ends.size == branch.arms.size
  claim covers_ends(result, ends, branch, field)
  claim has_common_gaps(result, ends, branch, field)
  claim every citation: Citation {
    if result.cites(citation) {
      citation == :input(field)
        or citation == :cause(:only_some_arms(branch.name))
        or any end in ends { end.cites(citation) }
    }
  }

  var slots = List<Slot>()
  for at, end in ends {
    invariant every i in 0..at {
      branch.arms[i].stops or any held in slots { identical(held, ends[i].slot(field)) }
    }

    invariant every held in slots {
      any i in 0..at {
        not branch.arms[i].stops and identical(held, ends[i].slot(field))
      }
    }

    if not branch.arms[at].stops { slots.push(end.slot(field)) }
  }

  Slot.joined(slots, branch.name)
}
