// The forward pass, which works out what each need may find in its field.
import ./pipeline { Action, Branch, Need, Site, Stage, Step }
import ./schema { Schema }
import ./slot { Slot, Write }

// A need, and what it finds.
pub data Use { site: Site, need: Need, slot: Slot }

// A field that a step deletes, and what it held.
pub data Deletion { step: Text, field: Text, slot: Slot }

pub data Trail { uses: List<Use> = [], deletions: List<Deletion> = [] }

// What every field holds at one point. A field with no entry is still as it was in the input.
pub type Flow { slots: Map<Text, Slot> }

pub fn Flow.new() -> Flow { Flow { slots: Map() } }

pub fn Flow.slot(self, field: Str) -> Slot { @slots.get(field) else Slot.of(:input(field)) }

pub fn Flow.use(self, site: Site, need: Need) -> Use { Use { site, need, slot: @slot(need.field) } }

// The shapes that these fields have here, for an input that fits the given schema.
pub fn Flow.to_schema(self, fields: Set<Text>, input: Schema) -> Schema {
  claim every field: Text { result.fields.has(field) == fields.has(field) }
  claim every field in fields { result.shape(field) == @slot(field).shape(input) }

  var output = Schema {}
  for field in fields { output.fields[field] = @slot(field).shape(input) }
  output
}

// Moves past the stages, and adds what they find to the trail.
pub fn Flow.pass(edit self, stages: [Stage], edit trail: Trail) {
  for stage in stages {
    match stage {
      :step(step) => @pass_step(step, edit trail)
      :branch(branch) => @pass_branch(branch, edit trail)
    }
  }
}

fn Flow.pass_step(edit self, step: Step, edit trail: Trail) {
  for action in step.actions {
    if action.need() is some(need) { trail.uses.push(@use(:stage(step.name), need)) }
    if action is :delete(field) {
      trail.deletions.push(Deletion { step: step.name, field, slot: @slot(field) })
    }

    @apply(action, step.name)
  }
}

fn Flow.apply(edit self, action: Action, step: Str) {
  match action {
    :read(_) => {}
    :add(field, type) => @slots[field] = Slot.of(:written(Write { step, type }))
    :change(need, type) => @slots[need.field] = @slot(need.field).changed(Write { step, type })
    :rename(need, to) => {
      moved = @slot(need.field)
      @slots[need.field] = Slot.of(:removed(:renamed(step, need.field, to)))
      @slots[to] = moved
    }
    :delete(field) => @slots[field] = Slot.of(:removed(:deleted(step, field)))
  }
}

fn Flow.pass_branch(edit self, branch: Branch, edit trail: Trail) {
  for need in branch.needs { trail.uses.push(@use(:stage(branch.name), need)) }

  // The arms get only the fields that the branch mentions, so a wide record costs nothing here.
  var fields = Set<Text>()
  branch.collect_fields(edit fields)

  var ends = List<Flow>()
  for arm in branch.arms {
    var flow = @only(fields)
    flow.pass(arm.stages, edit trail)
    ends.push(flow)
  }

  for field in fields {
    @slots[field] = Slot.joined(ends.map(end => end.slot(field)), branch.name)
  }
}

fn Flow.only(self, fields: Set<Text>) -> Flow {
  var slots = Map<Text, Slot>()
  for field in fields {
    if @slots.get(field) is some(found) { slots[field] = found }
  }

  Flow { slots }
}
