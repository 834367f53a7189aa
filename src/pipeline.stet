// What the user declares: the steps and branches, and what they want of the output.
import ./liveness { arm_places, places, stage_places }
import ./meaning {
  action_mentions, branch_has_arms, branch_mentions, has_arms, has_test, is_taken_between, mentions,
}
import ./schema { Shape }
import ./types { Type, union_of }

// A field that something reads. It must have the type if it's there, and be there if it's required.
pub data Need {
  field: Text,
  type: Type,
  is_required: Bool,
  // No type is empty, so this is how a test says that none of its arms takes a value.
  must_be_missing: Bool = false,
}

// A change leaves a missing field missing. A rename gives the new name exactly what the old one
// had, even if that's nothing.
pub type Action =
  | read(Need)
  | add(Text, Type)
  | change(Need, Type)
  | rename(Need, Text)
  | delete(Text)

pub fn Action.need(self) -> Need? {
  match self {
    :read(need) | :change(need, _) | :rename(need, _) => need
    :add(_, _) | :delete(_) => none
  }
}

// The field that the action sets.
pub fn Action.target(self) -> Text? {
  match self {
    :add(field, _) | :rename(_, field) => field
    :change(need, _) => need.field
    :read(_) | :delete(_) => none
  }
}

// The names whose old values a rename does away with, whatever it has to move.
pub fn Action.clears(self) -> List<Text> {
  :rename(need, to) = self else return []
  if need.field == to { [to] } else { [need.field, to] }
}

pub fn Action.fields(self) -> List<Text> {
  claim every field: Text { result.has(field) == action_mentions(self, field) }

  match self {
    :read(need) | :change(need, _) => [need.field]
    :add(field, _) | :delete(field) => [field]
    :rename(need, to) => [need.field, to]
  }
}

// A step's actions happen in order. If it has effects, what it reads matters even when what it sets
// doesn't.
pub data Step { name: Text, actions: List<Action>, has_effects: Bool = false }

// A branch reads some fields, and then sends the record down one of its arms. A test has just the
// need that `need_of_test` gives it, and chooses the first arm that takes what that finds.
pub data Branch { name: Text, needs: List<Need>, arms: List<Arm>, is_test: Bool = false }

pub fn Branch.tested_field(self) -> Text? {
  if @is_test and @needs is [need] { need.field } else { none }
}

// If an arm stops, a record leaves the whole pipeline once the arm's stages have run.
// Only a test's arms say what they take.
pub data Arm { name: Text, stages: List<Stage>, stops: Bool = false, takes: Shape? = none }

// What the arms take between them.
pub fn need_of_test(field: Str, arms: [Arm]) -> Need {
  claim result.field == field
  claim if (any arm in arms { arm.takes is not none }) { is_taken_between(result, arms) }

  is_required = not arms.any(arm => arm.takes is some(:optional(_) | :absent))
  match type_taken_by(arms) {
    some(type) => Need { field, type, is_required }
    none => Need { field, type: Type.anything(), is_required, must_be_missing: true }
  }
}

fn type_taken_by(arms: [Arm]) -> Type? {
  claim (result is none) == every arm in arms { arm.takes is none | some(:absent) }
  claim every kind: Text {
    (result is some(type) and type.allows(kind))
      == any arm in arms { arm.takes is some(shape) and shape.allows(kind) }
  }

  union_of(arms.filter_map(arm => arm.takes?.type()))
}

pub type Stage = step(Step) | branch(Branch)

pub fn contains_test(stages: [Stage]) -> Bool {
  claim result == has_test(stages)

  for stage in stages {
    :branch(branch) = stage else continue
    if branch.is_test { return true }
    for arm in branch.arms {
      if contains_test(arm.stages) { return true }
    }
  }

  false
}

// Adds every field that the stages mention, in order.
pub fn collect_fields(stages: [Stage], edit fields: Set<Text>) {
  claim every field: Text {
    fields.has(field) == ((old fields).has(field) or mentions(stages, field))
  }

  for stage in stages {
    match stage {
      :step(step) => for action in step.actions { fields.extend(action.fields()) }
      :branch(branch) => branch.collect_fields(edit fields)
    }
  }
}

pub fn Branch.collect_fields(self, edit fields: Set<Text>) {
  claim every field: Text {
    fields.has(field) == ((old fields).has(field) or branch_mentions(self, field))
  }

  for need in @needs { fields.add(need.field) }
  for arm in @arms { collect_fields(arm.stages, edit fields) }
}

// What the user wants of the output: only these fields, or these and whatever else is left.
pub type Request = only(List<Need>) | at_least(List<Need>)

pub fn Request.needs(self) -> [Need] {
  match self {
    :only(needs) | :at_least(needs) => needs
  }
}

// Whatever has a need: the step or branch of some name, or the requested output.
pub type Site = stage(Text) | output

pub Site is Shown {
  fn text(self) -> Text {
    match self {
      :stage(name) => "'{name}'"
      :output => "the output"
    }
  }
}

pub data ArmName { branch: Text, arm: Text }

pub ArmName is Shown {
  fn text(self) -> Text { "arm '{@arm}' of '{@branch}'" }
}

// A place that a record passes: just after the step or branch of some name, or at the start of an
// arm, which is given by its branch's name and its own.
pub type Point = start | after(Text) | entering(Text, Text) | end

pub Point is Shown {
  fn text(self) -> Text {
    match self {
      :start => "at the start"
      :after(stage) => "after '{stage}'"
      :entering(branch, arm) => "on entering arm '{arm}' of '{branch}'"
      :end => "at the end"
    }
  }
}

// Reports tell places apart by name, so names can't repeat. A branch with one arm is refused
// because it looks like an `if` with no `else`, but its arm's fields would be guaranteed.
pub type InvalidPipeline =
  | repeated_name(Text)
  | repeated_arm(Text, Text)
  | too_few_arms(Text)
  | all_arms_stop(Text)
  | wrong_sort_of_arm(Text, Text)
  | wrong_test_needs(Text)

pub InvalidPipeline is Shown {
  fn text(self) -> Text {
    match self {
      :repeated_name(name) => "more than one step or branch is named '{name}'"
      :repeated_arm(branch, arm) => "'{branch}' has more than one arm named '{arm}'"
      :too_few_arms(branch) => "'{branch}' needs at least two arms, though one may be empty"
      :all_arms_stop(branch) => "every arm of '{branch}' stops, so no record could get past it"
      :wrong_sort_of_arm(branch, arm) => {
        "arm '{arm}' of '{branch}' must be a `when` in a test, and an `arm` elsewhere"
      }
      :wrong_test_needs(branch) => "'{branch}' is a test, so it has to need just what its arms take"
    }
  }
}

pub type Pipeline { pub readonly stages: List<Stage>, points: Set<Point> }
  claim has_arms(@stages)
  // No point is ambiguous.
  claim every point: Point { Int(point == :start) + places(@stages, point) <= 1 }

pub fn Pipeline.new(take stages: List<Stage>) -> Pipeline fails InvalidPipeline {
  var points = Set.of([Point.start])
  check_stages(stages, edit points)
  Pipeline { stages, points }
}

// Where a point comes in the order that the stages are written.
pub fn position_of(point: Point, declared: Pipeline) -> Int {
  declared.points.position(point) else panic("reports only name the pipeline's own points")
}

fn check_stages(stages: [Stage], edit seen: Set<Point>) fails InvalidPipeline {
  claim if succeeds { has_arms(stages) }
  claim if succeeds {
    every point: Point { is_new(point, places(stages, point), old seen, seen) }
  }

  for stage in stages {
    match stage {
      :step(step) => if not seen.add(:after(step.name)) { fail :repeated_name(step.name) }
      :branch(branch) => check_branch(branch, edit seen)
    }
  }
}

fn check_branch(branch: Branch, edit seen: Set<Point>) fails InvalidPipeline {
  claim if succeeds { branch_has_arms(branch) }
  claim if succeeds {
    every point: Point {
      is_new(point, stage_places(:branch(branch), point), old seen, seen)
    }
  }

  if not seen.add(:after(branch.name)) { fail :repeated_name(branch.name) }
  if branch.arms.size < 2 { fail :too_few_arms(branch.name) }
  if branch.arms.all(arm => arm.stops) { fail :all_arms_stop(branch.name) }
  check_sort(branch)
  for at, arm in branch.arms {
    invariant every point: Point {
      count = branch.arms[..at].sum(done => arm_places(branch.name, done, point))
      is_new(point, count, old seen, seen)
    }

    if not seen.add(:entering(branch.name, arm.name)) { fail :repeated_arm(branch.name, arm.name) }
    check_stages(arm.stages, edit seen)
  }
}

fn check_sort(branch: Branch) fails InvalidPipeline {
  require branch.arms.size > 0
  claim if succeeds and branch.is_test {
    branch.needs is [need] and is_taken_between(need, branch.arms)
  }

  for arm in branch.arms {
    if (arm.takes is not none) != branch.is_test { fail :wrong_sort_of_arm(branch.name, arm.name) }
  }

  if not branch.is_test { return }
  has_right_need = branch.needs is [need] and need == need_of_test(need.field, branch.arms)
  if not has_right_need { fail :wrong_test_needs(branch.name) }
}

// Whether the set kept the point, and it was met either never, or once and for the first time.
spec fn is_new(point: Point, times_met: Int, before: Set<Point>, after: Set<Point>) -> Bool {
  Int(before.has(point)) + times_met <= Int(after.has(point))
}
