// A slow, plain model: it lists every route through a pipeline, and runs real records along each.
// It reads the declarations, and calls none of the analysis.
import fieldflow { Action, ArmName, Branch, Need, Point, Request, Shape, Site, Stage, Step, Type }

pub type Event =
  | reach(Point)
  | act(Step, Action)
  | look(Site, Need)
  | pass(Gate)
  | leave(Gate)
  | stop

// The way into one arm of a test, with what the arms before it and after it take.
pub data Gate {
  branch: Text,
  arm: Text,
  field: Text,
  takes: Shape,
  earlier: List<Shape>,
  later: List<Shape>,
}

pub fn Gate.admits(self, state: Str) -> Bool {
  states_of(@takes).has(state) and not any_takes(@earlier, state)
}

fn any_takes(shapes: [Shape], state: Str) -> Bool {
  shapes.any(shape => states_of(shape).has(state))
}

// An ordinary branch has none.
fn gates_into(branch: Branch, at: Size) -> List<Gate> {
  takes = branch.arms[at].takes else return []
  shapes = branch.arms.filter_map(arm => arm.takes)
  gate = Gate {
    branch: branch.name,
    arm: branch.arms[at].name,
    field: branch.needs[0].field,
    takes,
    earlier: shapes[..at],
    later: shapes[at + 1..],
  }

  [gate]
}

// A route only shows where it leaves a test's arm if that's one of those that are never taken.
pub fn routes(stages: [Stage], request: Request, never_taken: [ArmName]) -> List<List<Event>> {
  ending: List<Event> = match request {
    :only(needs) | :at_least(needs) => needs.map(need => Event.look(:output, need))
  }

  extended([:reach(:start)], stages).map(events => {
    route = events.filter(event => {
      :leave(gate) = event else return true
      never_taken.has(ArmName { branch: gate.branch, arm: gate.arm })
    })

    if comes_out(route) { route + ending } else { route }
  })
}

pub fn comes_out(route: [Event]) -> Bool { route.last() != Event.stop }

// Whether all that a record holds at the end of this route is wanted.
pub fn wants_all(request: Request, route: [Event]) -> Bool {
  request is :at_least(_) and comes_out(route)
}

fn extended(route: [Event], stages: [Stage]) -> List<List<Event>> {
  [stage, ..] = stages else return [copy route]
  match stage {
    :step(step) => {
      acts = step.actions.map(action => Event.act(step, action))
      extended(route + acts + [:reach(:after(step.name))], stages[1..])
    }
    :branch(branch) => {
      looks = branch.needs.map(need => Event.look(:stage(branch.name), need))
      List.filled_by(branch.arms.size, at => at).flat_map(at => {
        arm = branch.arms[at]
        gates = gates_into(branch, at)
        entered = route
          + looks
          + gates.map(gate => Event.pass(gate))
          + [:reach(:entering(branch.name, arm.name))]
        extended(entered, arm.stages).flat_map(left => {
          if not comes_out(left) { return [left] }
          if arm.stops { return [left + [:stop]] }
          extended(left + gates.map(gate => Event.leave(gate)), stages[1..])
        })
      })
    }
  }
}

pub fn points_in(stages: [Stage]) -> List<Point> {
  stages.flat_map(stage => match stage {
    :step(step) => [Point.after(step.name)]
    :branch(branch) => branch.arms.flat_map(arm => {
      [Point.entering(branch.name, arm.name)] + points_in(arm.stages)
    })
  })
}

// A value remembers all that went into it: the input's fields, and each (step, field) that was set.
pub data Value { kind: Text, history: Set<(Text, Text)> }
pub type Record = Map<Text, Value>

// What a need found, and whether that matters for its own sake.
pub data Sight { site: Site, need: Need, value: Value?, is_noticed: Bool }

pub fn Sight.is_missing(self) -> Bool { @need.is_required and @value is none }

pub fn Sight.is_mistyped(self) -> Bool { @value is some(value) and not accepts(@need, value.kind) }

pub fn accepts(need: Need, state: Str) -> Bool {
  if state == "missing" { return not need.is_required }
  not need.must_be_missing and kinds_of(need.type).has(state)
}

pub data Outcome {
  record: Record,
  has_stopped: Bool = false,
  // A run follows its route even if a test wouldn't send it that way, but then it isn't real.
  is_real: Bool = true,
  // The arms that tests really sent it down, and whether one of them then had no arm for it.
  admitted_to: List<ArmName> = [],
  is_stranded: Bool = false,
  sights: List<Sight> = [],
  // The history of all that the current step has read. A rename moves a value without reading it.
  known: Set<(Text, Text)> = Set(),
}

// No sample names the kind "other", so only `anything` allows it.
pub const all_kinds: List<Text> = ["other", "int", "text", "null"]

pub fn kinds_of(type: Type) -> List<Text> {
  if type.kinds.is_empty() { all_kinds } else { type.kinds }
}

// A field's state is the kind of its value, or "missing".
pub fn states_of(shape: Shape) -> List<Text> {
  match shape {
    :present(type) => kinds_of(type)
    :optional(type) => kinds_of(type) + ["missing"]
    :absent => ["missing"]
  }
}

// Where a step's type allows several kinds, `pick` chooses among them.
pub fn run(route: [Event], input: Record, pick: Size, drops: Map<Point, List<Text>>) -> Outcome {
  var outcome = Outcome { record: input }
  for event in route {
    match event {
      :reach(point) => {
        outcome.known.clear()
        for field in drops.get(point) else [] { outcome.record.swap_remove(field) }
      }
      :look(site, need) => outcome.look(site, need, true)
      :act(step, action) => outcome.act(step, action, pick)
      :pass(gate) => outcome.pass(gate)
      :leave(_) => {}
      :stop => outcome.has_stopped = true
    }
  }

  outcome
}

fn Outcome.pass(edit self, gate: Gate) {
  if not @is_real { return }
  state: Text = @record.get(gate.field)?.kind else "missing"
  @is_real = gate.admits(state)
  @is_stranded = not any_takes(gate.earlier + [gate.takes] + gate.later, state)
  if @is_real {
    @admitted_to.push(ArmName { branch: gate.branch, arm: gate.arm })
  }
}

fn Outcome.look(edit self, site: Site, need: Need, matters: Bool) {
  @sights.push(Sight { site, need, value: @record.get(need.field), is_noticed: matters })
}

fn Outcome.act(edit self, step: Step, action: Action, pick: Size) {
  if action is :read(need) | :change(need, _) | :rename(need, _) {
    @look(:stage(step.name), need, is_noticed(step, action))
  }

  if action is :read(need) | :change(need, _) and @record.get(need.field) is some(value) {
    @known.add_all(value.history)
  }

  match action {
    :read(_) => {}
    :add(field, type) => @compute(step.name, field, type, pick)
    :change(need, type) => if @record.has(need.field) {
      @compute(step.name, need.field, type, pick)
    }
    :rename(need, to) => {
      moved = @record.swap_remove(need.field)
      @record.swap_remove(to)
      if moved is some(value) {
        @record[to] = value
        @record[to].history.put((step.name, to))
      }
    }
    :delete(field) => _ = @record.swap_remove(field)
  }
}

fn Outcome.compute(edit self, step: Str, field: Str, type: Type, pick: Size) {
  var history = @known
  history.put((step, field))
  kinds = kinds_of(type)
  @record[field] = Value { kind: kinds[pick % kinds.size], history }
}

// Whether the field is read before it's replaced or removed.
pub fn is_read(field: Str, route: [Event], request: Request) -> Bool {
  for event in route {
    if event is :look(_, need) | :act(_, :read(need) | :change(need, _) | :rename(need, _)) {
      if need.field == field { return true }
    }

    if event is :act(_, :add(lost, _) | :rename(_, lost) | :delete(lost)) and lost == field {
      return false
    }
  }

  wants_all(request, route)
}

pub fn target_of(action: Action) -> Text? {
  match action {
    :add(field, _) | :rename(_, field) => field
    :change(need, _) => need.field
    :read(_) | :delete(_) => none
  }
}

// Whether what an action finds matters for its own sake: its step has effects, or is a check.
pub fn is_noticed(step: Step, action: Action) -> Bool {
  step.has_effects
    or (action is :read(_) and not step.actions.any(other => other is :add(_, _) | :change(_, _)))
}
