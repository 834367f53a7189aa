// Checks on random pipelines that the report lists just the work that makes no difference.
import fieldflow { Action, Reason, Request, Step, Waste }
import ../model/findings { findings_at }
import ../model/model { Event, Outcome, Sight, is_noticed, is_read, run, target_of, wants_all }
import ./samples { fields }
import ../model/spots { Spot, is_at }
import ./trials { Trial, many_trials }

test "the wasted values are exactly those that go into nothing that matters, in order" (seed: u64) {
  for trial in many_trials(seed) {
    expect trial.report.waste.filter(item => item.reason is not :already_gone(_))
      == trial.spots().filter_map(spot => wasted_value(spot, trial.request))
  }
}

fn wasted_value(spot: Spot, request: Request) -> Waste? {
  :act(step, action) = spot.event else return none
  field = try target_of(action)
  if spot.visits.any(visit => matters(field, visit.after, request)) { return none }
  has_reader = spot.visits.any(visit => is_read(field, visit.after, request))
  reason: Reason = if has_reader { :feeds_only_waste } else { :unused }
  Waste { stage: step.name, action: spot.index, field, reason, clears: renamed_by(spot.event) }
}

fn renamed_by(event: Event) -> List<Text> {
  :act(_, :rename(need, to)) = event else return []
  Set.of([need.field, to]).keys()
}

// Marks a value and all that's made from it, to see if a mark is ever noticed.
fn matters(field: Str, rest: [Event], request: Request) -> Bool {
  var marked = Set<Text>(), reader: Step? = none
  marked.add(field)
  for event in rest {
    match event {
      :look(_, need) => if marked.has(need.field) { return true }
      :pass(_) | :leave(_) => {}
      :stop => return false
      :reach(_) => if reader.take() is some(step) {
        marked.extend(fields.filter(other => leaves_value(step, other)))
      }
      :act(_, :add(name, _) | :delete(name)) => _ = marked.swap_remove(name)
      :act(step, action) => {
        :read(need) | :change(need, _) | :rename(need, _) = action else continue
        is_marked = marked.has(need.field)
        if is_marked and is_noticed(step, action) { return true }
        if action is not :read(_) { marked.swap_remove(need.field) }
        if action is :rename(_, to) {
          if is_marked { marked.add(to) } else { marked.swap_remove(to) }
        } else if is_marked {
          reader = step
        }
      }
    }
  }

  request is :at_least(_) and not marked.is_empty()
}

// Whether the field ends up with a value that the step computed.
fn leaves_value(step: Step, field: Str) -> Bool {
  var name: Text = field
  for action in reverse step.actions {
    match action {
      :rename(need, to) if to == name => name = need.field
      :rename(need, _) => if need.field == name { return false }
      :delete(lost) => if lost == name { return false }
      else => if target_of(action) == name { return true }
    }
  }

  false
}

// This goes by what real values are made from, so it shares no rule with the analysis.
test "every value that goes into nothing in any run is called wasted" (seed: u64) {
  for trial in many_trials(seed) {
    spots = trial.spots()
    if spots.any(spot => may_hide_waste(spot)) { continue }
    used = trial.used_values()
    for spot in spots {
      :act(step, action) = spot.event else continue
      field = target_of(action) else continue
      expect used.has((step.name, field))
        or trial.report.waste.any(item => item.stage == step.name and item.field == field)
    }
  }
}

// A report supposes that a read can go into a value that's listed before it, and that a change or a
// rename finds its field. A run doesn't.
fn may_hide_waste(spot: Spot) -> Bool {
  :act(_, action) = spot.event else return false
  need = spot.need() else return false
  follows_value = spot.visits[0].before.any(event => {
    is_at(spot.site, event) and event is :act(_, :add(_, _) | :change(_, _))
  })

  (action is not :rename(_, _) and follows_value)
    or (action is not :read(_) and spot.pasts(need.field).any(past => past.source is :removed(_)))
}

test "a lookup is called futile exactly if its field is gone on every route" (seed: u64) {
  for trial in many_trials(seed) {
    var possible = List<Waste>()
    for spot in trial.spots() {
      :stage(stage) = spot.site else continue
      field = looked_for(spot) else continue
      action: Size? = if spot.event is :act(_, _) { spot.index } else { none }
      all_found = findings_at(spot, field, trial.report.input)
      items = all_found.filter_map(found => {
        cause = try found.cause()
        Waste { stage, action, field, reason: :already_gone(cause), clears: renamed_by(spot.event) }
      })

      if items.is_empty() or items.size < all_found.size { continue }
      expect items.any(item => trial.report.waste.has(item))
      possible.extend(items)
    }

    expect trial.report.waste.all(item => item.reason is not :already_gone(_) or possible.has(item))
  }
}

fn looked_for(spot: Spot) -> Text? {
  if spot.event is :act(_, :delete(field)) { return field }
  need = try spot.need()
  if need.is_required { none } else { need.field }
}

test "taking out the wasted work alters nothing that's noticed or requested" (seed: u64) {
  trial = Trial(seed)
  for route in trial.routes {
    lean_route = without_waste(route, trial.report.waste)
    for input in trial.inputs() {
      full = run(route, input, 0, Map())
      lean = run(lean_route, input, 0, Map())
      expect lean.is_real == full.is_real
      if not full.is_real { continue }
      expect values_noticed(lean) == values_noticed(full)
      if wants_all(trial.request, route) { expect lean.record == full.record }
    }
  }
}

// The waste claim lets a run carry on past a missing field, but a real step would fail there.
test "taking out the unused values alters nothing that even a wasted step reads" (seed: u64) {
  trial = Trial(seed)
  unused = trial.report.waste.filter(item => item.reason == :unused)
  for route in trial.routes {
    lean_route = without_waste(route, unused)
    for input in trial.inputs() {
      full = run(route, input, 0, Map())
      expect run(lean_route, input, 0, Map()).sights.all(sight => full.sights.has(sight))
    }
  }
}

// A futile lookup finds nothing, and one that has been taken out finds nothing either.
fn values_noticed(outcome: Outcome) -> List<Sight> {
  outcome.sights.filter(sight => sight.is_noticed and sight.value is not none)
}

fn without_waste(route: [Event], waste: [Waste]) -> List<Event> {
  var lean = List<Event>()
  for at, event in route {
    if event is :act(step, action) and item_for(step, route[..at], waste) is some(item) {
      lean.extend(what_stays(step, action))
      for field in deletes_advised_by("{item}") { lean.push(:act(step, :delete(field))) }
    } else {
      lean.push(event)
    }
  }

  lean
}

// The first item that names the action which the step does next.
fn item_for(step: Step, before: [Event], waste: [Waste]) -> Waste? {
  index = before.count(event => is_at(:stage(step.name), event))
  waste.first_where(item => item.stage == step.name and item.action == index)
}

// This goes by the message, since that's all that a person sees.
fn deletes_advised_by(message: Str) -> List<Text> {
  advice = message.cut_text("replace it with deletes of ").1 else return []
  fields.filter(field => advice.contains(field))
}

// It's only the setting that's wasted. The step may have another use for what it read.
fn what_stays(step: Step, action: Action) -> List<Event> {
  match action {
    :change(need, _) => [:act(step, :read(need))]
    :rename(need, _) if step.has_effects => [:look(:stage(step.name), need)]
    else => []
  }
}
