// Checks on random pipelines that the report lists just the work that makes no difference.
import fieldflow { Action, Step, Waste }
import ../model/findings { findings_at }
import ../model/model { Event, Outcome, Sight, is_read, run, target_of, wants_all }
import ../model/spots { Spot, is_at }
import ../model/wasted_values { renamed_by, wasted_value }
import ./samples { fields }
import ./trials { Trial, many_trials }

test "the wasted values are exactly those that go into nothing that matters, in order" (seed: u64) {
  for trial in many_trials(seed) {
    expect trial.report.waste.filter(item => item.reason is not :already_gone(_))
      == trial.spots().filter_map(spot => wasted_value(spot, trial.request))
  }
}

// This goes by what real values are made from, so it shares no rule with the analysis.
test "every value that goes into nothing in any run is called wasted" (seed: u64) {
  for trial in many_trials(seed) {
    spots = trial.spots()
    if spots.any(spot => may_hide_waste(spot)) { continue }
    used = trial.used_values()
    for spot in spots {
      :act(step, action) = spot.event else continue
      field = target_of(action) else continue
      expect used.has((step.name, field))
        or trial.report.waste.any(item => item.stage == step.name and item.field == field)
    }
  }
}

// A report supposes that a read can go into a value that's listed before it, and that a change or a
// rename finds its field. A run doesn't.
fn may_hide_waste(spot: Spot) -> Bool {
  :act(_, action) = spot.event else return false
  need = spot.need() else return false
  follows_value = spot.visits[0].before.any(event => {
    is_at(spot.site, event) and event is :act(_, :add(_, _) | :change(_, _))
  })

  (action is not :rename(_, _) and follows_value)
    or (action is not :read(_) and spot.pasts(need.field).any(past => past.source is :removed(_)))
}

test "a lookup is called futile exactly if its field is gone on every route" (seed: u64) {
  for trial in many_trials(seed) {
    var possible = List<Waste>()
    for spot in trial.spots() {
      :stage(stage) = spot.site else continue
      field = looked_for(spot) else continue
      action: Size? = if spot.event is :act(_, _) { spot.index } else { none }
      all_found = findings_at(spot, field, trial.report.input)
      items = all_found.filter_map(found => {
        cause = try found.cause()
        Waste { stage, action, field, reason: :already_gone(cause), clears: renamed_by(spot.event) }
      })

      if items.is_empty() or items.size < all_found.size { continue }
      expect items.any(item => trial.report.waste.has(item))
      possible.extend(items)
    }

    expect trial.report.waste.all(item => item.reason is not :already_gone(_) or possible.has(item))
  }
}

fn looked_for(spot: Spot) -> Text? {
  if spot.event is :act(_, :delete(field)) { return field }
  need = try spot.need()
  if need.is_required { none } else { need.field }
}

test "taking out the wasted work alters nothing that's noticed or requested" (seed: u64) {
  trial = Trial(seed)
  for route in trial.routes {
    lean_route = without_waste(route, trial.report.waste)
    for input in trial.inputs() {
      full = run(route, input, 0, Map())
      lean = run(lean_route, input, 0, Map())
      expect lean.is_real == full.is_real
      if not full.is_real { continue }
      expect values_noticed(lean) == values_noticed(full)
      if wants_all(trial.request, route) { expect lean.record == full.record }
    }
  }
}

// The waste claim lets a run carry on past a missing field, but a real step would fail there.
test "taking out the unused values alters nothing that even a wasted step reads" (seed: u64) {
  trial = Trial(seed)
  unused = trial.report.waste.filter(item => item.reason == :unused)
  for route in trial.routes {
    lean_route = without_waste(route, unused)
    for input in trial.inputs() {
      full = run(route, input, 0, Map())
      expect run(lean_route, input, 0, Map()).sights.all(sight => full.sights.has(sight))
    }
  }
}

// A futile lookup finds nothing, and one that has been taken out finds nothing either.
fn values_noticed(outcome: Outcome) -> List<Sight> {
  outcome.sights.filter(sight => sight.is_noticed and sight.value is not none)
}

fn without_waste(route: [Event], waste: [Waste]) -> List<Event> {
  var lean = List<Event>()
  for at, event in route {
    if event is :act(step, action) and item_for(step, route[..at], waste) is some(item) {
      lean.extend(what_stays(step, action))
      for field in deletes_advised_by("{item}") { lean.push(:act(step, :delete(field))) }
    } else {
      lean.push(event)
    }
  }

  lean
}

// The first item that names the action which the step does next.
fn item_for(step: Step, before: [Event], waste: [Waste]) -> Waste? {
  index = before.count(event => is_at(:stage(step.name), event))
  waste.first_where(item => item.stage == step.name and item.action == index)
}

// This goes by the message, since that's all that a person sees.
fn deletes_advised_by(message: Str) -> List<Text> {
  advice = message.cut_text("replace it with deletes of ").1 else return []
  fields.filter(field => advice.contains(field))
}

// It's only the setting that's wasted. The step may have another use for what it read.
fn what_stays(step: Step, action: Action) -> List<Event> {
  match action {
    :change(need, _) => [:act(step, :read(need))]
    :rename(need, _) if step.has_effects => [:look(:stage(step.name), need)]
    else => []
  }
}

test "no wasted value goes into the output, a branch's choice, a check or an effect" (seed: u64) {
  trial = Trial(seed)
  events = trial.routes.flat_map(route => route)
  used = trial.used_values()

  // A step may set a field twice, and then at least one of those mustn't be called wasted.
  for event in events {
    :act(step, _) = event else continue
    for field in fields {
      if not used.has((step.name, field)) { continue }
      wasted = trial.report.waste.count(item => {
        item.stage == step.name and item.field == field and item.reason is not :already_gone(_)
      })

      expect wasted < step.actions.count(action => match action {
        :add(target, _) | :rename(_, target) => target == field
        :change(need, _) => need.field == field
        :read(_) | :delete(_) => false
      })
    }
  }
}

test "every value that a step leaves and nothing reads is found" (seed: u64) {
  trial = Trial(seed)
  for route in trial.routes {
    for at in 1..route.size {
      // Only a step's last action is tried, so that no other can have removed its field.
      (:act(step, action), :reach(point)) = (route[at - 1], route[at]) else continue
      :add(field, _) | :rename(_, field) = action else continue
      is_unread = trial.routes.all(other => {
        from = other.find(route[at]) else return true
        not is_read(field, other[from..], trial.request)
      })

      expect (trial.report.drops.get(point) is some(dropped) and dropped.has(field)) == is_unread
      expect trial.report.last_needed[field].has(point) == is_unread
      if is_unread {
        expect trial.report.waste.any(item => {
          (item.stage, item.field) == (step.name, field)
            and item.action == step.actions.size - 1
            and item.reason == :unused
        })
      }
    }
  }
}
