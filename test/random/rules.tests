// Checks reports on random pipelines against what really happens to records in the model. Where a
// report is only exact if any record may take any arm, testing_rules.tests has the rule for tests.
import ../model/model { Record, all_kinds, comes_out, is_read, run, states_of, wants_all }
import ./samples { fields }
import ./trials { Trial, listed_trials, many_trials, with_field }

test "the output schema allows exactly what can come out" (seed: u64) {
  trial = Trial(seed, has_tests: false)
  outcomes = trial.outcomes(trial.inputs()).filter(outcome => not outcome.has_stopped)
  for field in fields {
    found: List<Text> = outcomes.map(outcome => outcome.record.get(field)?.kind else "missing")
    expect Set.of(found) == Set.of(states_of(trial.report.output.shape(field)))
  }

  expect not trial.report.input.fields.has("extra") and not trial.report.output.fields.has("extra")
}

test "there's a fault exactly where some record goes wrong" (seed: u64) {
  trial = Trial(seed, has_tests: false)
  var happened = Set<Text>()
  for sight in trial.sights(trial.inputs()) {
    if sight.is_missing() { happened.add("{sight.site} lacks {sight.need.field}") }
    if sight.is_mistyped() { happened.add("{sight.site} can't use {sight.need.field}") }
  }

  reported = trial.report.faults.map(fault => match fault.problem {
    :missing(_) | :maybe_missing(_) => "{fault.site} lacks {fault.field}"
    :wrong_type(_, _) | :conflict(_, _) | :let_through(_, _) | :not_missing(_) =>
      "{fault.site} can't use {fault.field}"
    :nothing_comes_out => "{fault}"
  })

  expect Set.of(reported) == happened
}

test "a report never says the same thing twice" (seed: u64) {
  for trial in many_trials(seed) + listed_trials(seed) {
    expect is_distinct(trial.report.faults) and is_distinct(trial.report.waste)
    expect trial.report.drops.all((_, dropped) => is_distinct(dropped))
    expect trial.report.last_needed.all((_, points) => is_distinct(points))
  }
}

fn is_distinct<T: Equal>(items: [T]) -> Bool {
  items.all(item => items.count(other => other == item) == 1)
}

test "whatever the input schema rules out makes some need go unmet" (seed: u64) {
  trial = Trial(seed, has_tests: false)
  fitting = trial.sights(trial.inputs()[..1])
  for field, shape in trial.report.input.fields {
    for state in all_kinds + ["missing"] {
      if states_of(shape).has(state) { continue }
      sights = trial.sights([with_field(trial.inputs()[0], field, state)])
      expect any at, sight in sights {
        (sight.is_missing() and not fitting[at].is_missing())
          or (sight.is_mistyped() and not fitting[at].is_mistyped())
      }
    }
  }
}

// The other tests take their inputs from the report, so they'd let it demand a field that only some
// arms produce, and then guarantee it. This one works out for itself what the input has to have.
test "a field is guaranteed exactly if it comes out of the least input on every route" (seed: u64) {
  for trial in many_trials(seed, has_tests: false) {
    spots = trial.spots()
    var least = Record()
    for field in fields {
      is_only_source = spots.any(spot => {
        spot.need() is some(need) and need.is_required and spot.has_only_source(need.field, field)
      })

      expect trial.report.input.guarantees(field) == is_only_source
      if is_only_source { least = with_field(least, field, "other") }
    }

    outputs = trial.routes
      .filter(route => comes_out(route))
      .map(route => run(route, least, 0, Map()).record)
    for field in fields {
      expect trial.report.output.guarantees(field) == outputs.all(output => output.has(field))
    }
  }
}

test "the input schema lists just the fields that something may read" (seed: u64) {
  for trial in many_trials(seed) {
    var found = Set<Text>()
    for spot in trial.spots() {
      need = spot.need() else continue
      for past in spot.pasts(need.field) {
        if past.source is :input(field) { found.add(field) }
      }
    }

    expect Set.of(trial.report.input.fields.keys()) == found
  }
}

test "making every suggested drop alters nothing that's read or requested" (seed: u64) {
  trial = Trial(seed)
  for route in trial.routes {
    for input in trial.inputs() {
      plain = run(route, input, 0, Map())
      trimmed = run(route, input, 0, trial.report.drops)
      expect trimmed.sights == plain.sights
      expect trimmed.record.get("extra") == input.get("extra")
      if wants_all(trial.request, route) { expect trimmed.record == plain.record }
    }
  }
}

test "making the drops for a list alters nothing that's read or requested" (seed: u64) {
  trial = listed_trials(seed)[0]
  for route in trial.routes {
    for input in trial.inputs() {
      plain = run(route, input, 0, Map())
      trimmed = run(route, input, 0, trial.report.drops)
      expect trimmed.sights == plain.sights
      expect trial.input_fields.has("extra") or trimmed.record.get("extra") == input.get("extra")
      if wants_all(trial.request, route) { expect trimmed.record == plain.record }
    }
  }
}

test "no suggested drop could be made one point sooner" (seed: u64) {
  trial = Trial(seed)
  for point, dropped in trial.report.drops {
    if point == :start { continue }
    route = trial.routes.first_where(route => route.has(:reach(point))) else panic("no such point")
    at = route.find(:reach(point)) else panic("it's on this route")
    before = route[..at].find_last_where(event => event is :reach(_)) else panic("no start")
    for field in dropped {
      is_set = route[before..at].any(event => {
        event is :act(_, :add(target, _) | :rename(_, target)) and target == field
      })

      expect is_set or trial.routes.any(other => {
        other.find(route[before]) is some(from) and is_read(field, other[from..], trial.request)
      })
    }
  }
}

test "no wasted value goes into the output, a branch's choice, a check or an effect" (seed: u64) {
  trial = Trial(seed)
  events = trial.routes.flat_map(route => route)
  used = trial.used_values()

  // A step may set a field twice, and then at least one of those mustn't be called wasted.
  for event in events {
    :act(step, _) = event else continue
    for field in fields {
      if not used.has((step.name, field)) { continue }
      wasted = trial.report.waste.count(item => {
        item.stage == step.name and item.field == field and item.reason is not :already_gone(_)
      })

      expect wasted < step.actions.count(action => match action {
        :add(target, _) | :rename(_, target) => target == field
        :change(need, _) => need.field == field
        :read(_) | :delete(_) => false
      })
    }
  }
}

test "every value that a step leaves and nothing reads is found" (seed: u64) {
  trial = Trial(seed)
  for route in trial.routes {
    for at in 1..route.size {
      // Only a step's last action is tried, so that no other can have removed its field.
      (:act(step, action), :reach(point)) = (route[at - 1], route[at]) else continue
      :add(field, _) | :rename(_, field) = action else continue
      is_unread = trial.routes.all(other => {
        from = other.find(route[at]) else return true
        not is_read(field, other[from..], trial.request)
      })

      expect (trial.report.drops.get(point) is some(dropped) and dropped.has(field)) == is_unread
      expect trial.report.last_needed[field].has(point) == is_unread
      if is_unread {
        expect trial.report.waste.any(item => {
          (item.stage, item.field) == (step.name, field)
            and item.action == step.actions.size - 1
            and item.reason == :unused
        })
      }
    }
  }
}
