// Checks the schemas, faults and untaken arms of random pipelines that have tests.
import fieldflow { ArmName, Point }
import ../model/findings { findings, findings_at, findings_for_any_input, may_pass, narrowing_of }
import ../model/model { Event, accepts, all_kinds, comes_out, points_in, states_of }
import ./samples { fields }
import ../model/spots { Spot }
import ./trials { Trial, filtering_trials, many_trials }

test "a real record comes out as promised, and enters no arm that's never taken" (seed: u64) {
  trial = Trial(seed)
  for outcome in trial.outcomes(trial.inputs()) {
    expect not outcome.admitted_to.any(arm => trial.report.never_taken.has(arm))
    if not outcome.is_real or outcome.has_stopped { continue }
    for field in fields {
      state = outcome.record.get(field)?.kind else "missing"
      expect states_of(trial.report.output.shape(field)).has(state)
    }
  }
}

test "with no faults, a real record finds an arm at every test, and meets every need" (seed: u64) {
  trial = Trial(seed)
  if not trial.unmet_needs().is_empty() { return }
  real = trial.outcomes(trial.inputs()).filter(outcome => outcome.is_real or outcome.is_stranded)
  expect not real.is_empty()
  for outcome in real {
    expect not outcome.is_stranded
    expect not outcome.sights.any(sight => sight.is_missing() or sight.is_mistyped())
  }
}

test "the output schema allows just what each field's own tests let out" (seed: u64) {
  for trial in many_trials(seed) + filtering_trials(seed) {
    routes = trial.routes.filter(route => comes_out(route))
    for field in fields {
      found = routes.flat_map(route => findings(field, route, trial.report.input))
      var states = Set.of(found.map(finding => finding.state))
      if states.has("other") { states.extend(all_kinds) }  // There's no "anything but".
      if states.is_empty() { states.add("missing") }       // Nor is there "nothing": see NOTES.md.
      expect Set.of(states_of(trial.report.output.shape(field))) == states
    }
  }
}

test "there's a fault exactly where its field's own tests let something wrong in" (seed: u64) {
  for trial in many_trials(seed) + filtering_trials(seed) {
    var wrong = Set<(Text, Text, Bool)>()
    for spot in trial.spots() {
      need = spot.need() else continue
      for found in findings_at(spot, need.field, trial.report.input) {
        if accepts(need, found.state) { continue }
        wrong.put(("{spot.site}", need.field, found.state == "missing"))
      }
    }

    reported = trial.unmet_needs().map(fault => {
      ("{fault.site}", fault.field, fault.problem is :missing(_) | :maybe_missing(_))
    })

    expect Set.of(reported) == wrong
  }
}

// The routes go by the report's list, but each arm is judged only by the arms that end before it.
test "the arms that are never taken are those that nothing can enter, in order" (seed: u64) {
  for trial in many_trials(seed) + filtering_trials(seed) {
    var is_entered = Map<Point, Bool>()
    for route in trial.routes {
      for event in route {
        :pass(gate) = event else continue
        edit is_ever_entered = is_entered.get_or_insert(:entering(gate.branch, gate.arm), false)
        if may_pass(gate, route, trial.report.input) { is_ever_entered = true }
      }
    }

    expect trial.report.never_taken.map((ArmName { branch, arm }) => Point.entering(branch, arm))
      == points_in(trial.stages).filter(point => is_entered.get(point) == false)
  }
}

test "if no route reaches the end, the fault is at a test that some route does reach" (seed: u64) {
  for trial in many_trials(seed) + filtering_trials(seed) {
    open = trial.routes.filter(route => not enters_any(route, trial.report.never_taken))
    if not trial.unmet_needs().is_empty() or open.any(route => comes_out(route)) {
      expect trial.report.faults == trial.unmet_needs()
      continue
    }

    expect trial.report.faults.size == 1
    fault = trial.report.faults[0]
    expect open.flat_map(route => route).any(event => {
      event is :pass(gate) and fault.site == :stage(gate.branch) and fault.field == gate.field
    })
  }
}

fn enters_any(route: [Event], arms: [ArmName]) -> Bool {
  arms.any((ArmName { branch, arm }) => route.has(:reach(:entering(branch, arm))))
}

test "the input rules out just what would meet a need badly without being expected" (seed: u64) {
  for trial in many_trials(seed) + filtering_trials(seed) {
    spots = trial.spots()
    for field in fields {
      expect Set.of(states_of(trial.report.input.shape(field))) == allowed_states(field, spots)
    }
  }
}

fn allowed_states(field: Str, spots: [Spot]) -> Set<Text> {
  var is_required = false, is_unwanted = false
  for spot in spots {
    need = spot.need() else continue
    for found in findings_for_any_input(spot.visits, need.field) {
      if found.past.source != :input(field) or found.expected_by is not none { continue }
      if accepts(need, found.state) { continue }
      if found.state == "missing" {
        if spot.has_only_source(need.field, field) { is_required = true }
      } else if need.must_be_missing and not found.is_tested {
        is_unwanted = true
      }
    }
  }

  var kinds = narrowing_of(field, spots).kinds
  if is_required { return Set.of(kinds) }
  if is_unwanted { kinds.clear() }
  Set.of(kinds + ["missing"])
}
