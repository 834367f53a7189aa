// Checks the input and output schemas of random pipelines.
import ../model/findings { findings, findings_for_any_input, narrowing_of }
import ../model/model { Record, accepts, all_kinds, comes_out, run, states_of }
import ../model/spots { Spot }
import ./samples { fields }
import ./trials { Trial, filtering_trials, many_trials, with_field }

test "the input schema lists just the fields that something may read" (seed: u64) {
  for trial in many_trials(seed) {
    var found = Set<Text>()
    for spot in trial.spots() {
      need = spot.need() else continue
      for past in spot.pasts(need.field) {
        if past.source is :input(field) { found.add(field) }
      }
    }

    expect Set.of(trial.report.input.fields.keys()) == found
  }
}

test "whatever the input schema rules out makes some need go unmet" (seed: u64) {
  trial = Trial(seed, has_tests: false)
  fitting = trial.sights(trial.inputs()[..1])
  for field, shape in trial.report.input.fields {
    for state in all_kinds + ["missing"] {
      if states_of(shape).has(state) { continue }
      sights = trial.sights([with_field(trial.inputs()[0], field, state)])
      expect any at, sight in sights {
        (sight.is_missing() and not fitting[at].is_missing())
          or (sight.is_mistyped() and not fitting[at].is_mistyped())
      }
    }
  }
}

test "the input rules out just what would meet a need badly without being expected" (seed: u64) {
  for trial in many_trials(seed) + filtering_trials(seed) {
    spots = trial.spots()
    for field in fields {
      expect Set.of(states_of(trial.report.input.shape(field))) == allowed_states(field, spots)
    }
  }
}

fn allowed_states(field: Str, spots: [Spot]) -> Set<Text> {
  var is_required = false, is_unwanted = false
  for spot in spots {
    need = spot.need() else continue
    for found in findings_for_any_input(spot.visits, need.field) {
      if found.past.source != :input(field) or found.expected_by is not none { continue }
      if accepts(need, found.state) { continue }
      if found.state == "missing" {
        if spot.has_only_source(need.field, field) { is_required = true }
      } else if need.must_be_missing and not found.is_tested {
        is_unwanted = true
      }
    }
  }

  var kinds = narrowing_of(field, spots).kinds
  if is_required { return Set.of(kinds) }
  if is_unwanted { kinds.clear() }
  Set.of(kinds + ["missing"])
}

test "the output schema allows exactly what can come out" (seed: u64) {
  trial = Trial(seed, has_tests: false)
  outcomes = trial.outcomes(trial.inputs()).filter(outcome => not outcome.has_stopped)
  for field in fields {
    found: List<Text> = outcomes.map(outcome => outcome.record.get(field)?.kind else "missing")
    expect Set.of(found) == Set.of(states_of(trial.report.output.shape(field)))
  }

  expect not trial.report.input.fields.has("extra") and not trial.report.output.fields.has("extra")
}

test "the output schema allows just what each field's own tests let out" (seed: u64) {
  for trial in many_trials(seed) + filtering_trials(seed) {
    routes = trial.routes.filter(route => comes_out(route))
    for field in fields {
      found = routes.flat_map(route => findings(field, route, trial.report.input))
      var states = Set.of(found.map(finding => finding.state))
      if states.has("other") { states.extend(all_kinds) }  // There's no "anything but".
      if states.is_empty() { states.add("missing") }       // Nor is there "nothing": see NOTES.md.
      expect Set.of(states_of(trial.report.output.shape(field))) == states
    }
  }
}

test "a real record comes out as promised, and enters no arm that's never taken" (seed: u64) {
  trial = Trial(seed)
  for outcome in trial.outcomes(trial.inputs()) {
    expect not outcome.admitted_to.any(arm => trial.report.never_taken.has(arm))
    if not outcome.is_real or outcome.has_stopped { continue }
    for field in fields {
      state = outcome.record.get(field)?.kind else "missing"
      expect states_of(trial.report.output.shape(field)).has(state)
    }
  }
}

// The other tests take their inputs from the report, so they'd let it demand a field that only some
// arms produce, and then guarantee it. This one works out for itself what the input has to have.
test "a field is guaranteed exactly if it comes out of the least input on every route" (seed: u64) {
  for trial in many_trials(seed, has_tests: false) {
    spots = trial.spots()
    var least = Record()
    for field in fields {
      is_only_source = spots.any(spot => {
        spot.need() is some(need) and need.is_required and spot.has_only_source(need.field, field)
      })

      expect trial.report.input.guarantees(field) == is_only_source
      if is_only_source { least = with_field(least, field, "other") }
    }

    outputs = trial.routes
      .filter(route => comes_out(route))
      .map(route => run(route, least, 0, Map()).record)
    for field in fields {
      expect trial.report.output.guarantees(field) == outputs.all(output => output.has(field))
    }
  }
}
