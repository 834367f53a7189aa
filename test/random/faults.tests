// Checks where random pipelines have faults. blame.tests checks what each one blames.
import ../model/findings { findings_at }
import ../model/model { accepts }
import ./trials { Trial, filtering_trials, many_trials }

test "with no faults, a real record finds an arm at every test, and meets every need" (seed: u64) {
  trial = Trial(seed)
  if not trial.unmet_needs().is_empty() { return }
  real = trial.outcomes(trial.inputs()).filter(outcome => outcome.is_real or outcome.is_stranded)
  expect not real.is_empty()
  for outcome in real {
    expect not outcome.is_stranded
    expect not outcome.sights.any(sight => sight.is_missing() or sight.is_mistyped())
  }
}

test "there's a fault exactly where some record goes wrong" (seed: u64) {
  trial = Trial(seed, has_tests: false)
  var happened = Set<Text>()
  for sight in trial.sights(trial.inputs()) {
    if sight.is_missing() { happened.add("{sight.site} lacks {sight.need.field}") }
    if sight.is_mistyped() { happened.add("{sight.site} can't use {sight.need.field}") }
  }

  reported = trial.report.faults.map(fault => match fault.problem {
    :missing(_) | :maybe_missing(_) => "{fault.site} lacks {fault.field}"
    :wrong_type(_, _) | :conflict(_, _) | :let_through(_, _) | :not_missing(_) =>
      "{fault.site} can't use {fault.field}"
    :nothing_comes_out => "{fault}"
  })

  expect Set.of(reported) == happened
}

test "there's a fault exactly where its field's own tests let something wrong in" (seed: u64) {
  for trial in many_trials(seed) + filtering_trials(seed) {
    var wrong = Set<(Text, Text, Bool)>()
    for spot in trial.spots() {
      need = spot.need() else continue
      for found in findings_at(spot, need.field, trial.report.input) {
        if accepts(need, found.state) { continue }
        wrong.put(("{spot.site}", need.field, found.state == "missing"))
      }
    }

    reported = trial.unmet_needs().map(fault => {
      ("{fault.site}", fault.field, fault.problem is :missing(_) | :maybe_missing(_))
    })

    expect Set.of(reported) == wrong
  }
}
