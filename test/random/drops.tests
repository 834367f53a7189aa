// Checks the drops and last points of random pipelines.
import fieldflow { Point }
import ../helpers { report_on }
import ../model/last_points { dead_weight, is_just_removed, is_last }
import ../model/model { is_read, points_in, run, wants_all }
import ./trials { Trial, listed_trials, many_trials }

test "making every suggested drop alters nothing that's read or requested" (seed: u64) {
  trial = Trial(seed)
  expect_harmless(trial.report.drops, trial)
}

test "making the drops for a list alters nothing that's read or requested" (seed: u64) {
  trial = listed_trials(seed)[0]
  expect_harmless(trial.report.drops, trial)
}

test "dropping each field at its last points alters nothing that's read or requested" (seed: u64) {
  trial = Trial(seed)
  var drops = Map<Point, List<Text>>()
  for field, points in trial.report.last_needed {
    for point in points { drops.get_or_insert(point, []).push(field) }
  }

  expect_harmless(drops, trial)  // No route reaches :end, so nothing is dropped there.
}

// Runs every input along every route, with and without the drops. No step mentions "extra".
fn expect_harmless(drops: Map<Point, List<Text>>, trial: Trial) {
  for route in trial.routes {
    for input in trial.inputs() {
      plain = run(route, input, 0, Map())
      trimmed = run(route, input, 0, drops)
      expect trimmed.sights == plain.sights
      expect trial.input_fields.has("extra") or trimmed.record.get("extra") == input.get("extra")
      if wants_all(trial.request, route) { expect trimmed.record == plain.record }
    }
  }
}

test "the last points and the drops are exactly the model's, in order" (seed: u64) {
  for trial in many_trials(seed) + listed_trials(seed) {
    points = [Point.start] + points_in(trial.stages) + [Point.end]
    expect trial.report.drops.keys() == points.filter(point => trial.report.drops.has(point))
    var known = trial.report.output.fields.keys()
    for field in dead_weight(trial) { known.push_unique(field) }
    expect trial.report.last_needed.keys() == known
    expect trial.report.drops.all((_, dropped) => dropped.all(field => known.has(field)))
    for field, found in trial.report.last_needed {
      expect found == points.filter(point => is_last(point, field, trial))
      expect points.filter(point => (trial.report.drops.get(point) else []).has(field))
        == found.filter(point => point != :end and not is_just_removed(point, field, trial))
    }
  }
}

test "a list adds its dead weight to the drops at the start, and changes no more" (seed: u64) {
  for trial in listed_trials(seed) {
    var expected = report_on(trial.stages, trial.request)
    for field in dead_weight(trial) {
      edit at_start = expected.drops.get_or_insert(:start, [])
      if at_start.has(field) { continue }
      at_start.push(field)
      expected.last_needed.get_or_insert(field, []).insert(0, :start)
    }

    expect trial.report == expected
  }
}

test "no suggested drop could be made one point sooner" (seed: u64) {
  trial = Trial(seed)
  for point, dropped in trial.report.drops {
    if point == :start { continue }
    route = trial.routes.first_where(route => route.has(:reach(point))) else panic("no such point")
    at = route.find(:reach(point)) else panic("it's on this route")
    before = route[..at].find_last_where(event => event is :reach(_)) else panic("no start")
    for field in dropped {
      is_set = route[before..at].any(event => {
        event is :act(_, :add(target, _) | :rename(_, target)) and target == field
      })

      expect is_set or trial.routes.any(other => {
        other.find(route[before]) is some(from) and is_read(field, other[from..], trial.request)
      })
    }
  }
}
