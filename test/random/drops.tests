import fieldflow { Point, Stage, adds, deletes, int, optional, reads_if_present, step }
import ../model/findings { findings }
import ../helpers { report_on, sometimes }
import ../model/model { Event, is_read, points_in, run, wants_all }
import ../model/spots { is_at }
import ./trials { Trial, listed_trials, many_trials }

test "a requested field is needed at the end, even if it's optional" {
  stages = [sometimes("s", [adds("a", int)]), step("t", [reads_if_present("a")])]
  expect report_on(stages, :only([optional("a")])).last_needed["a"]
    == [:entering("s?", "yes"), :end]

  expect report_on(stages).last_needed["a"] == [:entering("s?", "yes"), :end]
  expect report_on([], :only([optional("a")])).last_needed["a"] == [:end]
}

test "a requested field that never comes out isn't needed at the end" {
  expect report_on([step("s", [deletes("a")])], :only([optional("a")])).last_needed["a"] == [:start]
}

test "dropping each field at its last points alters nothing that's read or requested" (seed: u64) {
  trial = Trial(seed)
  var drops = Map<Point, List<Text>>()
  for field, points in trial.report.last_needed {
    for point in points { drops.get_or_insert(point, []).push(field) }
  }

  for route in trial.routes {
    for input in trial.inputs() {
      plain = run(route, input, 0, Map())
      trimmed = run(route, input, 0, drops)  // No route reaches :end, so nothing is dropped there.
      expect trimmed.sights == plain.sights
      if wants_all(trial.request, route) { expect trimmed.record == plain.record }
    }
  }
}

test "the last points and the drops are exactly the model's, in order" (seed: u64) {
  for trial in many_trials(seed) + listed_trials(seed) {
    points = [Point.start] + points_in(trial.stages) + [Point.end]
    expect trial.report.drops.keys() == points.filter(point => trial.report.drops.has(point))
    var known = trial.report.output.fields.keys()
    for field in dead_weight(trial) { known.push_unique(field) }
    expect trial.report.last_needed.keys() == known
    expect trial.report.drops.all((_, dropped) => dropped.all(field => known.has(field)))
    for field, found in trial.report.last_needed {
      expect found == points.filter(point => is_last(point, field, trial))
      expect points.filter(point => (trial.report.drops.get(point) else []).has(field))
        == found.filter(point => point != :end and not is_just_removed(point, field, trial))
    }
  }
}

test "a list adds its dead weight to the drops at the start, and changes no more" (seed: u64) {
  for trial in listed_trials(seed) {
    var expected = report_on(trial.stages, trial.request)
    for field in dead_weight(trial) {
      edit at_start = expected.drops.get_or_insert(:start, [])
      if at_start.has(field) { continue }
      at_start.push(field)
      expected.last_needed.get_or_insert(field, []).insert(0, :start)
    }

    expect trial.report == expected
  }
}

fn dead_weight(trial: Trial) -> List<Text> {
  trial.input_fields.filter(field => not is_read_after(:start, field, trial))
}

fn is_last(point: Point, field: Str, trial: Trial) -> Bool {
  match point {
    :start => {
      (is_deleted_from_input(field, trial) or trial.input_fields.has(field))
        and not is_read_after(point, field, trial)
    }
    :after(name) => {
      events_of(name, trial).any(event => reads_or_sets(event, field))
        and (is_just_removed(point, field, trial) or not is_read_after(point, field, trial))
    }
    :entering(branch, _) => {
      is_needed_by_branch = events_of(branch, trial).any(event => reads_or_sets(event, field))
        or points_in(trial.stages).any(other => {
          other is :entering(name, _) and name == branch and is_read_after(other, field, trial)
        })

      is_needed_by_branch
        and is_mentioned_by(branch, field, trial.stages)
        and not is_read_after(point, field, trial)
    }
    :end => trial.routes.any(route => {
      is_read(field, route.filter(event => event == :stop or is_at(:output, event)), trial.request)
        and findings(field, route, trial.report.input).any(found => found.state != "missing")
    })
  }
}

fn is_mentioned_by(name: Str, field: Str, stages: [Stage]) -> Bool {
  stages.any(stage => {
    :branch(branch) = stage else return false
    if branch.name == name { return mentions(stage, field) }
    branch.arms.any(arm => is_mentioned_by(name, field, arm.stages))
  })
}

fn mentions(stage: Stage, field: Str) -> Bool {
  match stage {
    :step(step) => step.actions.any(action => {
      action == :delete(field) or reads_or_sets(:act(step, action), field)
    })
    :branch(branch) => {
      branch.needs.any(need => need.field == field)
        or branch.arms.any(arm => arm.stages.any(inner => mentions(inner, field)))
    }
  }
}

fn is_read_after(point: Point, field: Str, trial: Trial) -> Bool {
  trial.routes.any(route => {
    route.find(:reach(point)) is some(at) and is_read(field, route[at..], trial.request)
  })
}

fn is_deleted_from_input(field: Str, trial: Trial) -> Bool {
  trial.spots().any(spot => {
    spot.event is :act(_, :delete(name)) and name == field and spot.has_only_source(field, field)
  })
}

// A rename counts as setting its new name even if it has nothing to move, since a drop may name a
// field that isn't there.
fn is_just_removed(point: Point, field: Str, trial: Trial) -> Bool {
  :after(stage) = point else return false
  for event in reverse events_of(stage, trial) {
    if event is :act(_, :add(name, _) | :rename(_, name)) and name == field { return false }
    if event is :act(_, :rename(need, _)) and need.field == field { return true }
    if event is :act(_, :delete(name)) and name == field { return true }
  }

  false
}

fn events_of(stage: Str, trial: Trial) -> List<Event> {
  for route in trial.routes {
    events = route.filter(event => is_at(:stage(stage), event))
    if not events.is_empty() { return events }
  }

  []
}

fn reads_or_sets(event: Event, field: Str) -> Bool {
  match event {
    :look(_, need) | :act(_, :read(need) | :change(need, _)) => need.field == field
    :act(_, :rename(need, to)) => need.field == field or to == field
    :act(_, :add(target, _)) => target == field
    :act(_, :delete(_)) | :reach(_) | :pass(_) | :leave(_) | :stop => false
  }
}
