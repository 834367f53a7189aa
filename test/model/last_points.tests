// The model's view of where each field stops being needed. Like model.tests, it calls none of the
// analysis, and it takes only the input's schema from a trial's report.
import fieldflow { Point, Stage }
import ../random/trials { Trial }
import ./findings { findings }
import ./model { Event, is_read, points_in }
import ./spots { is_at }

pub fn dead_weight(trial: Trial) -> List<Text> {
  trial.input_fields.filter(field => not is_read_after(:start, field, trial))
}

pub fn is_last(point: Point, field: Str, trial: Trial) -> Bool {
  match point {
    :start => {
      (is_deleted_from_input(field, trial) or trial.input_fields.has(field))
        and not is_read_after(point, field, trial)
    }
    :after(name) => {
      events_of(name, trial).any(event => reads_or_sets(event, field))
        and (is_just_removed(point, field, trial) or not is_read_after(point, field, trial))
    }
    :entering(branch, _) => {
      is_needed_by_branch = events_of(branch, trial).any(event => reads_or_sets(event, field))
        or points_in(trial.stages).any(other => {
          other is :entering(name, _) and name == branch and is_read_after(other, field, trial)
        })

      is_needed_by_branch
        and is_mentioned_by(branch, field, trial.stages)
        and not is_read_after(point, field, trial)
    }
    :end => trial.routes.any(route => {
      is_read(field, route.filter(event => event == :stop or is_at(:output, event)), trial.request)
        and findings(field, route, trial.report.input).any(found => found.state != "missing")
    })
  }
}

fn is_mentioned_by(name: Str, field: Str, stages: [Stage]) -> Bool {
  stages.any(stage => {
    :branch(branch) = stage else return false
    if branch.name == name { return mentions(stage, field) }
    branch.arms.any(arm => is_mentioned_by(name, field, arm.stages))
  })
}

fn mentions(stage: Stage, field: Str) -> Bool {
  match stage {
    :step(step) => step.actions.any(action => {
      action == :delete(field) or reads_or_sets(:act(step, action), field)
    })
    :branch(branch) => {
      branch.needs.any(need => need.field == field)
        or branch.arms.any(arm => arm.stages.any(inner => mentions(inner, field)))
    }
  }
}

fn is_read_after(point: Point, field: Str, trial: Trial) -> Bool {
  trial.routes.any(route => {
    route.find(:reach(point)) is some(at) and is_read(field, route[at..], trial.request)
  })
}

fn is_deleted_from_input(field: Str, trial: Trial) -> Bool {
  trial.spots().any(spot => {
    spot.event is :act(_, :delete(name)) and name == field and spot.has_only_source(field, field)
  })
}

// A rename counts as setting its new name even if it has nothing to move, since a drop may name a
// field that isn't there.
pub fn is_just_removed(point: Point, field: Str, trial: Trial) -> Bool {
  :after(stage) = point else return false
  for event in reverse events_of(stage, trial) {
    if event is :act(_, :add(name, _) | :rename(_, name)) and name == field { return false }
    if event is :act(_, :rename(need, _)) and need.field == field { return true }
    if event is :act(_, :delete(name)) and name == field { return true }
  }

  false
}

fn events_of(stage: Str, trial: Trial) -> List<Event> {
  for route in trial.routes {
    events = route.filter(event => is_at(:stage(stage), event))
    if not events.is_empty() { return events }
  }

  []
}

fn reads_or_sets(event: Event, field: Str) -> Bool {
  match event {
    :look(_, need) | :act(_, :read(need) | :change(need, _)) => need.field == field
    :act(_, :rename(need, to)) => need.field == field or to == field
    :act(_, :add(target, _)) => target == field
    :act(_, :delete(_)) | :reach(_) | :pass(_) | :leave(_) | :stop => false
  }
}
