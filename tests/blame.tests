// Checks on random pipelines that each fault blames the step or branch that really causes it.
import fieldflow { Fault, Limit, Need, Point, Site }
import ./model { Event, kinds_of }
import ./spots { Past, Spot, Visit, past_of }
import ./trials { Trial, many_trials }

test "each fault blames what the model finds behind it, and they come in order" (seed: u64) {
  for trial in many_trials(seed) {
    spots = trial.spots()
    var at = 0
    for fault in trial.report.faults {
      while at < spots.size and not explains(spots[at], spots, fault, trial) { at += 1 }
      expect at < spots.size
    }
  }
}

fn explains(spot: Spot, spots: [Spot], fault: Fault, trial: Trial) -> Bool {
  need = spot.need() else return false
  if spot.site != fault.site or need.field != fault.field { return false }

  pasts = spot.pasts(need.field)
  is_always_gone = pasts.all(past => past.source is :removed(_))
  match fault.problem {
    :maybe_missing(:only_some_arms(branch)) => need.is_required and spot.visits.any(visit => {
      past_of(need.field, visit.before).source is :input(source)
        and not trial.report.input.guarantees(source)
        and has_producing_arm(branch, spot, visit, need.field)
    })
    :missing(cause) | :maybe_missing(cause) => {
      need.is_required
        and is_always_gone == (fault.problem is :missing(_))
        and pasts.any(past => past.source == :removed(cause))
    }
    :wrong_type(needed, write) => {
      needed == need.type
        and pasts.any(past => past.write == write)
        and kinds_of(write.type).any(kind => not kinds_of(needed).has(kind))
    }
    :conflict(needed, limit) => {
      needed == need.type
        and pasts.has(Past { source: :input(limit.input_field), write: none })
        and not kinds_of(limit.type).any(kind => kinds_of(needed).has(kind))
        and is_true(limit, spots)
    }
    :let_through(_, _) | :not_missing(_) => false  // No sample has a test yet.
  }
}

// Whether the field would have had some other source, and never this visit's, if the record had
// taken another arm of the branch and then gone the same way.
fn has_producing_arm(branch: Str, spot: Spot, visit: Visit, field: Str) -> Bool {
  source = past_of(field, visit.before).source
  taken = turns_from(branch, visit)
  alike = spot.visits.filter(other => {
    turns = turns_from(branch, other)
    not turns.is_empty()
      and turns[1..].all(turn => taken.all(own => own.0 != turn.0 or own == turn))
  })

  not taken.is_empty()
    and alike.group_by(other => turns_from(branch, other)[0]).any((_, visits) => {
      sources = visits.map(other => past_of(field, other.before).source)
      not sources.has(source) and sources.any(other => other is not :removed(_))
    })
}

// The (branch, arm) pairs that a visit has taken, from this branch on.
fn turns_from(branch: Str, visit: Visit) -> List<(Text, Text)> {
  var turns = List<(Text, Text)>()
  for event in visit.before {
    :reach(:entering(name, arm)) = event else continue
    if name == branch or not turns.is_empty() { turns.push((name, arm)) }
  }

  turns
}

// Whether the needs of the input's field leave just these kinds, and the limit's site was the last
// to rule one out. A need that would leave none is passed over.
fn is_true(limit: Limit, spots: [Spot]) -> Bool {
  unchanged = Past { source: :input(limit.input_field), write: none }
  var kinds: List<Text> = ["int", "other", "text"], last: Site? = none
  for spot in spots {
    need = spot.need() else continue
    left = kinds.filter(kind => kinds_of(need.type).has(kind))
    if spot.pasts(need.field).has(unchanged) and 0 < left.size < kinds.size {
      (kinds, last) = (left, spot.site)
    }
  }

  kinds == limit.type.kinds and last == limit.site
}
