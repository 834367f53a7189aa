// Checks on random pipelines that each fault blames the step or branch that really causes it.
import fieldflow { Fault, Limit, Need, Point, Site, Source }
import ../model/findings { Finding, findings, findings_at, findings_for_any_input, narrowing_of }
import ../model/model { Event, accepts, kinds_of }
import ../model/spots { Spot, Visit, past_of }
import ./trials { Trial, filtering_trials, many_trials }

test "each fault blames what the model finds behind it, and they come in order" (seed: u64) {
  for trial in many_trials(seed) + filtering_trials(seed) {
    spots = trial.spots()
    var at = 0
    for fault in trial.unmet_needs() {
      while at < spots.size and not explains(spots[at], spots, fault, trial) { at += 1 }
      expect at < spots.size
    }
  }
}

fn explains(spot: Spot, spots: [Spot], fault: Fault, trial: Trial) -> Bool {
  need = spot.need() else return false
  if spot.site != fault.site or need.field != fault.field { return false }

  all_found = findings_at(spot, need.field, trial.report.input)
  wrong = all_found.filter(found => not accepts(need, found.state))
  values = wrong.filter(found => found.state != "missing")
  is_always_gone = all_found.all(found => found.cause() is not none)
  match fault.problem {
    :maybe_missing(:only_some_arms(branch)) => need.is_required and spot.visits.any(visit => {
      findings(need.field, visit.before, trial.report.input)
          .any(found => { found.state == "missing" and found.cause() is none })
        and has_producing_arm(branch, spot, visit, need.field)
    })
    :missing(cause) | :maybe_missing(cause) => {
      is_always_gone == (fault.problem is :missing(_))
        and wrong.any(found => found.cause() == cause)
    }
    :wrong_type(needed, write) => {
      needed == need.type and values.any(found => comes_from(found, :written(write)))
    }
    :conflict(needed, limit) => {
      arriving = all_found.filter(found => {
        found.state != "missing" and comes_from(found, :input(limit.input_field))
      })

      needed == need.type
        and not arriving.is_empty()
        and not arriving.any(found => accepts(need, found.state))
        and is_true(limit, spots)
    }
    :let_through(needed, expected) => {
      passed = values.filter(found => comes_from(found, :expected(expected.branch)))
      needed == need.type
        and kinds_of(expected.type).all(kind => passed.any(found => found.state == kind))
    }
    :not_missing(source) => need.must_be_missing and values.any(found => comes_from(found, source))
    :nothing_comes_out => false
  }
}

fn comes_from(found: Finding, source: Source) -> Bool {
  match source {
    :written(write) => found.past.write == write
    :input(field) => found.input_field() == field and found.expected_by is none
    :expected(branch) => found.input_field() is not none and found.expected_by == branch
  }
}

// Whether the field would have had some other source, and never this visit's without a test
// seeing it, if the record had taken another arm of the branch and then gone the same way.
fn has_producing_arm(branch: Str, spot: Spot, visit: Visit, field: Str) -> Bool {
  source = past_of(field, visit.before).source
  taken = turns_from(branch, visit)
  alike = spot.visits.filter(other => {
    turns = turns_from(branch, other)
    not turns.is_empty()
      and turns[1..].all(turn => taken.all(own => own.0 != turn.0 or own == turn))
  })

  not taken.is_empty()
    and alike.group_by(other => turns_from(branch, other)[0]).any((_, visits) => {
      sources = visits.map(other => past_of(field, other.before).source)
      all_found = findings_for_any_input(visits, field)
      all_found.all(found => found.is_tested or found.past.source != source)
        and sources.any(other => other is not :removed(_) and other != source)
    })
}

// The (branch, arm) pairs that a visit has taken, from this branch on.
fn turns_from(branch: Str, visit: Visit) -> List<(Text, Text)> {
  var turns = List<(Text, Text)>()
  for event in visit.before {
    :reach(:entering(name, arm)) = event else continue
    if name == branch or not turns.is_empty() { turns.push((name, arm)) }
  }

  turns
}

// Whether the needs of the input's field leave just these kinds, and the limit's site was the last
// to rule one out.
fn is_true(limit: Limit, spots: [Spot]) -> Bool {
  narrowing = narrowing_of(limit.input_field, spots)
  narrowing.kinds.sorted() == limit.type.kinds and narrowing.last == limit.site
}
