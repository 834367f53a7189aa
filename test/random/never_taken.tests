// Checks which arms of random pipelines are never taken, and the fault if that leaves no way out.
import fieldflow { ArmName, Point }
import ../model/findings { may_pass }
import ../model/model { Event, comes_out, points_in }
import ./trials { filtering_trials, many_trials }

// The routes go by the report's list, but each arm is judged only by the arms that end before it.
test "the arms that are never taken are those that nothing can enter, in order" (seed: u64) {
  for trial in many_trials(seed) + filtering_trials(seed) {
    var is_entered = Map<Point, Bool>()
    for route in trial.routes {
      for event in route {
        :pass(gate) = event else continue
        edit is_ever_entered = is_entered.get_or_insert(:entering(gate.branch, gate.arm), false)
        if may_pass(gate, route, trial.report.input) { is_ever_entered = true }
      }
    }

    expect trial.report.never_taken.map((ArmName { branch, arm }) => Point.entering(branch, arm))
      == points_in(trial.stages).filter(point => is_entered.get(point) == false)
  }
}

test "if no route reaches the end, the fault is at a test that some route does reach" (seed: u64) {
  for trial in many_trials(seed) + filtering_trials(seed) {
    open = trial.routes.filter(route => not enters_any(route, trial.report.never_taken))
    if not trial.unmet_needs().is_empty() or open.any(route => comes_out(route)) {
      expect trial.report.faults == trial.unmet_needs()
      continue
    }

    expect trial.report.faults.size == 1
    fault = trial.report.faults[0]
    expect open.flat_map(route => route).any(event => {
      event is :pass(gate) and fault.site == :stage(gate.branch) and fault.field == gate.field
    })
  }
}

fn enters_any(route: [Event], arms: [ArmName]) -> Bool {
  arms.any((ArmName { branch, arm }) => route.has(:reach(:entering(branch, arm))))
}
