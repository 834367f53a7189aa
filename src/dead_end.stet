// Finds the test to blame if every route to the end goes through an arm that's never taken.
import ./faults { Fault }
import ./pipeline { ArmName, Branch, Stage }
import ./routes { branch_has_dead_end, branch_has_route, has_dead_end, has_route }

pub fn find(stages: [Stage], never_taken: [ArmName]) -> Fault? {
  claim (result is none) == has_route(stages, SpecSet.of(never_taken))
  claim if result is some(fault) {
    fault.problem is :nothing_comes_out and has_dead_end(stages, SpecSet.of(never_taken), fault)
  }

  find_in_stages(stages, Set.of(never_taken))
}

// The first stage that blocks every route is blamed, since no record reaches the later ones.
fn find_in_stages(stages: [Stage], closed: Set<ArmName>) -> Fault? {
  claim (result is none) == has_route(stages, SpecSet.of(closed.keys()))
  claim if result is some(fault) {
    fault.problem is :nothing_comes_out and has_dead_end(stages, SpecSet.of(closed.keys()), fault)
  }

  for stage in stages {
    :branch(branch) = stage else continue
    if find_in_branch(branch, closed) is some(fault) { return fault }
  }

  none
}

fn find_in_branch(branch: Branch, closed: Set<ArmName>) -> Fault? {
  claim (result is none) == branch_has_route(branch, SpecSet.of(closed.keys()))
  claim if result is some(fault) {
    fault.problem is :nothing_comes_out
      and branch_has_dead_end(branch, SpecSet.of(closed.keys()), fault)
  }

  tested = branch.tested_field()
  var first_inside: Fault? = none
  for arm in branch.arms {
    if arm.stops { continue }
    if tested is not none and closed.has(ArmName { branch: branch.name, arm: arm.name }) {
      continue
    }

    inside = find_in_stages(arm.stages, closed) else return none
    if first_inside is none { first_inside = inside }
  }

  if first_inside is not none { return first_inside }
  field = tested else panic("an ordinary branch has an arm that carries on")
  Fault { site: :stage(branch.name), field, problem: :nothing_comes_out }
}
