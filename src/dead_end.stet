// Finds the test to blame if every route to the end goes through an arm that's never taken.
import ./faults { Fault }
import ./pipeline { ArmName, Branch, Stage }
import ./routes { branch_has_dead_end, branch_has_route, has_dead_end, has_route }

// The first stage that blocks every route is blamed, since no record reaches the later ones.
pub fn find(stages: [Stage], never_taken: Set<ArmName>) -> Fault? {
  claim (result is none) == has_route(stages, never_taken)
  claim if result is some(fault) {
    fault.problem is :nothing_comes_out and has_dead_end(stages, never_taken, fault)
  }

  for stage in stages {
    :branch(branch) = stage else continue
    if find_in_branch(branch, never_taken) is some(fault) { return fault }
  }

  none
}

fn find_in_branch(branch: Branch, never_taken: Set<ArmName>) -> Fault? {
  claim (result is none) == branch_has_route(branch, never_taken)
  claim if result is some(fault) {
    fault.problem is :nothing_comes_out and branch_has_dead_end(branch, never_taken, fault)
  }

  tested = branch.tested_field()
  var first_inside: Fault? = none
  for arm in branch.arms {
    if arm.stops { continue }
    if tested is not none and never_taken.has(ArmName { branch: branch.name, arm: arm.name }) {
      continue
    }

    inside = find(arm.stages, never_taken) else return none
    if first_inside is none { first_inside = inside }
  }

  if first_inside is not none { return first_inside }
  field = tested else panic("an ordinary branch has an arm that carries on")
  Fault { site: :stage(branch.name), field, problem: :nothing_comes_out }
}
