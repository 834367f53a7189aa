// Which routes through a pipeline are left if some of its tests' arms are closed. Nothing here is
// compiled, or calls the analysis.
import ./pipeline { Arm, ArmName, Branch, Stage }

// Whether some route gets past the stages without entering a closed arm.
pub spec fn has_route(stages: [Stage], closed: [ArmName]) -> Bool {
  every stage in stages {
    if stage is :branch(branch) { branch_has_route(branch, closed) }
  }
}

pub spec fn branch_has_route(branch: Branch, closed: [ArmName]) -> Bool {
  any arm in branch.arms { leads_on(branch, arm, closed) and has_route(arm.stages, closed) }
}

pub spec fn leads_on(branch: Branch, arm: Arm, closed: [ArmName]) -> Bool {
  is_closed = branch.is_test and closed.has(ArmName { branch: branch.name, arm: arm.name })
  not arm.stops and not is_closed
}
