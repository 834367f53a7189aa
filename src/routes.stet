// Which routes through a pipeline are left if some of its tests' arms are closed. Nothing here is
// compiled, or calls the analysis.
import ./faults { Fault }
import ./meaning { Choices, Record, State, avoids, lets_nothing_out, reach, run, run_stages }
import ./pipeline { Arm, ArmName, Branch, Request, Stage }
import ./schema { Schema }

// Whether some route gets past the stages without entering a closed arm.
pub spec fn has_route(stages: [Stage], closed: Set<ArmName>) -> Bool {
  every stage in stages {
    if stage is :branch(branch) { branch_has_route(branch, closed) }
  }
}

pub spec fn branch_has_route(branch: Branch, closed: Set<ArmName>) -> Bool {
  any arm in branch.arms {
    leads_on(branch, arm, closed) and has_route(arm.stages, closed)
  }
}

pub spec fn leads_on(branch: Branch, arm: Arm, closed: Set<ArmName>) -> Bool {
  is_closed =
    branch.tested_field() is not none and closed.has(ArmName { branch: branch.name, arm: arm.name })
  not arm.stops and not is_closed
}

// Whether the fault names a test and its field, where every arm of that test stops or is closed,
// and no arm around it does or is.
pub spec fn has_dead_end(stages: [Stage], closed: Set<ArmName>, fault: Fault) -> Bool {
  any stage in stages {
    stage is :branch(branch) and branch_has_dead_end(branch, closed, fault)
  }
}

pub spec fn branch_has_dead_end(branch: Branch, closed: Set<ArmName>, fault: Fault) -> Bool {
  is_named = fault.site == :stage(branch.name) and branch.tested_field() == fault.field
  (is_named and every arm in branch.arms { not leads_on(branch, arm, closed) })
    or any arm in branch.arms {
      leads_on(branch, arm, closed) and has_dead_end(arm.stages, closed, fault)
    }
}

// A record that comes out without entering a closed arm has found a route.
pub proof fn records_need_a_route(
  stages: [Stage],
  request: Request,
  input: Schema,
  closed: Set<ArmName>,
) {
  require avoids(stages, request, input, closed.keys())
  claim has_route(stages, closed) or lets_nothing_out(stages, request, input)

  prove every record: Record {
    every choices: Choices {
      if is_on_course(run(stages, request, record, choices), closed) { has_route(stages, closed) }
    }
  } by {
    stages_have_route(stages, closed, choices, reach(:start, choices, State { record, sights: [] }))
  }
}

spec fn is_on_course(state: State, closed: Set<ArmName>) -> Bool {
  state.fate == :going and every arm in state.test_arms { not closed.has(arm) }
}

proof fn stages_have_route(stages: [Stage], closed: Set<ArmName>, choices: Choices, state: State) {
  claim if is_on_course(run_stages(stages, choices, state), closed) {
    is_on_course(state, closed) and has_route(stages, closed)
  }

  if not stages.is_empty() {
    earlier = stages[..stages.size - 1]
    stages_have_route(earlier, closed, choices, state)
  }
}
