// Why the backward pass only drops fields that liveness.stet says are unneeded.

part of demand

pub spec fn LastPoint.is_harmless(
  self,
  stages: [Stage],
  request: Request,
  input_fields: [Text],
) -> Bool {
  every field in @to_drop + @removed { may_drop(stages, request, input_fields, @point, field) }
}

// Whether this drops just those of the input's fields that are unneeded from the start.
pub spec fn LastPoint.trims_input(
  self,
  stages: [Stage],
  request: Request,
  input_fields: [Text],
) -> Bool {
  @point == :start and @removed.is_empty() and every field: Text {
    @to_drop.has(field) == (input_fields.has(field) and not needed_at_start(stages, request, field))
  }
}

spec fn LastPoint.leaves_start_alone(self) -> Bool {
  @point != :start or (@to_drop.is_empty() and @removed.is_empty())
}

// Whether one of the points trims the input, and nothing else is dropped at the start.
pub spec fn start_is_exact(
  last_points: [LastPoint],
  stages: [Stage],
  request: Request,
  input_fields: [Text],
) -> Bool {
  (any last in last_points { last.trims_input(stages, request, input_fields) })
    and every last in last_points {
      last.leaves_start_alone() or last.trims_input(stages, request, input_fields)
    }
}

// Whether these are the demands before the stages, given those after them.
spec fn Demands.precedes(self, stages: [Stage], after: Demands) -> Bool {
  every field: Text {
    @is_needed(field) == needed_by_stages(stages, field, after.is_needed(field))
  }
}

spec fn Demands.precedes_stage(self, stage: Stage, after: Demands) -> Bool {
  every field: Text {
    @is_needed(field) == needed_by_stage(stage, field, after.is_needed(field))
  }
}

spec fn Demands.precedes_arm(self, arm: Arm, after: Demands) -> Bool {
  every field: Text {
    @is_needed(field)
      == needed_by_stages(arm.stages, field, after.is_needed(field) and not arm.stops)
  }
}

// Whether these are the demands at the end of the arm, given those past its branch.
spec fn Demands.ends(self, arm: Arm, after: Demands) -> Bool {
  every field: Text {
    @on(field) == if arm.stops { Demand.unneeded } else { after.on(field) }
  }
}

// Whether the point is a place inside the stages, where none of its fields is needed.
spec fn LastPoint.is_safe(self, stages: [Stage], after: Demands) -> Bool {
  every field in @to_drop + @removed {
    mentions(stages, field) and spare_places(stages, @point, field, after.is_needed(field)) > 0
  }
}

spec fn LastPoint.is_safe_in_stage(self, stage: Stage, after: Demands) -> Bool {
  every field in @to_drop + @removed {
    stage_mentions(stage, field)
      and stage_spare_places(stage, @point, field, after.is_needed(field)) > 0
  }
}

spec fn adds_safe_drops(
  earlier: [LastPoint],
  last_points: [LastPoint],
  stages: [Stage],
  after: Demands,
) -> Bool {
  every last in last_points { earlier.has(last) or last.is_safe(stages, after) }
}

spec fn stage_adds_safe_drops(
  earlier: [LastPoint],
  last_points: [LastPoint],
  stage: Stage,
  after: Demands,
) -> Bool {
  every last in last_points { earlier.has(last) or last.is_safe_in_stage(stage, after) }
}

// Whether these demands sum up the stages from `at` on, so that only the earlier ones are left.
spec fn Demands.is_partway(self, stages: [Stage], at: Int, after: Demands) -> Bool {
  require 0 <= at <= stages.size

  every field: Text {
    needed_by_stages(stages[..at], field, @is_needed(field))
        == needed_by_stages(stages, field, after.is_needed(field))
      and every point: Point {
        spare_places(stages[..at], point, field, @is_needed(field))
          <= spare_places(stages, point, field, after.is_needed(field))
      }
  }
}

spec fn Demands.matches(self, other: Demands, branch: Branch) -> Bool {
  every field: Text {
    if branch_mentions(branch, field) { @is_needed(field) == other.is_needed(field) }
  }
}

spec fn is_joined(
  before: Demands,
  starts: [Demands],
  fields: Set<Text>,
  needs: [Need],
  after: Demands,
) -> Bool {
  every field: Text {
    is_needed_later = if fields.has(field) {
      any start in starts { start.is_needed(field) }
    } else {
      after.is_needed(field)
    }

    before.is_needed(field) == (is_needed_later or any need in needs { need.field == field })
  }
}

proof fn one_stage_back(
  before: Demands,
  middle: Demands,
  after: Demands,
  stages: [Stage],
  at: Int,
  earlier: [LastPoint],
  last_points: [LastPoint],
) {
  require 0 <= at < stages.size
  require middle.is_partway(stages, at + 1, after), before.precedes_stage(stages[at], middle)
  require stage_adds_safe_drops(earlier, last_points, stages[at], middle)
  claim before.is_partway(stages, at, after)
  claim adds_safe_drops(earlier, last_points, stages, after)
}

proof fn arms_are_joined(
  before: Demands,
  starts: [Demands],
  end: Demands,
  after: Demands,
  branch: Branch,
  fields: Set<Text>,
) {
  require starts.size == branch.arms.size, has_way_on(branch), end.matches(after, branch)
  require every field: Text { fields.has(field) == branch_mentions(branch, field) }
  require every i in 0..starts.size { starts[i].precedes_arm(branch.arms[i], end) }
  require is_joined(before, starts, fields, branch.needs, after)
  claim before.precedes_stage(:branch(branch), after)

  prove every field: Text {
    before.is_needed(field) == needed_by_stage(:branch(branch), field, after.is_needed(field))
  } by {
    if not fields.has(field) {
      stage_ignores(:branch(branch), field, after.is_needed(field))
    }
  }
}

proof fn arm_drops_are_safe(
  branch: Branch,
  at: Int,
  arm_end: Demands,
  end: Demands,
  after: Demands,
  earlier: [LastPoint],
  last_points: [LastPoint],
) {
  require 0 <= at < branch.arms.size, end.matches(after, branch)
  require arm_end.ends(branch.arms[at], end)
  require adds_safe_drops(earlier, last_points, branch.arms[at].stages, arm_end)
  claim stage_adds_safe_drops(earlier, last_points, :branch(branch), after)
}

proof fn entry_drop_is_safe(
  branch: Branch,
  at: Int,
  start: Demands,
  end: Demands,
  after: Demands,
  last: LastPoint,
) {
  require 0 <= at < branch.arms.size, end.matches(after, branch)
  require start.precedes_arm(branch.arms[at], end)
  require last.point == :entering(branch.name, branch.arms[at].name), last.removed.is_empty()
  require every field in last.to_drop {
    branch_mentions(branch, field) and not start.is_needed(field)
  }

  claim last.is_safe_in_stage(:branch(branch), after)
}

// A pipeline's points are all different, so being unneeded at one place is enough.
proof fn safe_drop_is_harmless(
  declared: Pipeline,
  request: Request,
  input_fields: [Text],
  end: Demands,
  last: LastPoint,
) {
  require every field: Text { end.is_needed(field) == is_requested(field, request) }
  require last.is_safe(declared.stages, end)
    or last.trims_input(declared.stages, request, input_fields)
  claim last.is_harmless(declared.stages, request, input_fields)

  prove every field in last.to_drop + last.removed {
    may_drop(declared.stages, request, input_fields, last.point, field)
  } by {
    spare_is_harmless(declared.stages, request, last.point, field)
  }
}
