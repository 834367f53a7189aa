// Why the values that the backward pass calls wasted can be cut. A full run and a lean one always
// agree on the fields that are useful, and no wasted value is.

part of demand

// A full run and a lean one, and the fields of them that a proof is following, or none for all.
spec data Trim { behavior: Behavior, cuts: List<Cut>, scope: SpecSet<Text>? }

spec fn Trim.follows(self, field: Text) -> Bool {
  if @scope is some(fields) { fields.has(field) } else { true }
}

spec data Pair { full: Progress, lean: Progress }

spec fn Pair.after(self, stages: [Stage], trim: Trim) -> Pair {
  Pair {
    full: perform(stages, trim.behavior, [], @full),
    lean: perform(stages, trim.behavior, trim.cuts, @lean),
  }
}

spec fn Pair.after_stage(self, stage: Stage, trim: Trim) -> Pair {
  Pair {
    full: perform_stage(stage, trim.behavior, [], @full),
    lean: perform_stage(stage, trim.behavior, trim.cuts, @lean),
  }
}

spec fn Pair.after_arm(self, arm: Arm, trim: Trim) -> Pair {
  end = @after(arm.stages, trim)
  Pair { full: end.full.leaving_if(arm.stops), lean: end.lean.leaving_if(arm.stops) }
}

spec fn Pair.after_actions(self, step: Step, at: Int, trim: Trim) -> Pair {
  require 0 <= at <= step.actions.size

  Pair {
    full: perform_actions(step, at, trim.behavior, [], @full),
    lean: perform_actions(step, at, trim.behavior, trim.cuts, @lean),
  }
}

spec fn Pair.after_action(self, step: Step, at: Int, trim: Trim) -> Pair {
  require 0 <= at < step.actions.size

  Pair {
    full: perform_action(step, at, trim.behavior, [], @full),
    lean: perform_action(step, at, trim.behavior, trim.cuts, @lean),
  }
}

spec fn Pair.agrees(self, demands: Demands, trim: Trim) -> Bool {
  @full.noticed == @lean.noticed and @full.has_left == @lean.has_left and every field: Text {
    if not @full.has_left and trim.follows(field) and demands.is_useful(field) {
      @full.record.get(field) == @lean.record.get(field)
    }
  }
}

// The waste before and after the pass has gone through some part of the pipeline.
spec data Gain { earlier: List<Waste>, later: List<Waste> }

spec fn Gain.has(self, cut: Cut) -> Bool {
  is_called_wasted(cut, @later) and not is_called_wasted(cut, @earlier)
}

spec fn Gain.loses(self, cut: Cut) -> Bool {
  is_called_wasted(cut, @earlier) and not is_called_wasted(cut, @later)
}

// Whether the trim follows the stages' fields, and only cuts their steps where the gain allows.
spec fn Trim.suits(self, stages: [Stage], gain: Gain) -> Bool {
  (every field: Text {
    if mentions(stages, field) { @follows(field) }
  }) and every cut in @cuts { places(stages, :after(cut.step)) <= Int(gain.has(cut)) }
}

spec fn Trim.suits_stage(self, stage: Stage, gain: Gain) -> Bool {
  (every field: Text {
    if stage_mentions(stage, field) { @follows(field) }
  }) and every cut in @cuts { stage_places(stage, :after(cut.step)) <= Int(gain.has(cut)) }
}

// Whether the new waste is all in the stages, and runs that agree before them agree after them.
spec fn Demands.guard(
  self,
  stages: [Stage],
  after: Demands,
  earlier: [Waste],
  later: [Waste],
) -> Bool {
  opaque
  gain = Gain { earlier, later }
  (every cut: Cut {
    not gain.loses(cut) and Int(gain.has(cut)) <= places(stages, :after(cut.step))
  })
    and every trim: Trim {
      every pair: Pair {
        if trim.suits(stages, gain) and pair.agrees(self, trim) {
          pair.after(stages, trim).agrees(after, trim)
        }
      }
    }
}

spec fn Demands.guard_stage(
  self,
  stage: Stage,
  after: Demands,
  earlier: [Waste],
  later: [Waste],
) -> Bool {
  opaque
  gain = Gain { earlier, later }
  (every cut: Cut {
    not gain.loses(cut) and Int(gain.has(cut)) <= stage_places(stage, :after(cut.step))
  })
    and every trim: Trim {
      every pair: Pair {
        if trim.suits_stage(stage, gain) and pair.agrees(self, trim) {
          pair.after_stage(stage, trim).agrees(after, trim)
        }
      }
    }
}

proof fn first_and_rest(stages: [Stage]) {
  require stages.size > 0
  claim every point: Point {
    places(stages, point) == stage_places(stages[0], point) + places(stages[1..], point)
  }

  if stages.size > 1 { first_and_rest(stages[..stages.size - 1]) }
}

proof fn guard_one_more(
  before: Demands,
  middle: Demands,
  after: Demands,
  stages: [Stage],
  first: [Waste],
  earlier: [Waste],
  later: [Waste],
) {
  require stages.size > 0, middle.guard(stages[1..], after, first, earlier)
  require before.guard_stage(stages[0], middle, earlier, later)
  claim before.guard(stages, after, first, later)

  first_and_rest(stages)
}

// Whether a step's first few actions leave a value that they computed in the field.
spec fn leaves(step: Step, count: Int, field: Text) -> Bool {
  require 0 <= count <= step.actions.size

  if count == 0 { return false }
  earlier = leaves(step, count - 1, field)
  match step.actions[count - 1] {
    :read(_) => earlier
    :add(name, _) | :change(Need { field: name, .. }, _) => field == name or earlier
    :rename(need, to) if field == to => leaves(step, count - 1, need.field)
    :rename(Need { field: name, .. }, _) | :delete(name) => field != name and earlier
  }
}

// Whether the field has to be useful before the action. `is_used` says if the step's reads are.
spec fn is_useful_to(
  step: Step,
  action: Action,
  is_used: Bool,
  field: Text,
  after: Demands,
) -> Bool {
  match action {
    :read(need) => after.is_useful(field) or (field == need.field and is_used)
    :change(need, _) => if field == need.field { is_used } else { after.is_useful(field) }
    :add(name, _) | :delete(name) => field != name and after.is_useful(field)
    :rename(need, to) if field == need.field => step.has_effects or after.is_useful(to)
    :rename(_, to) => field != to and after.is_useful(field)
  }
}

spec fn Demands.precedes_action(
  self,
  step: Step,
  action: Action,
  is_used: Bool,
  after: Demands,
) -> Bool {
  every field: Text {
    @is_useful(field) == is_useful_to(step, action, is_used, field, after)
  }
}

spec fn may_replace(cut: Cut, action: Action, after: Demands) -> Bool {
  action.target() is some(field) and not after.is_useful(field) and cut.clears == action.clears()
}

spec fn adds_waste(step: Step, at: Int, after: Demands, earlier: [Waste], later: [Waste]) -> Bool {
  require 0 <= at < step.actions.size

  every cut: Cut {
    is_added = cut.applies_to(step, at) and may_replace(cut, step.actions[at], after)
    is_called_wasted(cut, later) == (is_called_wasted(cut, earlier) or is_added)
  }
}

// Whether the step is no check, and nothing that it has set before `at` is useful there.
spec fn Demands.is_idle(self, step: Step, at: Int) -> Bool {
  require 0 <= at <= step.actions.size

  not step.has_effects
    and not is_check(step)
    and every field: Text { not (leaves(step, at, field) and @is_useful(field)) }
}

spec fn Gain.is_from_actions(self, step: Step, at: Int) -> Bool {
  require 0 <= at <= step.actions.size

  every cut: Cut {
    not @loses(cut) and if @has(cut) { cut.step == step.name and at <= cut.at }
  }
}

spec fn Trim.suits_actions(self, step: Step, at: Int, gain: Gain) -> Bool {
  (every field: Text {
    if stage_mentions(:step(step), field) { @follows(field) }
  })
    and every cut in @cuts {
      every i in at..step.actions.size {
        if cut.applies_to(step, i) { gain.has(cut) }
      }
    }
}

// Inside a step whose reads are used, the runs also agree on what it has read.
spec fn Pair.agrees_inside(self, demands: Demands, trim: Trim, is_used: Bool) -> Bool {
  not @full.has_left and @agrees(demands, trim) and (not is_used or @full.seen == @lean.seen)
}

spec fn Demands.guard_actions(
  self,
  step: Step,
  at: Int,
  is_used: Bool,
  after: Demands,
  earlier: [Waste],
  later: [Waste],
) -> Bool {
  opaque

  require 0 <= at <= step.actions.size

  gain = Gain { earlier, later }
  (is_used or @is_idle(step, at)) and gain.is_from_actions(step, at) and every trim: Trim {
    every pair: Pair {
      if trim.suits_actions(step, at, gain) and pair.agrees_inside(self, trim, is_used) {
        pair.after_actions(step, at, trim).agrees(after, trim)
      }
    }
  }
}

proof fn action_keeps_agreement(
  before: Demands,
  after: Demands,
  step: Step,
  at: Int,
  is_used: Bool,
  trim: Trim,
  pair: Pair,
) {
  require 0 <= at < step.actions.size, is_used or after.is_idle(step, at + 1)
  require before.precedes_action(step, step.actions[at], is_used, after)
  require every field: Text {
    if action_mentions(step.actions[at], field) { trim.follows(field) }
  }

  require every cut in trim.cuts {
    if cut.applies_to(step, at) { may_replace(cut, step.actions[at], after) }
  }

  require pair.agrees_inside(before, trim, is_used)
  claim pair.after_action(step, at, trim).agrees_inside(after, trim, is_used) by {
    cases step.actions[at]
  }
}

proof fn guard_action(
  before: Demands,
  middle: Demands,
  after: Demands,
  step: Step,
  at: Int,
  is_used: Bool,
  first: [Waste],
  earlier: [Waste],
  later: [Waste],
) {
  require 0 <= at < step.actions.size
  require middle.guard_actions(step, at + 1, is_used, after, first, earlier)
  require before.precedes_action(step, step.actions[at], is_used, middle)
  require adds_waste(step, at, middle, earlier, later)
  claim before.guard_actions(step, at, is_used, after, first, later)

  gain = Gain { earlier: first, later }
  prove every trim: Trim {
    every pair: Pair {
      if trim.suits_actions(step, at, gain) and pair.agrees_inside(before, trim, is_used) {
        pair.after_actions(step, at, trim).agrees(after, trim)
      }
    }
  } by {
    action_keeps_agreement(before, middle, step, at, is_used, trim, pair)
  }
}

proof fn guard_step(
  before: Demands,
  after: Demands,
  step: Step,
  is_used: Bool,
  earlier: [Waste],
  later: [Waste],
) {
  require before.guard_actions(step, 0, is_used, after, earlier, later)
  claim before.guard_stage(:step(step), after, earlier, later)

  gain = Gain { earlier, later }
  prove every trim: Trim {
    every pair: Pair {
      if trim.suits_stage(:step(step), gain) and pair.agrees(before, trim) {
        pair.after_stage(:step(step), trim).agrees(after, trim)
      }
    }
  } by {
    start = Pair {
      full: Progress { ..pair.full, seen: [] },
      lean: Progress { ..pair.lean, seen: [] },
    }

    prove trim.suits_actions(step, 0, gain)
    prove pair.full.has_left or start.agrees_inside(before, trim, is_used)
  }
}

// The number of steps of this name in a branch's first few arms.
spec fn steps_named(name: Text, branch: Branch, count: Int) -> Int {
  require 0 <= count <= branch.arms.size
  claim result == branch.arms[..count].sum(arm => arm_places(branch.name, arm, :after(name)))
  claim result >= 0

  if count == 0 { return 0 }
  steps_named(name, branch, count - 1) + places(branch.arms[count - 1].stages, :after(name))
}

spec fn Trim.suits_arms(self, branch: Branch, count: Int, gain: Gain) -> Bool {
  require 0 <= count <= branch.arms.size

  (every field: Text {
    if branch_mentions(branch, field) { @follows(field) }
  }) and every cut in @cuts { steps_named(cut.step, branch, count) <= Int(gain.has(cut)) }
}

// Like `guard`, for a branch's first few arms, each of which has its own start.
spec fn guard_arms(
  starts: [Demands],
  branch: Branch,
  end: Demands,
  earlier: [Waste],
  later: [Waste],
) -> Bool {
  opaque
  gain = Gain { earlier, later }
  starts.size <= branch.arms.size
    and (every cut: Cut {
      not gain.loses(cut) and Int(gain.has(cut)) <= steps_named(cut.step, branch, starts.size)
    })
    and every i in 0..starts.size {
      every trim: Trim {
        every pair: Pair {
          if trim.suits_arms(branch, starts.size, gain) and pair.agrees(starts[i], trim) {
            pair.after_arm(branch.arms[i], trim).agrees(end, trim)
          }
        }
      }
    }
}

proof fn guard_arm(
  starts: [Demands],
  start: Demands,
  branch: Branch,
  arm_end: Demands,
  end: Demands,
  first: [Waste],
  earlier: [Waste],
  later: [Waste],
) {
  require starts.size < branch.arms.size, guard_arms(starts, branch, end, first, earlier)
  require arm_end.ends(branch.arms[starts.size], end)
  require start.guard(branch.arms[starts.size].stages, arm_end, earlier, later)
  claim guard_arms(starts + [start], branch, end, first, later)

  at = starts.size
  all = starts + [start]
  gain = Gain { earlier: first, later }
  in_arm = Gain { earlier, later }
  in_others = Gain { earlier: first, later: earlier }

  prove every i in 0..all.size {
    every trim: Trim {
      every pair: Pair {
        if trim.suits_arms(branch, all.size, gain) and pair.agrees(all[i], trim) {
          pair.after_arm(branch.arms[i], trim).agrees(end, trim)
        }
      }
    }
  } by {
    prove trim.suits(branch.arms[at].stages, in_arm)
    prove trim.suits_arms(branch, at, in_others)
  }
}

// Whether all that the branch reads, or that's useful on any arm or past the branch, is useful.
spec fn keeps_useful(
  before: Demands,
  starts: [Demands],
  fields: Set<Text>,
  needs: [Need],
  after: Demands,
) -> Bool {
  every field: Text {
    is_useful_later = if fields.has(field) {
      any start in starts { start.is_useful(field) }
    } else {
      after.is_useful(field)
    }

    before.is_useful(field) == (is_useful_later or any need in needs { need.field == field })
  }
}

proof fn guard_branch(
  before: Demands,
  starts: [Demands],
  end: Demands,
  after: Demands,
  branch: Branch,
  fields: Set<Text>,
  earlier: [Waste],
  later: [Waste],
) {
  require starts.size == branch.arms.size, starts.size > 0
  require every field: Text { fields.has(field) == branch_mentions(branch, field) }
  require every field in fields { end.on(field) == after.on(field) }
  require guard_arms(starts, branch, end, earlier, later)
  require keeps_useful(before, starts, fields, branch.needs, after)
  claim before.guard_stage(:branch(branch), after, earlier, later)

  gain = Gain { earlier, later }

  prove every trim: Trim {
    every pair: Pair {
      if trim.suits_stage(:branch(branch), gain) and pair.agrees(before, trim) {
        pair.after_stage(:branch(branch), trim).agrees(after, trim)
      }
    }
  } by {
    inner = Trim { ..trim, scope: SpecSet.of(fields.keys()) }
    entered = Pair { full: decide(branch, pair.full), lean: decide(branch, pair.lean) }
    next = pair.after_stage(:branch(branch), trim)
    prove every field in fields {
      stage_mentions(:branch(branch), field) and trim.follows(field)
    }

    prove every need in branch.needs {
      fields.has(need.field)
        and before.is_useful(need.field)
        and (pair.full.has_left
          or pair.full.record.get(need.field) == pair.lean.record.get(need.field))
    }

    taken = taken_arm(branch, trim.behavior.choices, pair.full.record)
    prove pair.full.has_left or entered.full.noticed == entered.lean.noticed

    // The arm that's taken accounts for the branch's fields, and the others don't change.
    if not pair.full.has_left and taken is some(at) {
      prove inner.suits_arms(branch, starts.size, gain) and entered.agrees(starts[at], inner)
      prove entered.after_arm(branch.arms[at], inner).agrees(end, inner)
      prove next.agrees(end, inner)
    }

    prove every field: Text {
      if not fields.has(field) {
        next.full.record.get(field) == pair.full.record.get(field)
          and next.lean.record.get(field) == pair.lean.record.get(field)
      }
    } by {
      stage_skips(:branch(branch), field, trim.behavior, [], pair.full)
      stage_skips(:branch(branch), field, trim.behavior, trim.cuts, pair.lean)
    }
  }
}

// A pipeline's steps all have different names, so each cut is in the step that was found wasteful.
proof fn guarded_waste_can_be_cut(
  declared: Pipeline,
  request: Request,
  start: Demands,
  end: Demands,
  waste: [Waste],
) {
  require every field: Text { end.is_useful(field) == is_requested(field, request) }
  require start.guard(declared.stages, end, [], waste)
  claim can_be_cut(waste, declared.stages, request)

  prove every cuts: List<Cut> {
    every behavior: Behavior {
      every input: Record {
        if (every cut in cuts { is_called_wasted(cut, waste) }) {
          go_unnoticed(cuts, declared.stages, request, behavior, input)
        }
      }
    }
  } by {
    trim = Trim { behavior, cuts, scope: none }
    first = Progress { record: input, seen: [], noticed: [] }
    pair = Pair { full: first, lean: first }
    prove trim.suits(declared.stages, Gain { earlier: [], later: waste })
      and pair.agrees(start, trim)
  }
}
