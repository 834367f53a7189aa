// Why the forward pass finds exactly the fields that presence.stet calls indispensable.

part of flow

// Whether some required need can only be met by this field of the input.
pub spec fn rely_on(uses: [Use], field: Text) -> Bool {
  any use in uses { use.relies_on(field) }
}

pub spec fn Use.relies_on(self, field: Text) -> Bool {
  @need.is_required and @slot.is_gone_without(field) and not @slot.is_gone()
}

// A field that the input lacks, and the fields that a proof is following.
pub spec data Probe { lacking: Text, scope: SpecSet<Text> }

pub spec fn Probe.spans(self, stages: [Stage]) -> Bool {
  every field: Text {
    if mentions(stages, field) { @scope.has(field) }
  }
}

spec fn Probe.spans_stage(self, stage: Stage) -> Bool {
  every field: Text {
    if stage_mentions(stage, field) { @scope.has(field) }
  }
}

pub spec fn Flow.has_gaps(self, probe: Probe, gaps: Gaps) -> Bool {
  every field: Text {
    if probe.scope.has(field) {
      @slot(field).is_gone() == gaps.anyway.has(field)
        and @slot(field).is_gone_without(probe.lacking) == gaps.if_lacking.has(field)
    }
  }
}

// Whether the uses have come to rely on just those fields that these needs do.
pub spec fn Flow.adds_reliance(self, needs: [Need], earlier: [Use], uses: [Use]) -> Bool {
  every field: Text {
    rely_on(uses, field)
      == (rely_on(earlier, field) or any need in needs {
        need.is_required
          and @slot(need.field).is_gone_without(field)
          and not @slot(need.field).is_gone()
      })
  }
}

// Whether `after` has the gaps that the stages leave, and the new uses rely on a field exactly if
// its lack starves the stages.
pub spec fn tracks_stages(
  before: Flow,
  stages: [Stage],
  after: Flow,
  earlier: [Use],
  uses: [Use],
) -> Bool {
  opaque
  every probe: Probe {
    every gaps: Gaps {
      if probe.spans(stages) and before.has_gaps(probe, gaps) {
        after.has_gaps(probe, gaps.after(stages))
          and rely_on(uses, probe.lacking)
            == (rely_on(earlier, probe.lacking) or gaps.starve(stages))
      }
    }
  }
}

spec fn tracks_stage(before: Flow, stage: Stage, after: Flow, earlier: [Use], uses: [Use]) -> Bool {
  opaque
  every probe: Probe {
    every gaps: Gaps {
      if probe.spans_stage(stage) and before.has_gaps(probe, gaps) {
        after.has_gaps(probe, gaps.after_stage(stage))
          and rely_on(uses, probe.lacking)
            == (rely_on(earlier, probe.lacking) or gaps.starve_stage(stage))
      }
    }
  }
}

spec fn tracks_actions(
  before: Flow,
  step: Step,
  count: Int,
  after: Flow,
  earlier: [Use],
  uses: [Use],
) -> Bool {
  opaque

  require 0 <= count <= step.actions.size

  every probe: Probe {
    every gaps: Gaps {
      if probe.spans_stage(:step(step)) and before.has_gaps(probe, gaps) {
        after.has_gaps(probe, gaps.after_actions(step, count))
          and rely_on(uses, probe.lacking)
            == (rely_on(earlier, probe.lacking) or gaps.starve_actions(step, count))
      }
    }
  }
}

spec fn tracks_action(before: Flow, action: Action, after: Flow) -> Bool {
  every probe: Probe {
    every gaps: Gaps {
      is_spanned = every field: Text {
        if action_mentions(action, field) { probe.scope.has(field) }
      }

      if is_spanned and before.has_gaps(probe, gaps) {
        after.has_gaps(probe, gaps.after_action(action))
      }
    }
  }
}

// The same for a branch's first few arms, each of which has its own end.
spec fn tracks_arms(
  start: Flow,
  branch: Branch,
  ends: [Flow],
  earlier: [Use],
  uses: [Use],
) -> Bool {
  opaque
  ends.size <= branch.arms.size and every probe: Probe {
    every gaps: Gaps {
      if probe.spans_stage(:branch(branch)) and start.has_gaps(probe, gaps) {
        is_starved = any i in 0..ends.size { gaps.starve(branch.arms[i].stages) }
        rely_on(uses, probe.lacking) == (rely_on(earlier, probe.lacking) or is_starved)
          and every i in 0..ends.size { ends[i].has_gaps(probe, gaps.after(branch.arms[i].stages)) }
      }
    }
  }
}

proof fn track_action(
  before: Flow,
  middle: Flow,
  after: Flow,
  step: Step,
  at: Int,
  first: [Use],
  earlier: [Use],
  uses: [Use],
) {
  require 0 <= at < step.actions.size
  require tracks_actions(before, step, at, middle, first, earlier)
  require tracks_action(middle, step.actions[at], after)
  require if step.actions[at].need() is some(need) {
    middle.adds_reliance([need], earlier, uses)
  } else {
    uses == earlier
  }

  claim tracks_actions(before, step, at + 1, after, first, uses)
}

proof fn track_stage(
  before: Flow,
  middle: Flow,
  after: Flow,
  stages: [Stage],
  first: [Use],
  earlier: [Use],
  uses: [Use],
) {
  require stages.size > 0
  require tracks_stages(before, stages[..stages.size - 1], middle, first, earlier)
  require tracks_stage(middle, stages[stages.size - 1], after, earlier, uses)
  claim tracks_stages(before, stages, after, first, uses)

  prove every probe: Probe {
    every gaps: Gaps {
      if probe.spans(stages) and before.has_gaps(probe, gaps) {
        after.has_gaps(probe, gaps.after(stages))
          and rely_on(uses, probe.lacking) == (rely_on(first, probe.lacking) or gaps.starve(stages))
      }
    }
  }
}

proof fn track_arm(
  start: Flow,
  branch: Branch,
  ends: [Flow],
  end: Flow,
  first: [Use],
  earlier: [Use],
  uses: [Use],
) {
  require ends.size < branch.arms.size, tracks_arms(start, branch, ends, first, earlier)
  require tracks_stages(start, branch.arms[ends.size].stages, end, earlier, uses)
  claim tracks_arms(start, branch, ends + [end], first, uses)

  prove every probe: Probe {
    if probe.spans_stage(:branch(branch)) { probe.spans(branch.arms[ends.size].stages) }
  }
}

proof fn track_branch(
  before: Flow,
  start: Flow,
  ends: [Flow],
  after: Flow,
  branch: Branch,
  fields: Set<Text>,
  first: [Use],
  noted: [Use],
  uses: [Use],
) {
  require ends.size == branch.arms.size, ends.size > 0
  require every field: Text { fields.has(field) == branch_mentions(branch, field) }
  require every field in fields { start.slot(field) == before.slot(field) }
  require before.adds_reliance(branch.needs, first, noted),
    tracks_arms(start, branch, ends, noted, uses)
  require every field: Text { fields.has(field) or after.slot(field) == before.slot(field) }
  require every field in fields { has_common_gaps(after.slot(field), ends, field) }
  claim tracks_stage(before, :branch(branch), after, first, uses)

  prove every probe: Probe {
    every gaps: Gaps {
      if probe.spans_stage(:branch(branch)) and before.has_gaps(probe, gaps) {
        after.has_gaps(probe, gaps.after_stage(:branch(branch)))
          and rely_on(uses, probe.lacking)
            == (rely_on(first, probe.lacking) or gaps.starve_stage(:branch(branch)))
      }
    }
  } by {
    inner = Probe { ..probe, scope: SpecSet.of(fields.keys()) }
    next = gaps.after_stage(:branch(branch))
    prove every field in fields {
      stage_mentions(:branch(branch), field) and probe.scope.has(field)
    }

    prove inner.spans_stage(:branch(branch)) and start.has_gaps(inner, gaps)
    prove every field: Text {
      if probe.scope.has(field) {
        after.slot(field).is_gone() == next.anyway.has(field)
          and after.slot(field).is_gone_without(probe.lacking) == next.if_lacking.has(field)
      }
    } by {
      if fields.has(field) {
        joined_gaps(after.slot(field), ends, branch, inner, gaps, field)
      } else {
        stage_keeps_gap(:branch(branch), field, gaps.anyway)

        // A field that the branch doesn't mention keeps its place in both sets.
        stage_keeps_gap(:branch(branch), field, gaps.if_lacking)
      }
    }

    prove every need in branch.needs { fields.has(need.field) and probe.scope.has(need.field) }
    prove rely_on(noted, probe.lacking)
      == (rely_on(first, probe.lacking) or any need in branch.needs { gaps.starve_need(need) })
  }
}

// Whether the joined slot is gone exactly if the field is gone at the end of every arm.
spec fn has_common_gaps(joined: Slot, ends: [Flow], field: Text) -> Bool {
  opaque
  joined.is_gone() == (every end in ends { end.slot(field).is_gone() }) and every lacking: Text {
    joined.is_gone_without(lacking)
      == every end in ends { end.slot(field).is_gone_without(lacking) }
  }
}

proof fn joined_gaps(
  joined: Slot,
  ends: [Flow],
  branch: Branch,
  probe: Probe,
  gaps: Gaps,
  field: Text,
) {
  require ends.size == branch.arms.size, ends.size > 0, probe.scope.has(field)
  require has_common_gaps(joined, ends, field)
  require every i in 0..ends.size { ends[i].has_gaps(probe, gaps.after(branch.arms[i].stages)) }
  claim joined.is_gone() == gone_after_stage(:branch(branch), gaps.anyway).has(field)
  claim joined.is_gone_without(probe.lacking)
    == gone_after_stage(:branch(branch), gaps.if_lacking).has(field)

  prove every i in 0..ends.size {
    ends[i].slot(field).is_gone() == gone_after(branch.arms[i].stages, gaps.anyway).has(field)
      and ends[i].slot(field).is_gone_without(probe.lacking)
        == gone_after(branch.arms[i].stages, gaps.if_lacking).has(field)
  }
}

pub proof fn reliance_is_exact(
  stages: [Stage],
  request: Request,
  end: Flow,
  earlier: [Use],
  uses: [Use],
  fields: Set<Text>,
) {
  require tracks_stages(Flow(), stages, end, [], earlier),
    end.adds_reliance(request.needs(), earlier, uses)
  require every field: Text { fields.has(field) == names(stages, request, field) }
  claim every field: Text {
    rely_on(uses, field) == is_indispensable(stages, request, field)
  }

  prove every field: Text {
    rely_on(uses, field) == is_indispensable(stages, request, field)
  } by {
    probe = Probe { lacking: field, scope: SpecSet.of(fields.keys()) }
    gaps = Gaps { anyway: SpecSet(), if_lacking: SpecSet<Text>().with_key(field) }
    prove probe.spans(stages) and Flow().has_gaps(probe, gaps)
    prove end.has_gaps(probe, gaps.after(stages))
    prove every need in request.needs() {
      names(stages, request, need.field) and probe.scope.has(need.field)
    }
  }
}

pub proof fn guarantees_are_earned(
  stages: [Stage],
  request: Request,
  end: Flow,
  uses: [Use],
  fields: Set<Text>,
  input: Schema,
  output: Schema,
) {
  require is_traced(stages, request, end, uses, fields)
  require every field: Text {
    input.guarantees(field) == is_indispensable(stages, request, field)
  }

  require every field: Text {
    if output.guarantees(field) { fields.has(field) and end.slot(field).is_sure(input) }
  }

  claim earns_guarantees(stages, request, output)

  prove every record: Record {
    every choices: Choices {
      if choices.drops.is_empty() {
        every field in fields {
          end.slot(field).explains(record, run(stages, request, record, choices).record.get(field))
        }
      }
    }
  } by {
    whole_run_is_followed(stages, request, end, uses, fields, record, choices)
  }
}
