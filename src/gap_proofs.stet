// Why the forward pass finds exactly the fields that presence.stet calls indispensable.
//
// That's only so of the first pass, which is the one that the input's schema comes from. It
// supposes that any route may take any arm, as presence.stet does, but a second pass empties the
// tested field of an arm that's never taken. So the terms about stages and arms ask nothing of a
// second pass.

part of flow

// Whether some required need can only be met by this field of the input.
pub spec fn rely_on(uses: [Use], field: Text) -> Bool {
  any use in uses { use.relies_on(field) }
}

pub spec fn Use.relies_on(self, field: Text) -> Bool {
  @need.is_required and @slot.is_gone_without(field) and not @slot.is_settled()
}

// A field that the input lacks, and the fields that a proof is following, or none for all.
pub spec data Probe { lacking: Text, scope: SpecSet<Text>? }

pub spec fn Probe.follows(self, field: Text) -> Bool {
  if @scope is some(fields) { fields.has(field) } else { true }
}

pub spec fn Probe.spans(self, stages: [Stage]) -> Bool {
  every field: Text {
    if mentions(stages, field) { @follows(field) }
  }
}

spec fn Probe.spans_stage(self, stage: Stage) -> Bool {
  every field: Text {
    if stage_mentions(stage, field) { @follows(field) }
  }
}

pub spec fn Flow.has_gaps(self, probe: Probe, gaps: Gaps) -> Bool {
  // A proof's text has no limit, but the code's claims only cover names that code could hold.
  probe.lacking.size <= Size.max_items() and every field: Text {
    if probe.follows(field) {
      @slot(field).is_settled() == gaps.settled.has(field)
        and @slot(field).is_gone_without(probe.lacking) == gaps.if_lacking.has(field)
    }
  }
}

// Whether the uses have come to rely on just those fields that these needs do.
pub spec fn Flow.adds_reliance(self, needs: [Need], earlier: [Use], uses: [Use]) -> Bool {
  every field: Text {
    rely_on(uses, field)
      == (rely_on(earlier, field) or any need in needs {
        need.is_required
          and @slot(need.field).is_gone_without(field)
          and not @slot(need.field).is_settled()
      })
  }
}

// Whether `after` has the gaps that the stages leave, and the new uses rely on a field exactly if
// its lack starves the stages.
pub spec fn tracks_stages(
  before: Flow,
  stages: [Stage],
  after: Flow,
  earlier: [Use],
  uses: [Use],
  assumed: Assumption,
) -> Bool {
  opaque
  assumed.is_inferred() or every probe: Probe {
    every gaps: Gaps {
      if probe.spans(stages) and before.has_gaps(probe, gaps) {
        after.has_gaps(probe, gaps.after(stages))
          and rely_on(uses, probe.lacking)
            == (rely_on(earlier, probe.lacking) or gaps.starve(stages))
      }
    }
  }
}

spec fn tracks_stage(
  before: Flow,
  stage: Stage,
  after: Flow,
  earlier: [Use],
  uses: [Use],
  assumed: Assumption,
) -> Bool {
  opaque
  assumed.is_inferred() or every probe: Probe {
    every gaps: Gaps {
      if probe.spans_stage(stage) and before.has_gaps(probe, gaps) {
        after.has_gaps(probe, gaps.after_stage(stage))
          and rely_on(uses, probe.lacking)
            == (rely_on(earlier, probe.lacking) or gaps.starve_stage(stage))
      }
    }
  }
}

spec fn tracks_actions(
  before: Flow,
  step: Step,
  count: Int,
  after: Flow,
  earlier: [Use],
  uses: [Use],
) -> Bool {
  opaque

  require 0 <= count <= step.actions.size

  every probe: Probe {
    every gaps: Gaps {
      if probe.spans_stage(:step(step)) and before.has_gaps(probe, gaps) {
        after.has_gaps(probe, gaps.after_actions(step, count))
          and rely_on(uses, probe.lacking)
            == (rely_on(earlier, probe.lacking) or gaps.starve_actions(step, count))
      }
    }
  }
}

spec fn tracks_action(before: Flow, action: Action, after: Flow) -> Bool {
  every probe: Probe {
    every gaps: Gaps {
      is_spanned = every field: Text {
        if action_mentions(action, field) { probe.follows(field) }
      }

      if is_spanned and before.has_gaps(probe, gaps) {
        after.has_gaps(probe, gaps.after_action(action))
      }
    }
  }
}

spec fn tracks_entry(start: Flow, branch: Branch, inside: Flow) -> Bool {
  every probe: Probe {
    every gaps: Gaps {
      if start.has_gaps(probe, gaps) { inside.has_gaps(probe, gaps.inside(branch)) }
    }
  }
}

spec fn tracks_arm(
  start: Flow,
  branch: Branch,
  at: Int,
  end: Flow,
  earlier: [Use],
  uses: [Use],
  assumed: Assumption,
) -> Bool {
  opaque

  require 0 <= at < branch.arms.size

  stages = branch.arms[at].stages
  assumed.is_inferred() or every probe: Probe {
    every gaps: Gaps {
      if probe.spans_stage(:branch(branch)) and start.has_gaps(probe, gaps) {
        end.has_gaps(probe, gaps.inside(branch).after(stages))
          and rely_on(uses, probe.lacking)
            == (rely_on(earlier, probe.lacking) or gaps.inside(branch).starve(stages))
      }
    }
  }
}

// The same for a branch's first few arms, each of which has its own end.
spec fn tracks_arms(
  start: Flow,
  branch: Branch,
  ends: [Flow],
  earlier: [Use],
  uses: [Use],
  assumed: Assumption,
) -> Bool {
  opaque
  if assumed.is_inferred() { return true }
  ends.size <= branch.arms.size and every probe: Probe {
    every gaps: Gaps {
      if probe.spans_stage(:branch(branch)) and start.has_gaps(probe, gaps) {
        is_starved = any i in 0..ends.size { gaps.inside(branch).starve(branch.arms[i].stages) }
        rely_on(uses, probe.lacking) == (rely_on(earlier, probe.lacking) or is_starved)
          and every i in 0..ends.size {
            ends[i].has_gaps(probe, gaps.inside(branch).after(branch.arms[i].stages))
          }
      }
    }
  }
}

proof fn track_action(
  before: Flow,
  middle: Flow,
  after: Flow,
  step: Step,
  at: Int,
  first: [Use],
  earlier: [Use],
  uses: [Use],
) {
  require 0 <= at < step.actions.size
  require tracks_actions(before, step, at, middle, first, earlier)
  require tracks_action(middle, step.actions[at], after)
  require if step.actions[at].need() is some(need) {
    middle.adds_reliance([need], earlier, uses)
  } else {
    identical(uses, earlier)
  }

  claim tracks_actions(before, step, at + 1, after, first, uses)
}

proof fn track_stage(
  before: Flow,
  middle: Flow,
  after: Flow,
  stages: [Stage],
  first: [Use],
  earlier: [Use],
  uses: [Use],
  assumed: Assumption,
) {
  require stages.size > 0
  require tracks_stages(before, stages[..stages.size - 1], middle, first, earlier, assumed)
  require tracks_stage(middle, stages[stages.size - 1], after, earlier, uses, assumed)
  claim tracks_stages(before, stages, after, first, uses, assumed)

  if assumed.is_inferred() { return }
  prove every probe: Probe {
    every gaps: Gaps {
      if probe.spans(stages) and before.has_gaps(probe, gaps) {
        after.has_gaps(probe, gaps.after(stages))
          and rely_on(uses, probe.lacking) == (rely_on(first, probe.lacking) or gaps.starve(stages))
      }
    }
  }
}

proof fn track_through_arm(
  start: Flow,
  inside: Flow,
  end: Flow,
  branch: Branch,
  at: Int,
  earlier: [Use],
  uses: [Use],
  assumed: Assumption,
) {
  require 0 <= at < branch.arms.size, tracks_entry(start, branch, inside)
  claim if tracks_stages(inside, branch.arms[at].stages, end, earlier, uses, assumed) {
    tracks_arm(start, branch, at, end, earlier, uses, assumed)
  }
}

proof fn track_branch(
  before: Flow,
  start: Flow,
  ends: [Flow],
  after: Flow,
  branch: Branch,
  fields: Set<Text>,
  first: [Use],
  noted: [Use],
  uses: [Use],
  assumed: Assumption,
) {
  require ends.size == branch.arms.size, has_way_on(branch)
  require every field: Text { fields.has(field) == branch_mentions(branch, field) }
  require every field in fields { identical(start.slot(field), before.slot(field)) }
  require before.adds_reliance(branch.needs, first, noted),
    tracks_arms(start, branch, ends, noted, uses, assumed)
  require every field: Text {
    fields.has(field) or identical(after.slot(field), before.slot(field))
  }

  require every field in fields { has_common_gaps(after.slot(field), ends, branch, field) }
  claim tracks_stage(before, :branch(branch), after, first, uses, assumed)

  if assumed.is_inferred() { return }
  prove every probe: Probe {
    every gaps: Gaps {
      if probe.spans_stage(:branch(branch)) and before.has_gaps(probe, gaps) {
        after.has_gaps(probe, gaps.after_stage(:branch(branch)))
          and rely_on(uses, probe.lacking)
            == (rely_on(first, probe.lacking) or gaps.starve_stage(:branch(branch)))
      }
    }
  } by {
    inner = Probe { ..probe, scope: SpecSet.of(fields.keys()) }
    next = gaps.after_stage(:branch(branch))
    prove every field in fields {
      stage_mentions(:branch(branch), field) and probe.follows(field)
    }

    prove inner.spans_stage(:branch(branch)) and start.has_gaps(inner, gaps)
    prove every field: Text {
      if probe.follows(field) {
        after.slot(field).is_settled() == next.settled.has(field)
          and after.slot(field).is_gone_without(probe.lacking) == next.if_lacking.has(field)
      }
    } by {
      if fields.has(field) {
        joined_gaps(after.slot(field), ends, branch, inner, gaps, field)
      } else {
        stage_keeps_gap(:branch(branch), field, gaps.settled, or_tested: true)

        // A field that the branch doesn't mention keeps its place in both sets.
        stage_keeps_gap(:branch(branch), field, gaps.if_lacking, or_tested: false)
      }
    }

    prove every need in branch.needs { fields.has(need.field) and probe.follows(need.field) }
  }
}

// Whether the joined slot is gone exactly if the field is gone at the end of every arm that carries
// on, and the same for being settled.
spec fn has_common_gaps(joined: Slot, ends: [Flow], branch: Branch, field: Text) -> Bool {
  opaque
  ends.size == branch.arms.size
    and joined.is_settled()
      == (every i in 0..ends.size { branch.arms[i].stops or ends[i].slot(field).is_settled() })
    and every lacking: Text {
      joined.is_gone_without(lacking) == every i in 0..ends.size {
        branch.arms[i].stops or ends[i].slot(field).is_gone_without(lacking)
      }
    }
}

proof fn joined_gaps(
  joined: Slot,
  ends: [Flow],
  branch: Branch,
  probe: Probe,
  gaps: Gaps,
  field: Text,
) {
  require ends.size == branch.arms.size, has_way_on(branch), probe.follows(field)
  require has_common_gaps(joined, ends, branch, field)
  require every i in 0..ends.size {
    ends[i].has_gaps(probe, gaps.inside(branch).after(branch.arms[i].stages))
  }

  claim joined.is_settled() == gaps.after_stage(:branch(branch)).settled.has(field)
  claim joined.is_gone_without(probe.lacking)
    == gaps.after_stage(:branch(branch)).if_lacking.has(field)

  prove every i in 0..ends.size {
    left = gaps.inside(branch).after(branch.arms[i].stages)
    ends[i].slot(field).is_settled() == left.settled.has(field)
      and ends[i].slot(field).is_gone_without(probe.lacking) == left.if_lacking.has(field)
  }
}

pub proof fn reliance_is_exact(
  stages: [Stage],
  request: Request,
  end: Flow,
  earlier: [Use],
  uses: [Use],
  assumed: Assumption,
) {
  require tracks_stages(Flow(), stages, end, [], earlier, assumed),
    end.adds_reliance(request.needs(), earlier, uses)
  claim assumed.is_inferred() or every field: Text {
    rely_on(uses, field) == is_indispensable(stages, request, field)
  }

  if assumed.is_inferred() { return }
  prove every field: Text {
    rely_on(uses, field) == is_indispensable(stages, request, field)
  } by {
    probe = Probe { lacking: field, scope: none }
    gaps = Gaps { settled: SpecSet(), if_lacking: SpecSet<Text>().with_key(field) }
    prove probe.spans(stages) and Flow().has_gaps(probe, gaps)
  }
}

pub proof fn guarantees_are_earned(
  stages: [Stage],
  request: Request,
  end: Flow,
  trail: Trail,
  fields: Set<Text>,
  input: Schema,
  output: Schema,
  assumed: Assumption,
) {
  require is_traced(stages, request, end, trail, fields, input, assumed)
  require every field: Text {
    input.guarantees(field) == is_indispensable(stages, request, field)
  }

  require every field: Text {
    if output.guarantees(field) { fields.has(field) and end.slot(field).is_sure(input) }
  }

  claim earns_guarantees(stages, request, input, output)

  prove every record: Record {
    every choices: Choices {
      last = run(stages, request, record, choices)
      if choices.drops.is_empty()
          and (fits(record, input) or not has_test(stages))
          and last.fate == :going {
        every field in fields { end.slot(field).explains(record, last.record.get(field)) }
      }
    }
  } by {
    whole_run_is_followed(stages, request, end, trail, fields, input, record, choices, assumed)
  }
}
