// Runs the passes, and puts their findings together.
import ./assumption { Assumption }
import ./citations { Citation, declares, sets }
import ./dead_end
import ./demand
import ./faults
import ./flow { Deletion, Flow, Trail }
import ./input as inputs
import ./last_points { lists, start_is_reported, to_drops, to_last_needed }
import ./liveness { may_drop, needed_at_start }
import ./meaning {
  avoids, delivers, is_requested, lets_nothing_out, meets_every_need, names, strands_nothing,
}
import ./pipeline { Pipeline, Request, collect_fields, contains_test, position_of }
import ./presence { earns_guarantees, is_indispensable }
import ./report { Report }
import ./routes { has_dead_end, has_route }
import ./trimming { Cut, can_be_cut, is_called_wasted }
import ./waste { Waste, futile_lookups }

// The claims have the headings and the order of "What's proved" in README.md. proved.stet has the
// rest of those on unmentioned fields and on a list.
pub fn analyze(declared: Pipeline, request: Request, input_fields: [Text]) -> Report {
  // Schemas
  //
  // Whatever the output schema says is true of every record that comes out, even if there are
  // faults.
  claim delivers(declared.stages, request, result.input, result.output)

  // The input has to have a field exactly if it's the only source of something that's required.
  claim every field: Text {
    result.input.guarantees(field) == is_indispensable(declared.stages, request, field)
  }

  // No guarantee depends on the input making up for an arm that doesn't produce the field.
  claim earns_guarantees(declared.stages, request, result.input, result.output)

  // Faults
  //
  // If there are no faults, no step, branch or request finds a field missing or of the wrong type.
  // That's also so if the only fault is that nothing comes out.
  claim if result.has_no_unmet_need() { meets_every_need(declared.stages, request, result.input) }

  // Nor does any test find that it has no arm for a record.
  claim if result.has_no_unmet_need() { strands_nothing(declared.stages, request, result.input) }

  // If there are no faults, some route reaches the end by no arm that's listed as never taken.
  claim if result.faults.is_empty() { has_route(declared.stages, Set.of(result.never_taken)) }

  // A pipeline that lets out a record which fits its input schema is never said to let none out.
  claim every fault in result.faults {
    if fault.problem is :nothing_comes_out {
      lets_nothing_out(declared.stages, request, result.input)
    }
  }

  // That fault comes alone, only if there's no such route, and at a test that has no way on.
  claim every fault in result.faults {
    if fault.problem is :nothing_comes_out {
      result.faults.size == 1
        and not has_route(declared.stages, Set.of(result.never_taken))
        and has_dead_end(declared.stages, Set.of(result.never_taken), fault)
    }
  }

  // A step that's blamed for a delete, a rename or writing a type does have such an action, and a
  // branch that's blamed for letting records through is a test.
  claim every fault in result.faults {
    fault.problem is :conflict(_, _) | :not_missing(:input(_)) | :nothing_comes_out
      or (fault.problem.citation() is some(cited) and declares(declared.stages, cited))
  }

  // Arms that are never taken
  //
  // No record enters an arm that's listed as never taken, even if there are faults.
  claim avoids(declared.stages, request, result.input, result.never_taken)

  // Drops and last points
  //
  // No suggested drop alters the requested output, or anything that a step or a branch reads.
  claim every point, dropped in result.drops {
    every field in dropped {
      may_drop(declared.stages, request, input_fields, point, field)
    }
  }

  // Nor does dropping a field at any of its last points before the end.
  claim every field, points in result.last_needed {
    every point in points {
      point == :end or may_drop(declared.stages, request, input_fields, point, field)
    }
  }

  // The start is one of a field's last points exactly if it's dropped there.
  claim every field: Text {
    lists(result.last_needed, :start, field) == result.drops_at_start(field)
  }

  // A field is needed at the end exactly if it's requested, and isn't sure to be absent.
  claim every field, shape in result.output.fields {
    result.last_needed.get(field) is some(points)
      and points.has(:end) == (is_requested(field, request) and shape is not :absent)
  }

  // Unmentioned fields
  //
  // The report says nothing of a field unless the pipeline or the request names it, apart from
  // dropping a listed one at the start.
  claim every field: Text {
    is_named = names(declared.stages, request, field)
    result.output.fields.has(field) == is_named
      and result.last_needed.has(field) == (is_named or result.drops_at_start(field))
      and (is_named or not result.input.fields.has(field))
  }

  // A list of input fields
  //
  // A listed field is dropped at the start exactly if nothing needs the value that it came in with.
  claim every field in input_fields {
    result.drops_at_start(field) == not needed_at_start(declared.stages, request, field)
  }

  // Waste
  //
  // Wasted values can be left unset, and no requested field, check, effect or branch will notice.
  // A wasted step that reads one may, so its reads have to go first.
  claim can_be_cut(result.waste, declared.stages, request)

  // A wasted value is reported under the field that its action sets.
  claim every item in result.waste {
    item.reason is :already_gone(_) or sets(declared.stages, item)
  }

  fields = mentioned_fields(declared, request)
  var assumed = Assumption.any_input(), trail = Trail {}
  var end = go_forward(declared, request, assumed, edit trail)
  requirements = inputs.requirements(trail.uses)
  input = inputs.to_schema(requirements)

  // What enters a test's arms depends on the input's schema, which is only known now.
  if contains_test(declared.stages) {
    assumed = Assumption.fitting(input)
    trail = Trail {}
    end = go_forward(declared, request, assumed, edit trail)
  }

  output = end.to_schema(fields, input)
  never_taken = trail.never_taken()
  spec stages = declared.stages
  proof flow.output_is_sound(stages, request, end, trail, fields, input, output, assumed)
  proof flow.guarantees_are_earned(stages, request, end, trail, fields, input, output, assumed)
  proof flow.met_uses_are_enough(stages, request, end, trail, fields, input, assumed)
  proof meaning.met_needs_strand_nothing(stages, request, input)
  proof flow.untaken_arms_are_avoided(
    stages, request, end, trail, fields, input, never_taken, assumed,
  )

  closed = Set.of(never_taken)
  proof routes.records_need_a_route(stages, request, input, closed)
  var all_faults = faults.find(trail.uses, input, requirements)
  prove all_faults.is_empty() or all_faults[0].problem is not :nothing_comes_out
  if all_faults.is_empty() and dead_end.find(declared.stages, closed) is some(fault) {
    all_faults.push(fault)
  }

  expected = expected_inputs(trail.deletions, input_fields)
  found = demand.find(declared, request, expected)
  drops = to_drops(found.last_points)
  proof start_is_reported(stages, request, expected, found.last_points, drops)
  Report {
    input,
    output,
    faults: all_faults,
    waste: all_waste(trail, found.waste, declared),
    drops,
    last_needed: to_last_needed(found.last_points, request, output),
    never_taken,
  }
}

// Fills in an empty trail, and returns the flow at the end of the pipeline.
fn go_forward(
  declared: Pipeline,
  request: Request,
  assumed: Assumption,
  edit trail: Trail,
) -> Flow {
  require trail.uses.is_empty(), trail.deletions.is_empty()
  claim flow.follows_stages(Flow(), declared.stages, result, trail, assumed)
  claim result.has_noted(request.needs(), trail.uses)

  // Only the first pass is asked which fields the input has to have.
  claim assumed.is_inferred() or every field: Text {
    flow.rely_on(trail.uses, field) == is_indispensable(declared.stages, request, field)
  }

  claim every citation: Citation {
    if trail.cites(citation) {
      declares(declared.stages, citation)
        or any need in request.needs() { citation == :input(need.field) }
    }
  }

  claim every deletion in trail.deletions {
    every field: Text {
      if deletion.slot.cites(:input(field)) { meaning.mentions(declared.stages, field) }
    }
  }

  var end = Flow()
  end.pass(declared.stages, assumed, edit trail)
  spec stage_uses = trail.uses
  end.note_needs(:output, request.needs(), edit trail)
  proof flow.reliance_is_exact(declared.stages, request, end, stage_uses, trail.uses, assumed)

  end
}

fn mentioned_fields(declared: Pipeline, request: Request) -> Set<Text> {
  claim every field: Text { result.has(field) == names(declared.stages, request, field) }

  var fields = Set<Text>()
  collect_fields(declared.stages, edit fields)
  for need in request.needs() { fields.add(need.field) }
  fields
}

// The fields that the input is expected to have, each once: those that a step deletes though none
// has produced them, and then those that the caller listed.
fn expected_inputs(deletions: [Deletion], input_fields: [Text]) -> List<Text> {
  claim every field in input_fields { result.has(field) }
  claim every field in result {
    input_fields.has(field) or any deletion in deletions { deletion.slot.cites(:input(field)) }
  }

  var fields = Set<Text>()
  for Deletion { field, slot, .. } in deletions {
    if slot.origins.has(:input(field)) and slot.splits.is_empty() { fields.add(field) }
  }

  fields.extend(input_fields)
  fields.into_list()
}

// Puts both passes' waste in the pipeline's order.
fn all_waste(trail: Trail, found_backward: [Waste], declared: Pipeline) -> List<Waste> {
  claim every cut: Cut {
    is_called_wasted(cut, result) == is_called_wasted(cut, found_backward)
  }

  claim every item in result { item.reason is :already_gone(_) or found_backward.has(item) }

  var items = futile_lookups(trail) + found_backward.reversed()
  items.sort_by(item => (position_of(:after(item.stage), declared), item.action else 0))
  items
}
