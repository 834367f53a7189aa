// The package's laws, stated for every pipeline, record and run. src/meaning.stet defines the
// terms.
import ./fieldflow { Pipeline, Request }
import ./src/meaning { Choices, Record, State, mentions, run }

// A field that no step or branch mentions comes out as it went in, or stays missing.
pub proof fn unmentioned_fields_pass_through(
  pipeline: Pipeline,
  request: Request,
  input: Record,
  choices: Choices,
  field: Text,
) {
  require choices.drops.is_empty(), not mentions(pipeline.stages, field)
  claim run(pipeline.stages, request, input, choices).record.get(field) == input.get(field)

  meaning.stages_leave_alone(pipeline.stages, field, choices, State { record: input, sights: [] })
}
