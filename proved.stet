// The package's laws, stated for every pipeline, record and run. src/meaning.stet defines the
// terms.
import ./fieldflow { Pipeline, Point, Report, Request, analyze }
import ./src/liveness { may_drop }
import ./src/meaning { Choices, Record, State, mentions, names, run }

// Whether each of a run's drops is one that the report suggests, in either of the ways that it can.
pub spec fn follows_advice(choices: Choices, report: Report) -> Bool {
  every drop in choices.drops { advises(report, drop.0, drop.1) }
}

pub spec fn advises(report: Report, point: Point, field: Text) -> Bool {
  opaque
  (report.drops.get(point) is some(fields) and fields.has(field))
    or (point != :end and report.last_needed.get(field) is some(points) and points.has(point))
}

// Any such drop is harmless, whatever else is dropped.
pub proof fn advice_is_safe(pipeline: Pipeline, request: Request, point: Point, field: Text) {
  claim if analyze(pipeline, request) returns report {
    if advises(report, point, field) { may_drop(pipeline.stages, request, point, field) }
  }
}

// A field that no step or branch mentions comes out as it went in, or stays missing, whichever of
// the suggested drops are made.
pub proof fn unmentioned_fields_pass_through(
  pipeline: Pipeline,
  request: Request,
  input: Record,
  choices: Choices,
  field: Text,
) {
  require not mentions(pipeline.stages, field)

  spec is_unchanged =
    run(pipeline.stages, request, input, choices).record.get(field) == input.get(field)
  claim if choices.drops.is_empty() { is_unchanged }
  claim if analyze(pipeline, request) returns report {
    if follows_advice(choices, report) { is_unchanged }
  }

  if choices.drops.first_where(drop => drop.1 == field) is some(drop) {
    advice_is_safe(pipeline, request, drop.0, field)
  } else {
    start = meaning.reach(:start, choices, State { record: input, sights: [] })
    meaning.stages_leave_alone(pipeline.stages, field, choices, start)
  }
}

// Unless the request names it, such a field isn't in the schemas, the drops or the last points.
pub proof fn unmentioned_fields_go_unreported(pipeline: Pipeline, request: Request, field: Text) {
  require not names(pipeline.stages, request, field)
  claim if analyze(pipeline, request) returns report {
    not report.input.fields.has(field)
      and not report.output.fields.has(field)
      and not report.last_needed.has(field)
      and every _, dropped in report.drops { not dropped.has(field) }
  }
}
