// The package's laws, stated for every pipeline, record and run. src/meaning.stet defines the
// terms.
import ./fieldflow { Pipeline, Point, Report, Request, analyze }
import ./src/liveness { may_drop }
import ./src/meaning { Choices, Record, State, is_requested, mentions, names, run }

// Whether each of a run's drops is one that the report suggests, in either of the ways that it can.
pub spec fn follows_advice(choices: Choices, report: Report) -> Bool {
  every drop in choices.drops { advises(report, drop.0, drop.1) }
}

pub spec fn advises(report: Report, point: Point, field: Text) -> Bool {
  opaque
  (report.drops.get(point) is some(fields) and fields.has(field))
    or (point != :end and report.last_needed.get(field) is some(points) and points.has(point))
}

// Any such drop is harmless, whatever else is dropped.
pub proof fn advice_is_safe(
  pipeline: Pipeline,
  request: Request,
  input_fields: List<Text>,
  point: Point,
  field: Text,
) {
  claim if analyze(pipeline, request, input_fields) returns report {
    if advises(report, point, field) {
      may_drop(pipeline.stages, request, input_fields, point, field)
    }
  }
}

// A field that no step or branch mentions comes out as it went in, or stays missing, whichever of
// the suggested drops are made, unless it's listed and isn't requested.
pub proof fn unmentioned_fields_pass_through(
  pipeline: Pipeline,
  request: Request,
  input_fields: List<Text>,
  input: Record,
  choices: Choices,
  field: Text,
) {
  require not mentions(pipeline.stages, field)

  spec is_unchanged =
    run(pipeline.stages, request, input, choices).record.get(field) == input.get(field)
  claim if choices.drops.is_empty() { is_unchanged }
  claim if analyze(pipeline, request, input_fields) returns report {
    must_stay = is_requested(field, request) or not input_fields.has(field)
    if must_stay and follows_advice(choices, report) { is_unchanged }
  }

  if choices.drops.first_where(drop => drop.1 == field) is some(drop) {
    advice_is_safe(pipeline, request, input_fields, drop.0, field)
    liveness.stages_ignore(pipeline.stages, field, is_requested(field, request))
  } else {
    start = meaning.reach(:start, choices, State { record: input, sights: [] })
    meaning.stages_leave_alone(pipeline.stages, field, choices, start)
  }
}

// Unless the request names it, such a field isn't in the schemas. Unless it's listed, it isn't in
// the drops or the last points either.
pub proof fn unmentioned_fields_go_unreported(
  pipeline: Pipeline,
  request: Request,
  input_fields: List<Text>,
  field: Text,
) {
  require not names(pipeline.stages, request, field)
  claim if analyze(pipeline, request, input_fields) returns report {
    is_left_alone = not report.last_needed.has(field)
      and every _, dropped in report.drops { not dropped.has(field) }

    not report.input.fields.has(field)
      and not report.output.fields.has(field)
      and (input_fields.has(field) or is_left_alone)
  }
}

// A list never changes the schemas, the faults, the wasted work or the arms that are never taken.
pub proof fn a_list_only_affects_drops(
  pipeline: Pipeline,
  request: Request,
  input_fields: List<Text>,
) {
  claim if analyze(pipeline, request) returns plain
      and analyze(pipeline, request, input_fields) returns listed {
    identical(listed, Report { ..plain, drops: listed.drops, last_needed: listed.last_needed })
  }
}
