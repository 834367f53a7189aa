// A random pipeline, its report, and all that the model needs to judge that report.
import fieldflow { Fault, Report, Request, Shape, Stage }
import random
import ../helpers { report_on }
import ../model/model { Event, Outcome, Record, Sight, Value, all_kinds, run, states_of }
import ./samples { Sample, fields, filtering_sample, sample, some_input_fields }
import ../model/spots { Spot, spots_in }

pub data Trial {
  stages: List<Stage>,
  request: Request,
  input_fields: List<Text> = [],
  report: Report,
  routes: List<List<Event>>,
}

// Some rules are only exact if any record may take any arm, so their checks ask for no `branch_on`.
pub fn Trial.new(seed: u64, has_tests: Bool = true) -> Trial { Trial.of(sample(seed, has_tests)) }

fn Trial.of(chosen: Sample) -> Trial {
  Sample { stages, request } = chosen
  report = report_on(stages, request)
  Trial { stages, request, report, routes: model.routes(stages, request, report.never_taken) }
}

// The faults, other than that nothing comes out.
pub fn Trial.unmet_needs(self) -> List<Fault> {
  @report.faults.filter(fault => fault.problem != :nothing_comes_out)
}

// Every input that fits the schema. Each also has a field that no step mentions.
pub fn Trial.inputs(self) -> List<Record> {
  var inputs: List<Record> = [with_field(Record(), "extra", "other")]
  for field in fields {
    states = states_of(@report.input.shape(field))
    inputs = inputs.flat_map(input => states.map(state => with_field(input, field, state)))
  }

  inputs
}

pub fn with_field(take record: Record, field: Str, state: Str) -> Record {
  record[field] = Value { kind: state, history: Set.of([("input", field)]) }
  if state == "missing" { record.swap_remove(field) }
  record
}

pub fn Trial.outcomes(self, inputs: [Record]) -> List<Outcome> {
  var found = List<Outcome>()
  for route in @routes {
    for input in inputs {
      for pick in 0..all_kinds.size { found.push(run(route, input, pick, Map())) }
    }
  }

  found
}

pub fn Trial.sights(self, inputs: [Record]) -> List<Sight> {
  @outcomes(inputs).flat_map(outcome => outcome.sights)
}

// Each (step, field) whose value goes into the output, a branch's choice, a check or an effect.
pub fn Trial.used_values(self) -> Set<(Text, Text)> {
  var used = Set<(Text, Text)>()
  var full = Record()
  for field in fields { full = with_field(full, field, "other") }
  for outcome in @outcomes([full]) {
    for sight in outcome.sights {
      if sight.is_noticed and sight.value is some(value) { used.add_all(value.history) }
    }

    if @request is :at_least(_) and not outcome.has_stopped {
      for _, value in outcome.record { used.add_all(value.history) }
    }
  }

  used
}

// Some mistakes show in only one pipeline in hundreds, so a cheap test tries many for each seed.
pub fn many_trials(seed: u64, has_tests: Bool = true) -> List<Trial> {
  List.filled_by(20, n => Trial(seed *% 20 +% u64(n), has_tests))
}

pub fn filtering_trials(seed: u64) -> List<Trial> {
  List.filled_by(10, n => Trial.of(filtering_sample(seed *% 10 +% u64(n))))
}

// Like `many_trials`, but each report is asked for with a list of the input's fields.
pub fn listed_trials(seed: u64) -> List<Trial> {
  var rng = random.new(seed)
  many_trials(seed).map(trial => {
    input_fields = some_input_fields(edit rng)
    Trial { ..trial, input_fields, report: report_on(trial.stages, trial.request, input_fields) }
  })
}

pub fn Trial.spots(self) -> List<Spot> { spots_in(@stages, @routes) }
