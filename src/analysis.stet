// Runs the passes, and puts their findings together.
import ./faults
import ./flow { Flow, Use }
import ./input as inputs
import ./pipeline { Pipeline, Request, collect_fields }
import ./report { Report }

pub fn analyze(declared: Pipeline, request: Request) -> Report {
  var fields = Set<Text>()
  collect_fields(declared.stages, edit fields)
  for need in request.needs() { fields.add(need.field) }

  var end = Flow(), uses = List<Use>()
  end.pass(declared.stages, edit uses)
  for need in request.needs() { uses.push(end.use(:output, need)) }

  requirements = inputs.requirements(uses)
  input = inputs.to_schema(requirements)
  Report {
    input,
    output: end.to_schema(fields, input),
    faults: faults.find(uses, input, requirements),
  }
}
