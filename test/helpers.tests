// Small pipelines that many checks use, and short ways to show the parts of a report.
import fieldflow {
  Action, Fault, Pipeline, Report, Request, Schema, Stage, Type, analyze, anything, arm, branch,
  branch_on, null, step, when,
}

pub const money: Type = Type.named("money")

pub fn report_on(
  stages: [Stage],
  request: Request = :at_least([]),
  input_fields: [Text] = [],
) -> Report {
  analyze(Pipeline(stages), request, input_fields)
}

pub fn listed(schema: Schema) -> Text {
  schema.fields.map((field, shape) => "{field}: {shape}").join(", ")
}

pub fn messages(faults: [Fault]) -> List<Text> { faults.map(fault => "{fault}") }

pub fn never_taken(report: Report) -> List<Text> { report.never_taken.map(arm => "{arm}") }

pub fn drops_in(report: Report) -> List<Text> {
  report.drops.map((point, fields) => "{fields.join(", ")} {point}")
}

// A step that only some records take, on the arm "yes" of the branch "{name}?".
pub fn sometimes(name: Str, actions: [Action]) -> Stage {
  branch("{name}?", [], [arm("yes", [step(name, actions)]), arm("no", [])])
}

// The branch "either", whose arms "left" and "right" each have a step of the same name.
pub fn either(left: [Action], right: [Action]) -> Stage {
  branch("either", [], [arm("left", [step("left", left)]), arm("right", [step("right", right)])])
}

// A `branch_on` whose arm "no" stops a missing or null field, and whose arm "yes" takes anything
// else.
pub fn null_check(name: Str, field: Str) -> Stage {
  arms = [when("no", :optional(null), [], stops: true), when("yes", :present(anything), [])]
  branch_on(name, field, arms)
}
