// Pipelines that let no record out.
import ./helpers { listed, null_check, report_on }
import fieldflow {
  Report, Stage, anything, arm, branch, branch_on, changes, float, int, renames, required, step,
  when,
}

fn places(report: Report) -> List<Text> {
  report.faults.map(fault => "{fault.field} at {fault.site}")
}

fn never_taken(report: Report) -> List<Text> { report.never_taken.map(arm => "{arm}") }

fn after_tidying(stages: [Stage]) -> Report {
  report_on([step("tidy", [renames("mail", "email")])] + stages, :only([required("email")]))
}

test "a filter on an old name is at fault" {
  report = after_tidying([null_check("has_mail", "mail")])
  expect places(report) == ["mail at 'has_mail'"]
  expect never_taken(report) == ["arm 'yes' of 'has_mail'"]
  expect report.waste.map(item => "{item}")
    == ["'has_mail' looks for mail, which is never there: 'tidy' renamed mail to email"]
}

test "it's one fault if every arm of a branch has such a filter, and none if only some do" {
  left = arm("left", [null_check("first", "mail")])
  right = arm("right", [null_check("second", "mail")])
  expect places(after_tidying([branch("b", [], [left, right])])) == ["mail at 'first'"]
  expect after_tidying([branch("b", [], [left, arm("right", [])])]).faults.is_empty()
}

test "a filter on an old type is at fault" {
  arms = [when("keep", :present(int), []), when("rest", :present(anything), [], stops: true)]
  stages = [
    step("scale", [changes("x", int, float)]),
    null_check("t", "x"),
    branch_on("whole", "x", arms),
  ]
  report = report_on(stages, :only([required("x")]))
  expect places(report) == ["x at 'whole'"]
  expect listed(report.input) == "x: int" and listed(report.output) == "x: absent"
  expect never_taken(report) == ["arm 'no' of 't'", "arm 'keep' of 'whole'"]
}
