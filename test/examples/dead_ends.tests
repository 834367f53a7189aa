// Pipelines that let no record out.
import fieldflow {
  Report, Stage, anything, arm, branch, branch_on, changes, float, int, renames, required, step,
  when,
}
import ../helpers { listed, messages, never_taken, null_check, report_on }

fn places(report: Report) -> List<Text> {
  report.faults.map(fault => "{fault.field} at {fault.site}")
}

fn after_tidying(stages: [Stage]) -> Report {
  report_on([step("tidy", [renames("mail", "email")])] + stages, :only([required("email")]))
}

test "a filter on an old name is at fault" {
  report = after_tidying([null_check("has_mail", "mail")])
  expect places(report) == ["mail at 'has_mail'"] and report.faults[0].problem == :nothing_comes_out
  expect messages(report.faults)
    == ["'has_mail' tests mail and stops every record that reaches it: no record can come out"]
  expect never_taken(report) == ["arm 'yes' of 'has_mail'"]
  expect report.waste.map(item => "{item}")
    == ["'has_mail' looks for mail, which is never there: 'tidy' renamed mail to email"]
}

test "it's one fault if every arm of a branch has such a filter, and none if only some do" {
  left = arm("left", [null_check("first", "mail")])
  right = arm("right", [null_check("second", "mail")])
  expect places(after_tidying([branch("b", [], [left, right])])) == ["mail at 'first'"]
  expect after_tidying([branch("b", [], [left, arm("right", [])])]).faults.is_empty()
}

test "a filter on an old type is at fault" {
  arms = [when("keep", :present(int), []), when("rest", :present(anything), [], stops: true)]
  stages = [
    step("scale", [changes("x", int, float)]),
    null_check("t", "x"),
    branch_on("whole", "x", arms),
  ]
  report = report_on(stages, :only([required("x")]))
  expect places(report) == ["x at 'whole'"]
  expect listed(report.input) == "x: int" and listed(report.output) == "x: absent"
  expect never_taken(report) == ["arm 'no' of 't'", "arm 'keep' of 'whole'"]
}

test "the test that's blamed isn't one that can be skipped, or that nothing reaches" {
  skippable = branch("b", [], [arm("left", [null_check("first", "mail")]), arm("right", [])])
  report = after_tidying([skippable, null_check("second", "mail"), null_check("third", "mail")])
  expect places(report) == ["mail at 'second'"]
}

test "nor is it one inside an arm that stops or is never taken" {
  inner = branch(
    "b",
    [],
    [
      arm("bad", [null_check("stopped", "mail")], stops: true),
      arm("good", [null_check("live", "mail")]),
    ],
  )
  outer = branch_on("outer", "mail", [
    when("yes", :present(anything), [null_check("untaken", "mail")]),
    when("no", :absent, [inner]),
  ])
  expect places(after_tidying([outer])) == ["mail at 'live'"]
}

test "a report that has another fault doesn't get this one" {
  report = after_tidying([step("again", [renames("mail", "to")]), null_check("has_mail", "mail")])
  expect places(report) == ["mail at 'again'"]
}
