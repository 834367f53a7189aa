import fieldflow {
  Action, Stage, adds, anything, arm, branch, branch_on, deletes, int, reads, required, step, text,
  when,
}
import ../helpers { drops_in, listed, messages, money, report_on }

// The branch "{name}?", whose arm "yes" has one step and then stops.
fn diverting(name: Str, actions: [Action]) -> Stage {
  branch("{name}?", [], [arm("yes", [step(name, actions)], stops: true), arm("no", [])])
}

test "a dead letter is saved, and has no bearing on the output" {
  mark = step("mark", [adds("reason", text), adds("tries", int)])
  save = step("save", [reads("raw"), reads("reason")], has_effects: true)
  report = report_on([
    step("stamp", [adds("day", text)]),
    branch(
      "valid",
      [required("raw", text)],
      [
        arm("ok", [step("parse", [reads("raw"), adds("amount", money)])]),
        arm("bad", [mark, save], stops: true),
      ],
    ),
    step("total", [reads("amount", money), adds("total", money)]),
  ])

  expect listed(report.input) == "raw: text"
  expect report.output.fields.keys().filter(field => report.output.guarantees(field))
    == ["day", "raw", "amount", "total"]

  expect report.faults.is_empty()
  expect report.waste.map(item => "{item}")
    == ["action 2 of 'mark' sets tries, which is never used"]
  expect report.drops[:after("save")] == ["raw", "reason"]
  expect report.drops.all((_, fields) => not fields.has("day"))
  expect report.last_needed["day"] == [:end]
}

test "a stopping arm's needs shape the input and give faults" {
  report = report_on([step("scrub", [deletes("b")]), diverting("s", [reads("a", int), reads("b")])])
  expect listed(report.input) == "a: int"
  expect messages(report.faults) == ["'s' needs b, which is missing: 'scrub' deleted b"]
}

test "a field that only a stopping arm adds comes out as optional, and of any type" {
  rejecting = [step("mark", [adds("error", text)]), step("save", [reads("error")])]
  arms = [when("no", :absent, rejecting, stops: true), when("yes", :present(anything), [])]
  report = report_on([branch_on("has_id", "id", arms)])
  expect report.faults.is_empty() and report.waste.is_empty()
  expect listed(report.output) == "id: anything, error: anything (optional)"
}

test "a record leaves the whole pipeline, however deeply its arm is nested" {
  inner = [diverting("s", [each(deletes("a"), adds("a", text))]), step("next", [reads("a", int)])]
  stages = [branch("outer", [], [arm("x", inner), arm("y", [])])]
  report = report_on(stages, :only([required("a", int)]))
  expect report.faults.is_empty() and listed(report.output) == "a: int"
}

test "a stopping arm only drops what its own branch mentions" {
  filter = branch("filter", [], [arm("out", [], stops: true), arm("in", [step("s", [reads("a")])])])
  stages = [branch("outer", [required("b")], [arm("x", [filter]), arm("y", [])])]
  expect drops_in(report_on(stages + [step("t", [reads("c")])]))
    == ["a on entering arm 'out' of 'filter'"]
}
