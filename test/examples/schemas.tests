import fieldflow {
  adds, changes, changes_if_present, deletes, float, int, optional, reads, reads_if_present,
  renames, renames_if_present, required, step, text,
}
import ../helpers { drops_in, either, listed, report_on, sometimes }

test "an empty pipeline needs and gives just what's requested" {
  report = report_on([], :only([required("a", int), optional("b", text)]))
  expect listed(report.input) == "a: int, b: text (optional)"
  expect report.output == report.input
}

test "the input has what's read before it's added" {
  report = report_on([
    step("first", [reads("a", int), adds("b", text), changes("c", text, float)]),
    step("second", [reads("b", text), reads_if_present("d"), deletes("e")]),
  ])

  expect listed(report.input) == "a: int, c: text, d: anything (optional)"
  expect listed(report.output) == "a: int, b: text, c: float, d: anything (optional), e: absent"
}

test "a need is carried back through renames" {
  report = report_on(
    [step("first", [renames_if_present("a", "b")]), step("second", [renames("b", "c")])],
    :only([required("c", int)]),
  )

  expect listed(report.input) == "a: int"
  expect listed(report.output) == "a: absent, b: absent, c: int"
}

test "the input meets the needs of every arm" {
  report = report_on([either([reads("a", int.union(text))], [reads("a", int.union(float))])])
  expect listed(report.input) == "a: int"
}

test "changing a field if it's present leaves it optional, until something requires it" {
  stages = [step("parse", [changes_if_present("a", text, int)])]
  expect listed(report_on(stages).output) == "a: int (optional)"

  report = report_on(stages, :only([required("a", int)]))
  expect listed(report.input) == "a: text" and listed(report.output) == "a: int"
}

test "a field that every arm produces is guaranteed, with any arm's type" {
  report = report_on([either([adds("a", int)], [reads("b", text), renames("b", "a")])])
  expect listed(report.output) == "a: int or text, b: text (optional)"
}

test "a field that only some arms produce isn't guaranteed, even if it's required" {
  report = report_on([sometimes("s", [adds("a", int)])], :only([required("a", int)]))
  expect listed(report.input) == "a: int (optional)"
  expect listed(report.output) == "a: int (optional)"
}

test "on the other arms, the input's own value passes through" {
  expect listed(report_on([sometimes("s", [adds("a", int)])]).output) == "a: anything (optional)"

  report = report_on([step("check", [reads("a", text)]), sometimes("s", [adds("a", int)])])
  expect listed(report.output) == "a: int or text"
}

test "changing or renaming an uncertain field doesn't make it certain" {
  report = report_on([
    sometimes("s", [adds("a", int)]),
    step("later", [changes("a", int, text), renames("a", "b")]),
  ])

  expect listed(report.output) == "a: absent, b: text (optional)"
}

test "an optional request for a field that's gone is neither a fault nor waste" {
  stages = [step("tidy", [renames("mail", "email")])]
  report = report_on(stages, :at_least([optional("mail", text)]))
  expect report.faults.is_empty() and report.waste.is_empty()
  expect listed(report.input) == "mail: anything"
  expect listed(report.output) == "mail: absent, email: anything"
}

test "names are flat, so deleting user leaves user.id alone" {
  report = report_on([step("scrub", [deletes("user")]), step("load", [reads("user.id", int)])])
  expect report.faults.is_empty() and listed(report.input) == "user.id: int"
  expect drops_in(report) == ["user at the start"]
}
