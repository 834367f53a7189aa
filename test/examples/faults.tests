import fieldflow {
  Fault, adds, anything, arm, branch, changes, deletes, float, int, reads, reads_if_present,
  renames, required, step, text,
}
import ../helpers { either, messages, report_on, sometimes }

test "a fault names the step that fails, and the one that renamed its field" {
  report = report_on([step("tidy", [renames("a", "b")]), step("send", [reads("a")])])
  expect report.faults
    == [Fault { site: :stage("send"), field: "a", problem: :missing(:renamed("tidy", "a", "b")) }]

  expect "{report.faults[0]}" == "'send' needs a, which is missing: 'tidy' renamed a to b"
}

test "a step that needs a missing field twice has one fault" {
  stages = [step("scrub", [deletes("a")]), step("tidy", [reads("a", text), renames("a", "b")])]
  expect messages(report_on(stages).faults)
    == ["'tidy' needs a, which is missing: 'scrub' deleted a"]
}

test "branches and the output have faults too" {
  stages = [
    sometimes("scrub", [deletes("a")]),
    branch("route", [required("a")], [arm("x", []), arm("y", [])]),
  ]

  expect messages(report_on(stages, :only([required("a")])).faults) == [
    "'route' needs a, which may be missing: 'scrub' deleted a",
    "the output needs a, which may be missing: 'scrub' deleted a",
  ]
}

test "a field that only some arms produce can't be required" {
  produce = each(adds("a", int), renames("b", "a"))
  expect messages(report_on([sometimes("s", [produce]), step("use", [reads("a")])]).faults)
    == ["'use' needs a, which may be missing: not every arm of 's?' is sure to produce it"]

  expect report_on([sometimes("s", [produce]), step("use", [reads_if_present("a")])]).faults
    .is_empty()
}

test "an arm may override a field that the input has to have anyway" {
  use = step("use", [reads("a", int)])
  expect report_on([step("check", [reads("a")]), sometimes("s", [adds("a", int)]), use]).faults
    .is_empty()
  expect report_on([either([adds("a", int)], [reads("a")]), use]).faults.is_empty()
}

test "one arm doesn't see what another does" {
  expect report_on([either([deletes("a")], [reads("a")])]).faults.is_empty()
}

test "a field can be added again after it's deleted" {
  expect report_on([step("s", [deletes("a"), adds("a", int), reads("a", int)])]).faults.is_empty()
}

test "a wrong type is traced through a rename, to the arm that wrote it" {
  stages = [
    either([adds("a", int)], [changes("a", anything, text)]),
    step("use", [renames("a", "b"), reads("b", int.union(float))]),
  ]

  expect messages(report_on(stages).faults)
    == ["'use' needs b as float or int, but 'right' wrote it as text"]
}

test "a value of any type doesn't fit a narrower one, even if it's optional" {
  expect messages(report_on([step("s", [adds("a", anything), reads_if_present("a", int)])]).faults)
    == ["'s' needs a as int, but 's' wrote it as anything"]
}

test "a branch that only reads a field isn't blamed for its absence" {
  stages = [
    sometimes("before", [reads_if_present("a")]),
    sometimes("s", [adds("a", int)]),
    sometimes("after", [reads_if_present("a")]),
  ]

  expect messages(report_on(stages, :only([required("a")])).faults)
    == ["the output needs a, which may be missing: not every arm of 's?' is sure to produce it"]
}
