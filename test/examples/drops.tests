import fieldflow {
  adds, arm, branch, deletes, int, optional, reads, reads_if_present, renames, required, step,
}
import ../helpers { drops_in, either, report_on, sometimes }

test "a field can go after the last step that reads it, unless it's requested" {
  report = report_on(
    [
      step("first", [reads("a"), reads("b"), adds("c", int)]),
      step("second", [reads_if_present("b"), reads("c"), adds("d", int)]),
    ],
    :only([required("d")]),
  )

  expect drops_in(report) == ["a after 'first'", "b, c after 'second'"]
  expect report.last_needed["b"] == [:after("second")]
  expect report.last_needed["d"] == [:end]
  expect not report.last_needed.has("other")
}

test "if the whole record is wanted, only what's deleted or replaced later can go" {
  report = report_on([
    step("first", [reads("a"), reads("b"), reads("c")]),
    step("second", [deletes("a"), adds("b", int), deletes("unread")]),
  ])

  expect drops_in(report) == ["unread at the start", "a, b after 'first'"]
  expect report.last_needed["a"] == [:after("first")]
  expect report.last_needed["b"] == [:after("first"), :end]
  expect report.last_needed["unread"] == [:start]
}

test "each arm has its own last point" {
  report = report_on([either([reads("a")], [reads("b")])], :only([]))
  expect report.last_needed["a"] == [:after("left"), :entering("either", "right")]
  expect report.last_needed["b"] == [:entering("either", "left"), :after("right")]
}

test "what only a branch reads can go on entering any arm" {
  report = report_on([branch("b", [required("a")], [arm("x", []), arm("y", [])])], :only([]))
  expect drops_in(report) == ["a on entering arm 'x' of 'b'", "a on entering arm 'y' of 'b'"]
}

test "a value that only some arms replace is kept on the others" {
  stages = [step("default", [adds("a", int)]), sometimes("override", [adds("a", int)])]
  expect drops_in(report_on(stages, :only([required("a")])))
    == ["a on entering arm 'yes' of 'override?'"]
}

test "a field is kept until it's renamed, even if nothing reads it afterward" {
  stages = [step("first", [reads("a")]), step("second", [renames("a", "b")])]
  expect drops_in(report_on(stages, :only([]))) == ["b after 'second'"]
}

test "a field that its last reader removes needs no drop, but has a last point" {
  remove = each(deletes("a"), renames("a", "b"))
  report = report_on([step("s", [reads("a"), remove])])
  expect report.drops.is_empty()
  expect report.last_needed["a"] == [:after("s")]
}

test "reading a field that the step has just deleted doesn't leave anything to drop" {
  report = report_on([step("s", [deletes("a"), reads_if_present("a")])], :only([]))
  expect drops_in(report) == ["a at the start"]
}

test "a requested field is needed at the end, even if it's optional" {
  stages = [sometimes("s", [adds("a", int)]), step("t", [reads_if_present("a")])]
  expect report_on(stages, :only([optional("a")])).last_needed["a"]
    == [:entering("s?", "yes"), :end]

  expect report_on(stages).last_needed["a"] == [:entering("s?", "yes"), :end]
  expect report_on([], :only([optional("a")])).last_needed["a"] == [:end]
}

test "a requested field that never comes out isn't needed at the end" {
  expect report_on([step("s", [deletes("a")])], :only([optional("a")])).last_needed["a"] == [:start]
}
