// Needs that conflict over a field of the input. Beyond a `branch_on`, only some kinds reach them.
import fieldflow {
  Stage, Type, adds, anything, arm, branch, branch_on, changes, float, int, null, reads,
  reads_if_present, renames, required, step, text, when,
}
import ../helpers { listed, messages, never_taken, null_check, report_on }

fn reader(name: Str, type: Type) -> Stage { step(name, [reads("x", type)]) }

fn words_or_rest(words: [Stage], rest: [Stage]) -> Stage {
  branch_on("t", "x", [
    when("words", :present(text), words),
    when("rest", :present(anything), rest),
  ])
}

test "when two needs of the input conflict, the later one is at fault" {
  stages = [step("first", [reads("a", int), renames("a", "b")]), step("second", [reads("b", text)])]
  expect messages(report_on(stages).faults)
    == ["'second' needs b as text, but 'first' limits the input's a to int"]
  expect report_on(stages).input.shape("a") == :present(int)
}

test "a conflict blames the last step that narrowed the type, and not one that merely agreed" {
  stages = [
    step("loose", [reads("a", int.union(float))]),
    step("strict", [reads("a", int)]),
    step("bystander", [reads("a", each(anything, int, int.union(text)))]),
    step("use", [reads("a", text)]),
  ]

  expect messages(report_on(stages).faults)
    == ["'use' needs a as text, but 'strict' limits the input's a to int"]
}

test "needs conflict even if they're optional and on different arms" {
  first = arm("first", [step("a", [reads_if_present("x", int)])])
  second = arm("second", [step("b", [reads_if_present("x", float)])])
  report = report_on([branch("source", [], [first, second])])
  expect listed(report.input) == "x: int (optional)"
  expect messages(report.faults) == ["'b' needs x as float, but 'a' limits the input's x to int"]
}

test "needs still conflict beyond a null check" {
  report = report_on([
    null_check("has_id", "id"),
    step("s", [reads("id", int)]),
    step("t", [reads("id", text)]),
  ])
  expect messages(report.faults)
    == ["'t' needs id as text, but 's' limits the input's id to int or null"]
}

test "accepting null doesn't save a need from a conflict past a null check" {
  first = reader("a", each(int, int.union(null)))
  report =
    report_on([null_check("t", "x"), first, reader("b", null.union(text))], :only([required("x")]))
  expect messages(report.faults)
    == ["'b' needs x as null or text, but 'a' limits the input's x to int or null"]
  expect listed(report.input) == "x: int or null (optional)" and listed(report.output) == "x: int"
  expect report.never_taken.is_empty()
}

test "nor does it save the request" {
  report =
    report_on([null_check("t", "x"), reader("a", int)], :only([required("x", null.union(text))]))
  expect messages(report.faults)
    == ["the output needs x as null or text, but 'a' limits the input's x to int or null"]
}

test "needs conflict inside an arm, though an earlier arm takes what the later need accepts" {
  stages = [words_or_rest([], [reader("a", int), reader("b", text)])]
  report = report_on(stages, :only([required("x")]))
  expect messages(report.faults)
    == ["'b' needs x as text, but 'a' limits the input's x to int or text"]
  expect listed(report.input) == "x: int or text" and report.never_taken.is_empty()
}

test "needs don't conflict if a kind that they share can reach them" {
  checked = [null_check("t", "x"), reader("a", int), reader("b", int.union(null))]
  report = report_on(checked, :only([required("x")]))
  expect report.faults.is_empty()
  expect listed(report.input) == "x: int or null (optional)" and listed(report.output) == "x: int"

  plain = report_on([reader("a", int.union(null)), reader("b", null.union(text))])
  expect plain.faults.is_empty() and listed(plain.input) == "x: null"
}

test "a kind reaches a need if the arm that takes it carries on" {
  words = step("trim", [each(reads("x"), changes("x", text, text))])
  report = report_on([reader("a", int.union(text)), words_or_rest([words], []), reader("b", text)])
  expect report.faults.is_empty() and listed(report.input) == "x: text"
}

test "a null from another source doesn't hide a conflict past a null check" {
  other = step("other", [each(adds("x", null), renames("y", "x"))])
  arms = [arm("checked", [null_check("t", "x"), reader("a", int)]), arm("other", [other])]
  expect messages(report_on([branch("source", [], arms), reader("b", null.union(text))]).faults)
    == ["'b' needs x as null or text, but 'a' limits the input's x to int or null"]
}

test "a need that accepts nothing that can reach it conflicts with any limit, even a later one" {
  (a, b) = (reader("a", text), reader("b", int))
  expect messages(report_on([words_or_rest([], [a, b])]).faults)
    == ["'a' needs x as text, but 'b' limits the input's x to int or text"]

  alone = report_on([words_or_rest([], [a])])
  expect alone.faults.is_empty() and listed(alone.input) == "x: text"
  expect never_taken(alone) == ["arm 'rest' of 't'"]
}
