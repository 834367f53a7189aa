// Needs that conflict beyond a test, where only some kinds can reach them.
import ../helpers { listed, messages, null_check, report_on }
import fieldflow {
  Stage, Type, adds, anything, arm, branch, branch_on, changes, int, null, reads, renames, required,
  step, text, when,
}

fn reader(name: Str, type: Type) -> Stage { step(name, [reads("x", type)]) }

fn words_or_rest(words: [Stage], rest: [Stage]) -> Stage {
  branch_on("t", "x", [
    when("words", :present(text), words),
    when("rest", :present(anything), rest),
  ])
}

test "accepting null doesn't save a need from a conflict past a null check" {
  first = reader("a", each(int, int.union(null)))
  report =
    report_on([null_check("t", "x"), first, reader("b", null.union(text))], :only([required("x")]))
  expect messages(report.faults)
    == ["'b' needs x as null or text, but 'a' limits the input's x to int or null"]
  expect listed(report.input) == "x: int or null (optional)" and listed(report.output) == "x: int"
  expect report.never_taken.is_empty()
}

test "nor does it save the request" {
  report =
    report_on([null_check("t", "x"), reader("a", int)], :only([required("x", null.union(text))]))
  expect messages(report.faults)
    == ["the output needs x as null or text, but 'a' limits the input's x to int or null"]
}

test "needs conflict inside an arm, though an earlier arm takes what the later need accepts" {
  stages = [words_or_rest([], [reader("a", int), reader("b", text)])]
  report = report_on(stages, :only([required("x")]))
  expect messages(report.faults)
    == ["'b' needs x as text, but 'a' limits the input's x to int or text"]
  expect listed(report.input) == "x: int or text" and report.never_taken.is_empty()
}

test "needs don't conflict if a kind that they share can reach them" {
  checked = [null_check("t", "x"), reader("a", int), reader("b", int.union(null))]
  report = report_on(checked, :only([required("x")]))
  expect report.faults.is_empty()
  expect listed(report.input) == "x: int or null (optional)" and listed(report.output) == "x: int"

  plain = report_on([reader("a", int.union(null)), reader("b", null.union(text))])
  expect plain.faults.is_empty() and listed(plain.input) == "x: null"
}

test "a kind reaches a need if the arm that takes it carries on" {
  words = step("trim", [each(reads("x"), changes("x", text, text))])
  report = report_on([reader("a", int.union(text)), words_or_rest([words], []), reader("b", text)])
  expect report.faults.is_empty() and listed(report.input) == "x: text"
}

test "a null from another source doesn't hide a conflict past a null check" {
  other = step("other", [each(adds("x", null), renames("y", "x"))])
  arms = [arm("checked", [null_check("t", "x"), reader("a", int)]), arm("other", [other])]
  expect messages(report_on([branch("source", [], arms), reader("b", null.union(text))]).faults)
    == ["'b' needs x as null or text, but 'a' limits the input's x to int or null"]
}

test "a need that accepts nothing that can reach it conflicts with any limit, even a later one" {
  (a, b) = (reader("a", text), reader("b", int))
  expect messages(report_on([words_or_rest([], [a, b])]).faults)
    == ["'a' needs x as text, but 'b' limits the input's x to int or text"]

  alone = report_on([words_or_rest([], [a])])
  expect alone.faults.is_empty() and listed(alone.input) == "x: text"
  expect alone.never_taken.map(arm => "{arm}") == ["arm 'rest' of 't'"]
}
