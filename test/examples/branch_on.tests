// Examples of branches that test a field.
import fieldflow {
  ArmName, Shape, Stage, Type, adds, anything, arm, bool, branch, branch_on, changes, deletes, int,
  null, reads, reads_if_present, renames, required, step, text, when,
}
import ../helpers { drops_in, listed, messages, money, never_taken, null_check, report_on }

// A test of the field a, whose arms are empty and are named by their indexes.
fn sorting(name: Str, shapes: [Shape]) -> Stage {
  branch_on(name, "a", List.filled_by(shapes.size, at => when("{at}", shapes[at], [])))
}

test "a test needs what its arms take between them" {
  expect listed(report_on([sorting("t", [:present(text), :present(int)])]).input)
    == "a: int or text"
  expect listed(report_on([sorting("t", [:absent, :present(int)])]).input) == "a: int (optional)"
  expect listed(report_on([sorting("t", [:optional(null), :present(anything)])]).input)
    == "a: anything (optional)"
}

test "a test whose arms take only a missing field needs it to be missing" {
  only_missing = sorting("t", [:absent, :absent])
  report = report_on([only_missing])
  expect listed(report.input) == "a: absent" and report.faults.is_empty()
  expect messages(report_on([step("s", [adds("a", int)]), only_missing]).faults)
    == ["'t' needs a to be missing, but 's' wrote it as int"]

  expect messages(report_on([step("s", [reads("a")]), only_missing]).faults)
    == ["'t' needs a to be missing, but the input may have a"]
}

test "a field that's only tested isn't wasted, and can go on entering each arm" {
  arms = [when("no", :present(null), [], stops: true), when("yes", :present(bool), [])]
  stages = [step("probe", [adds("flag", bool.union(null))]), branch_on("flagged", "flag", arms)]
  report = report_on(stages, :only([required("id")]))
  expect report.waste.is_empty()
  expect drops_in(report)
    == ["flag on entering arm 'no' of 'flagged'", "flag on entering arm 'yes' of 'flagged'"]
}

fn taxing(if_unknown: [Stage]) -> List<Stage> {
  arms = [when("no", :optional(null), if_unknown), when("yes", :present(anything), [])]
  tax = step("tax", [reads("country", text), adds("tax", money)])
  [branch_on("has_country", "country", arms), tax]
}

test "a default makes up for a missing or null field" {
  report = report_on(taxing([step("default", [adds("country", text)])]))
  expect listed(report.input) == "country: null or text (optional)"
  expect listed(report.output) == "country: text, tax: money"
  expect report.faults.is_empty() and report.waste.is_empty()
}

test "without the default, the input isn't narrowed to hide the faults" {
  report = report_on(taxing([]))
  expect listed(report.input) == "country: null or text (optional)"
  expect messages(report.faults) == [
    "'tax' needs country, which may be missing: 'has_country' lets records through without it",
    "'tax' needs country as text, but 'has_country' lets it through as null",
  ]
}

// Both arms carry on, so the missing or null x that the first expects gets through.
fn lax_test(name: Str) -> Stage {
  branch_on(name, "x", [when("no", :optional(null), []), when("yes", :present(anything), [])])
}

test "if two tests expect a record, the faults name the last" {
  report = report_on([lax_test("first"), lax_test("second"), step("use", [reads("x", int)])])
  expect listed(report.input) == "x: int or null (optional)"
  expect messages(report.faults) == [
    "'use' needs x, which may be missing: 'second' lets records through without it",
    "'use' needs x as int, but 'second' lets it through as null",
  ]
}

test "if some records skip a test, a later need may keep out those that it expects" {
  source = branch("source", [], [arm("web", [lax_test("first")]), arm("batch", [])])
  report = report_on([source, step("use", [reads("x", int)])])
  expect report.faults.is_empty() and listed(report.input) == "x: int"
  expect never_taken(report) == ["arm 'no' of 'first'"]
}

test "a fallback's field is required of every record" {
  tidy = step("tidy", [renames("mail", "email")])
  arms = [when("no", :absent, [tidy]), when("yes", :present(anything), [])]
  report = report_on([branch_on("has_email", "email", arms), step("send", [reads("email", text)])])
  expect report.faults.is_empty()
  expect listed(report.input) == "email: text (optional), mail: text"
  expect listed(report.output) == "email: text, mail: text (optional)"
}

fn mailing(looked_up: Type) -> List<Stage> {
  send = step("send", [reads("email", text)])
  arms = [when("yes", :present(text), [send]), when("no", :present(null), [])]
  [step("lookup", [adds("email", looked_up)]), branch_on("has_email", "email", arms)]
}

test "a null check lets its arm read the field" {
  type = each(null.union(text), text)
  report = report_on(mailing(type))
  expect report.faults.is_empty() and report.output.shape("email") == :present(type)
}

test "a kind that no arm takes is a fault at the test, and goes no further" {
  report = report_on(mailing(int.union(null).union(text)))
  expect listed(report.output) == "email: null or text"
  expect messages(report.faults)
    == ["'has_email' needs email as null or text, but 'lookup' wrote it as int or null or text"]
}

fn summing(is_word_first: Bool) -> List<Stage> {
  word = when("word", :present(text), [step("parse", [changes("value", text, int)])])
  number = when("number", :present(int.union(text)), [])
  arms = if is_word_first { [word, number] } else { [number, word] }
  [branch_on("form", "value", arms), step("sum", [reads("value", int)])]
}

test "an arm doesn't get what an earlier one took" {
  report = report_on(summing(is_word_first: true))
  expect listed(report.input) == "value: int or text" and listed(report.output) == "value: int"
  expect report.faults.is_empty()
  expect messages(report_on(summing(is_word_first: false)).faults)
    == ["'sum' needs value as int, but 'form' lets it through as text"]
}

test "what a filter knows follows the value through a rename" {
  report = report_on([
    null_check("has_id", "id"),
    step("rekey", [renames("id", "key")]),
    step("load", [reads("key", int)]),
  ])
  expect listed(report.input) == "id: int or null (optional)"
  expect listed(report.output) == "id: absent, key: int" and report.faults.is_empty()
}

test "an output of anything but null is given as anything" {
  expect listed(report_on([null_check("has_id", "id")]).output) == "id: anything"
}

test "expected records are no fault if something else keeps them out, even later" {
  report = report_on([step("check", [reads("country", text)])] + taxing([]))
  expect listed(report.input) == "country: text" and report.faults.is_empty()

  arms = [arm("x", taxing([])), arm("y", [step("check", [reads("country", text)])])]
  expect report_on([branch("b", [], arms)]).faults.is_empty()
}

test "a fault beyond a test names the step that removed or wrote the field" {
  rest = [sorting("t", [:absent, :present(null.union(int))]), step("use", [reads("a", int)])]
  expect messages(report_on([step("s", [deletes("a")])] + rest).faults)
    == ["'use' needs a, which is missing: 's' deleted a"]

  expect messages(report_on([step("s", [adds("a", null)])] + rest).faults)
    == ["'use' needs a as int, but 's' wrote it as null"]
}

fn if_present(name: Str, field: Str, stage: Stage) -> Stage {
  branch_on(name, field, [when("no", :absent, []), when("yes", :present(anything), [stage])])
}

test "a test tells about its own field alone" {
  first = if_present("first", "coupon", step("grant", [adds("discount", money)]))
  apply = step("apply", [reads("discount", money)])
  expect messages(report_on([first, if_present("second", "coupon", apply)]).faults) == [
    "'apply' needs discount, which may be missing: not every arm of 'first' is sure to produce it",
  ]

  report = report_on([first, if_present("second", "discount", apply)])
  expect report.faults.is_empty()
  expect listed(report.input) == "coupon: anything (optional), discount: money (optional)"
}

test "if a default can be skipped, the branch that skips it is blamed" {
  fill = step("fill", [adds("a", int)])
  default = branch_on("t", "a", [when("no", :absent, [fill]), when("yes", :present(anything), [])])
  stages = [branch("b", [], [arm("x", [default]), arm("y", [])]), step("use", [reads("a")])]
  expect messages(report_on(stages).faults)
    == ["'use' needs a, which may be missing: not every arm of 'b' is sure to produce it"]
}

test "an arm is never taken if nothing that it takes can arrive, or an earlier arm takes it all" {
  expect report_on(mailing(text)).never_taken == [ArmName { branch: "has_email", arm: "no" }]
  expect never_taken(report_on(mailing(null.union(text)))).is_empty()
  expect never_taken(report_on(summing(is_word_first: false))) == ["arm 'word' of 'form'"]
  expect never_taken(report_on(summing(is_word_first: true))).is_empty()
}

test "an arm is never taken if the input schema keeps its records out, even for a later need" {
  arms = [arm("x", taxing([])), arm("y", [step("check", [reads("country", text)])])]
  expect never_taken(report_on([branch("b", [], arms)])) == ["arm 'no' of 'has_country'"]
}

test "in an arm that's never taken, the needs and actions on other fields still count" {
  inside = step("s", [changes("a", bool, money), reads("b", int), deletes("c")])
  arms = [
    when("no", :present(text), [inside, sorting("inner", [:absent, :present(money)])]),
    when("yes", :present(int), []),
  ]
  stages = [step("check", [reads("a", int)]), branch_on("t", "a", arms)]
  report = report_on(stages, :only([required("a", int), required("c")]))
  expect listed(report.input) == "a: int, b: int, c: anything"
  expect messages(report.faults) == ["the output needs c, which may be missing: 's' deleted c"]
  expect never_taken(report_on(stages))
    == ["arm 'no' of 't'", "arm '0' of 'inner'", "arm '1' of 'inner'"]
}

test "what an arm that's never taken does to the tested field goes no further" {
  inside = step("s", [each(deletes("a"), adds("a", text), renames("b", "a"))])
  arms = [when("no", :optional(null), [inside]), when("yes", :present(anything), [])]
  first = step("first", [each(reads("a", int), adds("a", int))])
  report = report_on([first, branch_on("t", "a", arms), step("use", [reads("a", int)])])
  expect report.faults.is_empty() and report.output.shape("a") == :present(int)
}

test "an arm that's never taken still counts as one that produces the field" {
  defaulting = branch_on("t", "x", [
    when("missing", :absent, [], stops: true),
    when("null", :present(null), [step("default", [adds("x", text)])]),
    when("value", :present(anything), []),
  ])

  report = report_on([
    step("check", [reads_if_present("x", text)]),
    branch("source", [], [arm("batch", []), arm("web", [defaulting])]),
    step("use", [reads("x", text)]),
  ])

  expect listed(report.input) == "x: text (optional)" and report.output == report.input
  expect report.never_taken == [ArmName { branch: "t", arm: "null" }]
  expect messages(report.faults)
    == ["'use' needs x, which may be missing: not every arm of 'source' is sure to produce it"]
}

test "the summary shows the arms that are never taken, but only if there are some" {
  expect "{report_on(mailing(text))}".ends_with("\nNever taken:\n  arm 'no' of 'has_email'")
  expect not "{report_on(mailing(null.union(text)))}".contains("Never taken")
}
