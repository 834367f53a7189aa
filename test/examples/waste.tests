import fieldflow {
  Request, Stage, adds, arm, branch, changes, deletes, int, optional, reads, reads_if_present,
  renames, renames_if_present, required, step, text,
}
import ../helpers { either, report_on, sometimes }

fn waste_in(stages: [Stage], request: Request = :only([])) -> List<Text> {
  report_on(stages, request).waste.map(item => "{item}")
}

test "a value is wasted unless it's read or requested" {
  stages = [step("s", [adds("a", int), changes("b", int, int)])]
  expect waste_in(stages) == [
    "action 1 of 's' sets a, which is never used",
    "action 2 of 's' sets b, which is never used",
  ]
  expect waste_in(stages, :only([required("a"), optional("b")])).is_empty()
  expect waste_in(stages, :at_least([])).is_empty()
}

test "a value is wasted if every arm replaces or deletes it, but not if only some do" {
  first = step("s", [adds("a", int)])
  expect waste_in([first, either([adds("a", int)], [deletes("a")])], :at_least([]))
    == ["action 1 of 's' sets a, which is never used"]

  expect waste_in([first, sometimes("t", [adds("a", int)])], :at_least([])).is_empty()
}

test "waste is traced back through the work that feeds it" {
  stages = [
    step("first", [adds("a", int)]),
    step("second", [renames("a", "b"), adds("wanted", int)]),
    step("third", [reads("b"), adds("c", int)]),
  ]

  expect waste_in(stages, :only([required("wanted")])) == [
    "action 1 of 'first' sets a, which is only used for other wasted work",
    "action 1 of 'second' sets b, which is only used for other wasted work"
      + " (replace it with deletes of a, b)",
    "action 2 of 'third' sets c, which is never used",
  ]
}

test "a value that feeds waste can only go after the reads of it" {
  scrub = step("scrub", [deletes("a")])
  feed = step("feed", [adds("a", int)])
  waste = step("waste", [reads("a"), adds("b", int)])
  expect report_on([scrub, feed, waste], :only([])).waste[0].reason == :feeds_only_waste
  expect report_on([scrub, waste], :only([])).faults.size == 1
  expect report_on([scrub, feed], :only([])).waste[0].reason == :unused
}

test "a value that a step sets and then removes doesn't make its reads useful" {
  stages = [
    step("first", [adds("a", int)]),
    step("second", [reads("a"), adds("draft", int), renames("draft", "b")]),
    step("third", [deletes("a"), deletes("b")]),
  ]

  expect waste_in(stages, each(Request.only([]), :only([optional("draft")]), :at_least([]))) == [
    "action 1 of 'first' sets a, which is only used for other wasted work",
    "action 2 of 'second' sets draft, which is only used for other wasted work",
    "action 3 of 'second' sets b, which is never used (replace it with deletes of draft, b)",
  ]
}

test "a useful rename doesn't make its step's reads useful" {
  stages = [
    step("locate", [adds("country", int)]),
    step("tidy", [reads("country"), adds("language", int), renames("mail", "email")]),
  ]

  expect waste_in(stages, :only([required("email")])) == [
    "action 1 of 'locate' sets country, which is only used for other wasted work",
    "action 2 of 'tidy' sets language, which is never used",
  ]
}

test "one useful value makes all of a step's reads useful, in whatever order they're listed" {
  stages = [
    step("first", [adds("a", int)]),
    step("second", [adds("wanted", int), reads("a"), adds("b", int)]),
  ]

  expect waste_in(stages, :only([required("wanted")]))
    == ["action 3 of 'second' sets b, which is never used"]
}

test "checks, branches and effects all make use of what they read" {
  first = step("first", [adds("a", int)])
  expect waste_in([first, step("check", [reads("a")])]).is_empty()
  expect waste_in([first, branch("b", [required("a")], [arm("x", []), arm("y", [])])]).is_empty()
  expect waste_in([first, step("save", [renames("a", "b")], has_effects: true)])
    == ["action 1 of 'save' sets b, which is never used (replace it with deletes of a, b)"]

  expect waste_in([first, step("save", [reads("a"), adds("row", int)], has_effects: true)])
    == ["action 2 of 'save' sets row, which is never used"]
}

test "a value that only chooses between wasted arms isn't called wasted" {
  high = arm("high", [step("gold", [adds("tier", text)])])
  low = arm("low", [step("plain", [adds("tier", text)])])
  stages = [
    step("score", [reads("history"), adds("score", int)]),
    branch("rank", [required("score", int)], [high, low]),
  ]

  expect waste_in(stages, :only([required("id")])) == [
    "action 1 of 'gold' sets tier, which is never used",
    "action 1 of 'plain' sets tier, which is never used",
  ]
}

test "looking for a field that's always gone is waste, unless it's a fault" {
  first = step("tidy", [renames("a", "b")])
  expect waste_in([first, step("s", [each(deletes("a"), reads_if_present("a"))])], :at_least([]))
    == ["action 1 of 's' looks for a, which is never there: 'tidy' renamed a to b"]

  expect waste_in([first, step("s", [reads("a")])], :at_least([])).is_empty()
  expect waste_in([sometimes("tidy", [deletes("a")]), step("s", [deletes("a")])]).is_empty()
}

test "a wasted rename says that its old name still has to go" {
  stages = [step("hide", [renames("password", "tmp")]), step("scrub", [deletes("tmp")])]
  expect report_on(stages).output.shape("password") == :absent
  expect waste_in(stages, :at_least([])) == [
    "action 1 of 'hide' sets tmp, which is never used (replace it with deletes of password, tmp)",
  ]
}

test "a rename with nothing to move says that its new name still has to go" {
  stages = [step("s", [deletes("a")]), step("t", [renames_if_present("a", "password")])]
  expect report_on(stages).output.shape("password") == :absent
  expect waste_in(stages, :at_least([])) == [
    "action 1 of 't' looks for a, which is never there: 's' deleted a"
      + " (replace it with deletes of a, password)",
  ]
}

test "a step that sets a field twice has an item for each value that's wasted" {
  stages = [step("s", [adds("a", int), adds("a", int)])]
  expect waste_in(stages, :only([required("a")])) == ["action 1 of 's' sets a, which is never used"]
  expect waste_in(stages).size == 2
}

test "if a step sets a field twice, the report says which value is wasted" {
  (set, keep) = (adds("a", int), renames("a", "total"))
  wanted = Request.only([required("total")])
  expect waste_in([step("s", [set, set, keep])], wanted)
    == ["action 1 of 's' sets a, which is never used"]

  expect waste_in([step("s", [set, keep, set])], wanted)
    == ["action 3 of 's' sets a, which is never used"]
}

test "a futile lookup names its action too, unless it's a branch's, and comes in order" {
  stages = [
    step("s", [adds("a", int), deletes("a"), deletes("a")]),
    branch("b", [optional("a")], [arm("x", []), arm("y", [])]),
  ]

  expect waste_in(stages) == [
    "action 1 of 's' sets a, which is never used",
    "action 3 of 's' looks for a, which is never there: 's' deleted a",
    "'b' looks for a, which is never there: 's' deleted a",
  ]
}
