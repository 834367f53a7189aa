// Examples of listing the input's fields.
import fieldflow {
  Pipeline, Report, Request, Stage, adds, analyze, anything, arm, branch, branch_on, deletes, int,
  optional, reads, reads_if_present, renames, renames_if_present, required, step, text, when,
}
import ../helpers { drops_in, listed, money, report_on }

fn total() -> Stage {
  step("total", [reads("price", int), reads("count", int), adds("total", int)])
}

test "a wide export's unused columns can go at the start" {
  report = report_on([total()], :only([required("total")]), ["notes", "price", "photo", "count"])
  expect drops_in(report) == ["notes, photo at the start", "price, count after 'total'"]
  expect report.last_needed["notes"] == [:start] and report.last_needed["photo"] == [:start]
  expect listed(report.input) == "price: int, count: int"
  expect listed(report.output) == "price: int, count: int, total: int"
  expect "{report}".ends_with(
    "Can be dropped:\n  at the start: notes, photo\n  after 'total': price, count"
  )
}

test "an old value can go at the start, and the field keeps its later drop" {
  pipeline = Pipeline([
    step("geo", [reads("ip", text), adds("country", text)]),
    step("tax", [reads("country", text), adds("tax", money)]),
  ])

  request: Request = :only([required("tax")])
  report = analyze(pipeline, request, input_fields: ["ip", "country"])
  expect drops_in(report) == ["country at the start", "ip after 'geo'", "country after 'tax'"]
  expect report.last_needed["country"] == [:start, :after("tax")]

  expect drops_in(analyze(pipeline, request)) == ["ip after 'geo'", "country after 'tax'"]
  expect analyze(pipeline, request, input_fields: []) == analyze(pipeline, request)
}

test "deleted fields come before listed ones, which are compared exactly and given once" {
  stages = [total(), step("scrub", [deletes("ssn")])]
  report = report_on(stages, :only([required("total")]), ["notes", "ssn", "notes", "Price"])
  expect report.drops[:start] == ["ssn", "notes", "Price"]
  expect report.last_needed["ssn"] == [:start] and report.last_needed["notes"] == [:start]
  expect listed(report.input) == "price: int, count: int"
  expect report.faults.is_empty()
}

test "a listed field is kept for a test, or for a read on one arm" {
  log = step("log", [reads("source")], has_effects: true)
  stages = [
    branch_on("has_id", "id", [
      when("none", :absent, [log], stops: true),
      when("some", :present(anything), []),
    ]),
    step("stamp", [adds("day", text)]),
  ]

  report = report_on(stages, :only([required("day")]), ["id", "source", "notes"])
  expect report.drops[:start] == ["notes"]
  expect report.drops.all((point, fields) => point == :start or not fields.has("notes"))
  expect report.last_needed["notes"] == [:start]
}

fn discounting(for_guests: [Stage]) -> List<Stage> {
  reward = step("reward", [adds("discount", int)])
  [
    branch("tier", [], [arm("member", [reward]), arm("guest", for_guests)]),
    step("total", [reads_if_present("discount", int), adds("total", int)]),
  ]
}

test "a listed field can go if every arm overwrites it, but not if only one does" {
  request: Request = :only([required("total")])
  expect report_on(discounting([]), request, ["discount"]) == report_on(discounting([]), request)

  on_both = discounting([step("welcome", [adds("discount", int)])])
  expect drops_in(report_on(on_both, request, ["discount"]))
    == ["discount at the start", "discount after 'total'"]
}

test "wasted work still needs a listed field" {
  stages = [
    step("score", [reads("history"), adds("score", int)]),
    step("stamp", [adds("day", text)]),
  ]

  report = report_on(stages, :only([required("day")]), ["history", "score"])
  expect report.waste.map(item => "{item}")
    == ["action 2 of 'score' sets score, which is never used"]
  expect drops_in(report) == ["score at the start", "history, score after 'score'"]
}

test "a rename needs the listed field that it moves, but not the one that it replaces" {
  stages = [step("s", [each(renames("a", "b"), renames_if_present("a", "b"))])]
  expect drops_in(report_on(stages, :only([]), ["a", "b"])) == ["b at the start", "b after 's'"]
}

test "a listed field that only the request names is kept" {
  report = report_on([], :only([optional("a")]), ["a", "b"])
  expect drops_in(report) == ["b at the start"]
  expect report.last_needed["a"] == [:end]
}

test "if the whole record is wanted, a listed field that nothing mentions is kept" {
  report = analyze(Pipeline([step("s", [adds("a", int)])]), input_fields: ["notes", "a"])
  expect drops_in(report) == ["a at the start"]
  expect report.last_needed["a"] == [:start, :end]
  expect not report.last_needed.has("notes")
}

data Checker { check: fn(Pipeline, Request) -> Report }

test "analyze can still be stored as a function of a pipeline and a request" {
  checker = Checker { check: analyze }
  expect checker.check(Pipeline([total()]), :only([])) == report_on([total()], :only([]))
}

test "a test accepts either name, but a rename if present never needs the new one" {
  columns: List<Text> = ["mail", "email"]
  either_name = branch_on("has_mail", "mail", [
    when("no", :absent, []),
    when("yes", :present(anything), [step("tidy", [renames("mail", "email")])]),
  ])

  report = report_on([either_name], input_fields: columns)
  expect report.faults.is_empty() and not report.drops.has(:start)
  expect report.input.fields["mail"] == :optional(anything)

  tidy = step("tidy", [renames_if_present("mail", "email")])
  expect report_on([tidy], input_fields: columns).drops[:start] == ["email"]
}
