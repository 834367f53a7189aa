// Examples of branches that test a field.
import ./helpers { drops_in, listed, messages, report_on }
import fieldflow {
  Shape, Stage, adds, anything, bool, branch_on, int, null, reads, required, step, text, when,
}

// A test of the field a, whose arms are empty and are named by their indexes.
fn sorting(name: Str, shapes: [Shape]) -> Stage {
  branch_on(name, "a", List.filled_by(shapes.size, at => when("{at}", shapes[at], [])))
}

test "a test needs what its arms take between them" {
  expect listed(report_on([sorting("t", [:present(text), :present(int)])]).input)
    == "a: int or text"
  expect listed(report_on([sorting("t", [:absent, :present(int)])]).input) == "a: int (optional)"
  expect listed(report_on([sorting("t", [:optional(null), :present(anything)])]).input)
    == "a: anything (optional)"
}

test "a test whose arms take only a missing field needs it to be missing" {
  only_missing = sorting("t", [:absent, :absent])
  report = report_on([only_missing])
  expect listed(report.input) == "a: absent" and report.faults.is_empty()
  expect messages(report_on([step("s", [adds("a", int)]), only_missing]).faults)
    == ["'t' needs a to be missing, but 's' wrote it as int"]

  expect messages(report_on([step("s", [reads("a")]), only_missing]).faults)
    == ["'t' needs a to be missing, but the input may have a"]
}

test "a field that's only tested isn't wasted, and can go on entering each arm" {
  arms = [when("no", :present(null), [], stops: true), when("yes", :present(bool), [])]
  stages = [step("probe", [adds("flag", bool.union(null))]), branch_on("flagged", "flag", arms)]
  report = report_on(stages, :only([required("id")]))
  expect report.waste.is_empty()
  expect drops_in(report)
    == ["flag on entering arm 'no' of 'flagged'", "flag on entering arm 'yes' of 'flagged'"]
}
