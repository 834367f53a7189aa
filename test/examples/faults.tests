import ../helpers { either, report_on, sometimes }
import fieldflow {
  Fault, Request, Stage, adds, anything, arm, branch, changes, deletes, float, int, reads,
  reads_if_present, renames, required, step, text,
}

fn faults_in(stages: [Stage], request: Request = :at_least([])) -> List<Text> {
  report_on(stages, request).faults.map(fault => "{fault}")
}

test "a fault names the step that fails, and the one that renamed its field" {
  report = report_on([step("tidy", [renames("a", "b")]), step("send", [reads("a")])])
  expect report.faults
    == [Fault { site: :stage("send"), field: "a", problem: :missing(:renamed("tidy", "a", "b")) }]

  expect "{report.faults[0]}" == "'send' needs a, which is missing: 'tidy' renamed a to b"
}

test "a step that needs a missing field twice has one fault" {
  stages = [step("scrub", [deletes("a")]), step("tidy", [reads("a", text), renames("a", "b")])]
  expect faults_in(stages) == ["'tidy' needs a, which is missing: 'scrub' deleted a"]
}

test "branches and the output have faults too" {
  stages = [
    sometimes("scrub", [deletes("a")]),
    branch("route", [required("a")], [arm("x", []), arm("y", [])]),
  ]

  expect faults_in(stages, :only([required("a")])) == [
    "'route' needs a, which may be missing: 'scrub' deleted a",
    "the output needs a, which may be missing: 'scrub' deleted a",
  ]
}

test "a field that only some arms produce can't be required" {
  produce = each(adds("a", int), renames("b", "a"))
  expect faults_in([sometimes("s", [produce]), step("use", [reads("a")])])
    == ["'use' needs a, which may be missing: not every arm of 's?' is sure to produce it"]

  expect faults_in([sometimes("s", [produce]), step("use", [reads_if_present("a")])]).is_empty()
}

test "an arm may override a field that the input has to have anyway" {
  use = step("use", [reads("a", int)])
  expect faults_in([step("check", [reads("a")]), sometimes("s", [adds("a", int)]), use]).is_empty()
  expect faults_in([either([adds("a", int)], [reads("a")]), use]).is_empty()
}

test "one arm doesn't see what another does" {
  expect faults_in([either([deletes("a")], [reads("a")])]).is_empty()
}

test "a field can be added again after it's deleted" {
  expect faults_in([step("s", [deletes("a"), adds("a", int), reads("a", int)])]).is_empty()
}

test "a wrong type is traced through a rename, to the arm that wrote it" {
  stages = [
    either([adds("a", int)], [changes("a", anything, text)]),
    step("use", [renames("a", "b"), reads("b", int.union(float))]),
  ]

  expect faults_in(stages) == ["'use' needs b as float or int, but 'right' wrote it as text"]
}

test "a value of any type doesn't fit a narrower one, even if it's optional" {
  expect faults_in([step("s", [adds("a", anything), reads_if_present("a", int)])])
    == ["'s' needs a as int, but 's' wrote it as anything"]
}

test "when two needs of the input conflict, the later one is at fault" {
  stages = [step("first", [reads("a", int), renames("a", "b")]), step("second", [reads("b", text)])]
  expect faults_in(stages) == ["'second' needs b as text, but 'first' limits the input's a to int"]
  expect report_on(stages).input.shape("a") == :present(int)
}

test "a conflict blames the last step that narrowed the type, and not one that merely agreed" {
  stages = [
    step("loose", [reads("a", int.union(float))]),
    step("strict", [reads("a", int)]),
    step("bystander", [reads("a", each(anything, int, int.union(text)))]),
    step("use", [reads("a", text)]),
  ]

  expect faults_in(stages) == ["'use' needs a as text, but 'strict' limits the input's a to int"]
}

test "a branch that only reads a field isn't blamed for its absence" {
  stages = [
    sometimes("before", [reads_if_present("a")]),
    sometimes("s", [adds("a", int)]),
    sometimes("after", [reads_if_present("a")]),
  ]

  expect faults_in(stages, :only([required("a")]))
    == ["the output needs a, which may be missing: not every arm of 's?' is sure to produce it"]
}
