import fieldflow { InvalidPipeline, Pipeline, Stage, arm, branch, step }

fn yes_or_no(name: Str, stages: [Stage]) -> Stage {
  branch(name, [], [arm("yes", stages), arm("no", [])])
}

test "an empty pipeline is valid, and different branches may share arm names" {
  expect Pipeline([]).stages.is_empty()
  expect Pipeline([yes_or_no("a", []), yes_or_no("b", [step("yes", [])])]).stages.size == 2
}

test "steps and branches can't share a name, at any depth" {
  expect Pipeline([step("a", []), step("a", [])]) fails :repeated_name("a")
  expect Pipeline([yes_or_no("a", [step("a", [])])]) fails :repeated_name("a")
  expect Pipeline([yes_or_no("a", [step("b", [])]), yes_or_no("b", [])]) fails :repeated_name("b")
}

test "a branch needs two arms with different names" {
  expect Pipeline([branch("a", [], [])]) fails :too_few_arms("a")
  expect Pipeline([branch("a", [], [arm("x", [])])]) fails :too_few_arms("a")
  expect Pipeline([branch("a", [], [arm("x", []), arm("x", [])])]) fails :repeated_arm("a", "x")
}

test "a branch needs an arm that doesn't stop, at any depth" {
  dead_end = branch("a", [], [arm("x", [], stops: true), arm("y", [], stops: true)])
  expect Pipeline([each(dead_end, yes_or_no("outer", [dead_end]))]) fails :all_arms_stop("a")
}

test "a refusal says what to mend" {
  expect "{InvalidPipeline.all_arms_stop("a")}"
    == "every arm of 'a' stops, so no record could get past it"
  expect "{InvalidPipeline.repeated_name("a")}" == "more than one step or branch is named 'a'"
  expect "{InvalidPipeline.repeated_arm("a", "x")}" == "'a' has more than one arm named 'x'"
  expect "{InvalidPipeline.too_few_arms("a")}"
    == "'a' needs at least two arms, though one may be empty"
}
