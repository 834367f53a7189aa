import fieldflow {
  Branch, InvalidPipeline, Pipeline, Stage, arm, branch, branch_on, int, optional, required, step,
  when,
}

fn yes_or_no(name: Str, stages: [Stage]) -> Stage {
  branch(name, [], [arm("yes", stages), arm("no", [])])
}

test "an empty pipeline is valid, and different branches may share arm names" {
  expect Pipeline([]).stages.is_empty()
  expect Pipeline([yes_or_no("a", []), yes_or_no("b", [step("yes", [])])]).stages.size == 2
}

test "steps and branches can't share a name, at any depth" {
  expect Pipeline([step("a", []), step("a", [])]) fails :repeated_name("a")
  expect Pipeline([yes_or_no("a", [step("a", [])])]) fails :repeated_name("a")
  expect Pipeline([yes_or_no("a", [step("b", [])]), yes_or_no("b", [])]) fails :repeated_name("b")
}

test "a branch needs two arms with different names" {
  expect Pipeline([branch("a", [], [])]) fails :too_few_arms("a")
  expect Pipeline([branch("a", [], [arm("x", [])])]) fails :too_few_arms("a")
  expect Pipeline([branch("a", [], [arm("x", []), arm("x", [])])]) fails :repeated_arm("a", "x")
}

test "a branch needs an arm that doesn't stop, at any depth" {
  dead_end = each(
    branch("a", [], [arm("x", [], stops: true), arm("y", [], stops: true)]),
    branch_on("a", "f", [
      when("x", :absent, [], stops: true),
      when("y", :present(int), [], stops: true),
    ]),
  )

  expect Pipeline([each(dead_end, yes_or_no("outer", [dead_end]))]) fails :all_arms_stop("a")
}

test "the two sorts of branch can't be mixed" {
  (x, y) = (when("x", :absent, []), when("y", :present(int), []))
  expect Pipeline([branch("a", [], [x, arm("z", [])])]) fails :wrong_sort_of_arm("a", "x")
  expect Pipeline([branch_on("a", "f", [x, arm("z", [])])]) fails :wrong_sort_of_arm("a", "z")

  var by_hand = Branch { name: "a", needs: [optional("f", int)], arms: [x, y], is_test: true }
  expect Stage.branch(by_hand) == branch_on("a", "f", [x, y])
  if each(true, false) {
    by_hand.needs.push(required("g"))
  } else {
    by_hand.needs = [optional("f")]
  }

  expect Pipeline([:branch(by_hand)]) fails :wrong_test_needs("a")
}

test "a refusal says what to mend" {
  expect "{InvalidPipeline.wrong_sort_of_arm("a", "x")}"
    == "arm 'x' of 'a' must be a `when` in a test, and an `arm` elsewhere"
  expect "{InvalidPipeline.wrong_test_needs("a")}"
    == "'a' is a test, so it has to need just what its arms take"
  expect "{InvalidPipeline.all_arms_stop("a")}"
    == "every arm of 'a' stops, so no record could get past it"
  expect "{InvalidPipeline.repeated_name("a")}" == "more than one step or branch is named 'a'"
  expect "{InvalidPipeline.repeated_arm("a", "x")}" == "'a' has more than one arm named 'x'"
  expect "{InvalidPipeline.too_few_arms("a")}"
    == "'a' needs at least two arms, though one may be empty"
}
