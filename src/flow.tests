import ../fieldflow { adds, changes, deletes, int, renames, step, text }
import ../test/helpers { sometimes }

fn after(stages: [Stage]) -> Flow {
  var flow = Flow(), trail = Trail {}
  flow.pass(stages, Assumption.any_input(), edit trail)
  flow
}

test "a value is followed through renames and changes" {
  flow = after([step("s", [renames("a", "b"), changes("b", text, int), renames("b", "c")])])
  expect flow.slot("a") == Slot.of(:removed(:renamed("s", "a", "b")))
  expect flow.slot("c") == Slot.of(:changed_input("a", Write { step: "s", type: int }))
  expect flow.slot("other") == Slot.of(:input("other"))
}

test "renaming a field to itself leaves it alone" {
  expect after([step("s", [renames("a", "a")])]).slot("a") == Slot.of(:input("a"))
}

test "a branch splits a field that only some of its arms produce" {
  flow = after([sometimes("s", [adds("a", int), renames("b", "c"), changes("d", int, int)])])
  expect flow.slot("a").split_by("a") == "s?" and flow.slot("c").split_by("c") == "s?"
  expect flow.slot("b").splits.is_empty() and flow.slot("d").splits.is_empty()
}

test "each source remembers the branch that first split it" {
  flow = after([sometimes("s", [adds("a", int)]), sometimes("t", [renames("a", "b")])])
  expect flow.slot("b").split_by("a") == "s?" and flow.slot("b").split_by("b") == "t?"
}

test "origins don't pile up in a long pipeline" {
  stages = List.filled_by(100, n => {
    sometimes("s{n}", [if n % 2 == 0 { adds("a", int) } else { deletes("a") }])
  })

  expect after(stages).slot("a").origins.size == 3
}
