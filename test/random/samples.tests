// Small random pipelines. They share three fields and four types, so that their steps interact.
import fieldflow {
  Action, Need, Request, Shape, Stage, Type, adds, anything, arm, branch, branch_on, changes, int,
  null, reads, renames, required, step, text,
}
import random { Rng }

pub const fields: List<Text> = ["a", "b", "c"]

pub data Sample { stages: List<Stage>, request: Request }

pub fn sample(seed: u64, has_tests: Bool) -> Sample {
  var rng = random.new(seed), branches_left = 3
  stages = some_stages(edit rng, "s", 1 + rng.below(4), has_tests, edit branches_left)
  needs = some_needs(edit rng)
  Sample { stages, request: if rng.below(3) == 0 { :at_least(needs) } else { :only(needs) } }
}

// A list of the input's fields, maybe with repeats. No sample mentions "extra" or "A".
pub fn some_input_fields(edit rng: Rng) -> List<Text> {
  names: List<Text> = fields + ["extra", "A"]
  List.filled_by(rng.below(8), _ => names[rng.below(names.size)])
}

fn some_stages(
  edit rng: Rng,
  prefix: Str,
  count: Int,
  has_tests: Bool,
  edit branches_left: Int,
) -> List<Stage> {
  List.filled_by(count, at => {
    name = "{prefix}{at}"
    if branches_left == 0 or rng.below(3) > 0 {
      actions = List.filled_by(1 + rng.below(3), _ => some_action(edit rng))
      return step(name, actions, has_effects: rng.below(8) == 0)
    }

    branches_left -= 1
    var arms = List.filled_by(2 + rng.below(2), number => {
      count_inside = rng.below(3)
      inside =
        some_stages(edit rng, "{name}/{number}/", count_inside, has_tests, edit branches_left)
      arm("{number}", inside, stops: rng.below(3) == 0)
    })

    way_on = rng.below(arms.size)
    arms[way_on].stops = false
    if not has_tests or rng.below(3) == 0 { return branch(name, some_needs(edit rng), arms) }

    for edit chosen in arms { chosen.takes = some_shape(edit rng) }
    branch_on(name, some_field(edit rng), arms)
  })
}

fn some_action(edit rng: Rng) -> Action {
  match rng.below(9) {
    0..=1 => :read(some_need(edit rng))
    2..=4 => :add(some_field(edit rng), some_type(edit rng))
    5 => :change(some_need(edit rng), some_type(edit rng))
    6..=7 => :rename(some_need(edit rng), some_field(edit rng))
    else => :delete(some_field(edit rng))
  }
}

fn some_needs(edit rng: Rng) -> List<Need> {
  List.filled_by(rng.below(3), _ => some_need(edit rng))
}

// Half of the needs take any type, or few samples would be free of faults.
fn some_need(edit rng: Rng) -> Need {
  type = if rng.below(2) == 0 { anything } else { some_type(edit rng) }
  Need { field: some_field(edit rng), type, is_required: rng.below(2) == 0 }
}

fn some_shape(edit rng: Rng) -> Shape {
  match rng.below(5) {
    0 => :absent
    1 => :optional(some_type(edit rng))
    else => :present(some_type(edit rng))
  }
}

fn some_field(edit rng: Rng) -> Text { fields[rng.below(fields.size)] }

fn some_type(edit rng: Rng) -> Type { [int, text, int.union(text), anything][rng.below(4)] }

// A pipeline in which every stage tests or uses the field a, which may also be null. Most tests end
// with an arm for anything, so that needs often meet beyond one. Each step has one action.
pub fn filtering_sample(seed: u64) -> Sample {
  var rng = random.new(seed), branches_left = 3
  stages = filtering_stages(edit rng, "s", 2 + rng.below(3), edit branches_left)
  Sample { stages, request: :only([required("a", some_kinds(edit rng))]) }
}

fn filtering_stages(
  edit rng: Rng,
  prefix: Str,
  count: Int,
  edit branches_left: Int,
) -> List<Stage> {
  List.filled_by(count, at => {
    name = "{prefix}{at}"
    if branches_left == 0 or rng.below(2) == 0 { return step(name, [filtering_action(edit rng)]) }

    branches_left -= 1
    stopping = rng.below(4)
    var arms = List.filled_by(2, number => {
      count_inside = rng.below(3)
      inside = filtering_stages(edit rng, "{name}/{number}/", count_inside, edit branches_left)
      arm("{number}", inside, stops: number == stopping)
    })

    if rng.below(4) == 0 { return branch(name, [], arms) }
    kinds = some_kinds(edit rng)
    arms[0].takes = if rng.below(2) == 0 { :optional(kinds) } else { :present(kinds) }
    arms[1].takes = :present(if rng.below(4) == 0 { some_kinds(edit rng) } else { anything })
    branch_on(name, "a", arms)
  })
}

fn filtering_action(edit rng: Rng) -> Action {
  match rng.below(10) {
    0 => adds("a", some_kinds(edit rng))
    1 => changes("a", anything, some_kinds(edit rng))
    2 => renames("b", "a")
    else => reads("a", some_kinds(edit rng))
  }
}

fn some_kinds(edit rng: Rng) -> Type {
  if rng.below(8) == 0 { return anything }
  types = [int, null, text]
  types[rng.below(3)].union(types[rng.below(3)])
}
