// Families of pipelines for test/growth.sh. In each, many stages set or test one field, and as many
// use it.
import fieldflow {
  Action, Need, Pipeline, Stage, Type, adds, analyze, anything, arm, branch, branch_on, changes,
  int, reads, renames, required, step, when,
}

pub type Layout = in_a_row | each_optional | side_by_side | nested | by_kind
pub type Source = own_field | own_type | own_arm | own_filter | own_filtered_field

pub type Use =
  | read_any
  | read_int
  | read_union
  | change
  | test_int
  | stop_own_kind
  | convert_own_kind

fn laid_out(layout: Layout, name: Str, stages: [Stage]) -> List<Stage> {
  match layout {
    :in_a_row => stages
    :each_optional => List.filled_by(stages.size, n => {
      branch("{name} {n}?", [], [arm("yes", [stages[n]]), arm("no", [])])
    })
    :side_by_side => [branch(name, [], List.filled_by(stages.size, n => arm("{n}", [stages[n]])))]
    :by_kind => {
      arms = List.filled_by(stages.size, n => when("{n}", :present(own_kind(n)), [stages[n]]))
      [branch_on(name, "id", arms)]
    }
    :nested => {
      var inner = List<Stage>()
      for n, stage in stages {
        inner = [branch("{name} {n}?", [], [arm("yes", [stage]), arm("no", inner)])]
      }

      inner
    }
  }
}

// Returns the number of faults. The request may require the field as some type.
pub fn analyze_family(
  setters: Layout,
  source: Source,
  users: Layout,
  use: Use,
  wanted: Type?,
  size: Size,
) -> Int {
  types = List.filled_by(size, n => Type.named("t{n}"))
  setting = List.filled_by(size, n => match source {
    :own_field => step("set {n}", [renames("f{n}", "id")])
    :own_type => step("set {n}", [adds("id", types[n])])
    :own_arm => test_for("set {n}", types[n], stops: false)
    :own_filter => test_for("set {n}", types[n], stops: true)
    :own_filtered_field => branch_on("filter {n}", "f{n}", [
      when("yes", :present(types[n]), [], stops: true),
      when("no", :present(anything), [step("set {n}", [renames("f{n}", "id")])]),
    ])
  })

  union = if use == :read_union { union_of(types) } else { int }
  using = List.filled_by(size, n => match use {
    :read_any => step("use {n}", [reads("id")])
    :read_int | :read_union => step("use {n}", [reads("id", union)])
    :change => step("use {n}", [changes("id", anything, int)])
    :test_int => test_for("use {n}", int, stops: false)
    :stop_own_kind => test_for("use {n}", own_kind(n), stops: true)
    :convert_own_kind => branch_on("use {n}", "id", [
      when("yes", :present(own_kind(n)), [step("convert {n}", [changes("id", own_kind(n), int)])]),
      when("no", :present(anything), []),
    ])
  })

  stages = laid_out(setters, "set", setting) + laid_out(users, "use", using)
  needs: List<Need> = if wanted is some(type) { [required("id", type)] } else { [] }
  analyze(Pipeline(stages), :at_least(needs)).faults.size
}

fn own_kind(n: Int) -> Type { Type.named("k{n}") }

fn test_for(name: Str, type: Type, stops: Bool) -> Stage {
  branch_on(name, "id", [
    when("yes", :present(type), [], stops),
    when("no", :present(anything), []),
  ])
}

fn union_of(types: [Type]) -> Type {
  var union = int
  for type in types { union = union.union(type) }
  union
}
