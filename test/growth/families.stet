// Families of pipelines for test/growth.sh. In each, many steps set one field, and as many use it.
import fieldflow {
  Action, Pipeline, Stage, Type, adds, analyze, anything, arm, branch, changes, int, reads, renames,
  step,
}

pub type Layout = in_a_row | each_optional | side_by_side | nested
pub type Source = own_field | own_type
pub type Use = read_any | read_int | read_union | change

fn laid_out(layout: Layout, name: Str, actions: [Action]) -> List<Stage> {
  steps = List.filled_by(actions.size, n => step("{name} {n}", [actions[n]]))
  match layout {
    :in_a_row => steps
    :each_optional => List.filled_by(steps.size, n => {
      branch("{name} {n}?", [], [arm("yes", [steps[n]]), arm("no", [])])
    })
    :side_by_side => [branch(name, [], List.filled_by(steps.size, n => arm("{n}", [steps[n]])))]
    :nested => {
      var inner = List<Stage>()
      for n, stage in steps {
        inner = [branch("{name} {n}?", [], [arm("yes", [stage]), arm("no", inner)])]
      }

      inner
    }
  }
}

// Returns the number of faults.
pub fn analyze_family(setters: Layout, source: Source, users: Layout, use: Use, size: Size) -> Int {
  types = List.filled_by(size, n => Type.named("t{n}"))
  setting = List.filled_by(size, n => match source {
    :own_field => renames("f{n}", "id")
    :own_type => adds("id", types[n])
  })

  using = match use {
    :read_any => reads("id")
    :read_int => reads("id", int)
    :read_union => reads("id", union_of(types))
    :change => changes("id", anything, int)
  }

  stages = laid_out(setters, "set", setting) + laid_out(users, "use", List.filled(size, using))
  analyze(Pipeline(stages)).faults.size
}

fn union_of(types: [Type]) -> Type {
  var union = int
  for type in types { union = union.union(type) }
  union
}
