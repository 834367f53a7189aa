// Analyzes very long, wide and deep pipelines in a built program, and prints how long each took.
import fieldflow {
  Pipeline, Report, Stage, adds, analyze, arm, branch, changes, int, reads, renames, required, step,
}

fn timed(title: Str, take stages: List<Stage>, wanted: Str) -> Report {
  started = Clock.monotonic()
  report = analyze(Pipeline(stages), :only([required(wanted, int)]))
  Console.print("{title}: {(Clock.monotonic() - started).ms()} ms")
  check(report.faults.is_empty() and report.waste.is_empty())
  check(report.output.shape(wanted) == :present(int))
  report
}

fn check(is_right: Bool) {
  if not is_right { panic("the last report is wrong") }
}

fn long_chain(count: Int) {
  stages = List.filled_by(count, n => {
    step("s{n}", [renames("f{n}", "g{n}"), reads("g{n}", int), adds("f{n + 1}", int)])
  })

  report = timed("{count} steps", stages, "f{count}")
  check(report.input.fields.size == 1 and report.drops.size == count)
}

// Each branch has a field of its own, which is needed from the start, and they all share another.
fn many_branches(count: Int) {
  stages = List.filled_by(count, n => {
    update = step("s{n}", [changes("score", int, int)])
    branch("b{n}", [required("f{n}"), required("score")], [arm("yes", [update]), arm("no", [])])
  })

  report = timed("{count} branches in a row", stages, "score")
  check(report.input.fields.size == count + 1 and report.drops.size == 2 * count)
}

// Each arm can drop every other arm's field, so the report itself is quadratic.
fn many_arms(count: Int) {
  arms = List.filled_by(count, n => arm("a{n}", [step("s{n}", [renames("f{n}", "id")])]))
  report = timed("{count} arms", [branch("source", [], arms)], "id")
  check(report.drops.size == count and report.drops.all((_, fields) => fields.size == count - 1))
}

fn deep_branches(depth: Int) {
  var stage = step("default", [adds("id", int)])
  for n in 0..depth {
    found = step("s{n}", [renames("f{n}", "id")])
    stage = branch("b{n}", [required("f{n}")], [arm("yes", [found]), arm("no", [stage])])
  }

  check(timed("{depth} nested branches", [stage], "id").input.fields.size == depth)
}

fn main() {
  long_chain(100_000)
  many_branches(100_000)
  many_arms(1000)
  deep_branches(1000)
}
