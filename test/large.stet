// Analyzes very long, wide and deep pipelines in a built program, and prints how long each took.
import fieldflow {
  Need, Pipeline, Report, Stage, Type, adds, analyze, anything, arm, branch, branch_on, changes,
  int, null, reads, reads_if_present, renames, required, step, when,
}

// Analyzes a pipeline that should have no faults and no waste. A field that's wanted as some type
// has to come out as just that type.
fn timed(title: Str, take stages: List<Stage>, wanted: Need, input_fields: [Text] = []) -> Report {
  started = Clock.monotonic()
  report = analyze(Pipeline(stages), :only([wanted]), input_fields)
  Console.print("{title}: {(Clock.monotonic() - started).ms()} ms")
  check(report.faults.is_empty() and report.waste.is_empty())
  check(wanted.type.is_anything() or report.output.shape(wanted.field) == :present(wanted.type))
  report
}

fn check(is_right: Bool) {
  if not is_right { panic("the last report is wrong") }
}

fn long_chain(count: Int) {
  stages = List.filled_by(count, n => {
    step("s{n}", [renames("f{n}", "g{n}"), reads("g{n}", int), adds("f{n + 1}", int)])
  })

  report = timed("{count} steps", stages, required("f{count}", int))
  check(report.input.fields.size == 1 and report.drops.size == count)
}

// Each branch has a field of its own, which is needed from the start, and they all share another.
fn many_branches(count: Int) {
  stages = List.filled_by(count, n => {
    update = step("s{n}", [changes("score", int, int)])
    branch("b{n}", [required("f{n}"), required("score")], [arm("yes", [update]), arm("no", [])])
  })

  report = timed("{count} branches in a row", stages, required("score", int))
  check(report.input.fields.size == count + 1 and report.drops.size == 2 * count)
}

fn sources_of_id(count: Int) -> Stage {
  arms = List.filled_by(count, n => arm("a{n}", [step("s{n}", [renames("f{n}", "id")])]))
  branch("source", [], arms)
}

// Each arm can drop every other arm's field, so the report itself is quadratic.
fn many_arms(count: Int) {
  report = timed("{count} arms", [sources_of_id(count)], required("id", int))
  check(report.drops.size == count and report.drops.all((_, fields) => fields.size == count - 1))
}

fn deep_branches(depth: Int) {
  var stage = step("default", [adds("id", int)])
  for n in 0..depth {
    found = step("s{n}", [renames("f{n}", "id")])
    stage = branch("b{n}", [required("f{n}")], [arm("yes", [found]), arm("no", [stage])])
  }

  report = timed("{depth} nested branches", [stage], required("id", int))
  check(report.input.fields.size == depth)
}

// Each filter has a field of its own, and none of them lists the others' fields.
fn many_filters(count: Int) {
  stages = List.filled_by(count, n => {
    update = step("s{n}", [reads("f{n}", int), changes("score", int, int)])
    arms = [
      when("no", :optional(copy null), [], stops: true),
      when("yes", :present(copy anything), [update]),
    ]
    branch_on("b{n}", "f{n}", arms)
  })

  report = timed("{count} filters in a row", stages, required("score", int))
  check(report.input.fields.size == count + 1 and report.drops.size == 2 * count)
  check(report.drops.all((_, fields) => fields.size <= 2))
}

// What so many tests know about one field mustn't pile up.
fn many_tests_of_one_field(count: Int) {
  stages = List.filled_by(count, n => {
    update = step("s{n}", [changes("score", int, (copy int).union(null))])
    arms = [
      when("no", :optional(copy null), []),
      when("int", :present(copy int), [update]),
      when("other", :present(copy anything), []),
    ]
    branch_on("b{n}", "score", arms)
  })

  end = step("end", [reads_if_present("score")])
  report = timed("{count} tests of one field", stages + [end], required("id", int))
  check(report.never_taken.is_empty())
}

fn many_kinds(count: Int) {
  arms = List.filled_by(count, n => {
    kind = Type.named("k{n}")
    when("a{n}", :present(kind), [step("s{n}", [changes("id", kind, int)])])
  })

  report = timed("a test with {count} arms", [branch_on("kind", "id", arms)], required("id", int))
  check(report.input.shape("id") is :present(type) and type.kinds.size == count)
}

// Stops a record if its id has the nth kind, and sends any other through the stages.
fn kind_filter(n: Int, take stages: List<Stage>) -> Stage {
  reject = when("yes", :present(Type.named("k{n}")), [], stops: true)
  branch_on("b{n}", "id", [reject, when("no", :present(copy anything), stages)])
}

fn deep_tests(depth: Int) {
  var stage = step("last", [reads("id", int)])
  for n in 0..depth { stage = kind_filter(n, [stage]) }

  report = timed("{depth} nested tests", [stage], required("id", int))
  check(report.input.shape("id") is :present(type) and type.kinds.size == depth + 1)
}

fn many_sources_and_filters(count: Int) {
  stages = [sources_of_id(count)] + List.filled_by(count, n => kind_filter(n, []))
  report = timed("{count} sources and filters", stages, required("id"))
  check(report.never_taken.is_empty() and report.input.fields.size == count)
  check(report.input.fields.all((_, shape) => shape is :present(type) and type.is_anything()))
}

fn many_sources_and_kinds(count: Int) {
  arms = List.filled_by(count, n => when("a{n}", :present(Type.named("k{n}")), []))
  stages: List<Stage> = [sources_of_id(count), branch_on("kind", "id", arms)]
  report = timed("{count} sources and arms of a test", stages, required("id"))
  check(report.never_taken.is_empty() and report.input.fields.size == count)
  check(report.input.fields.all((_, shape) => shape is :present(type) and type.kinds.size == count))
}

// For each step, the list has a field that it overwrites and one that nothing mentions, twice over.
fn wide_input(count: Int) {
  stages = List.filled_by(count, n => step("s{n}", [reads("f{n}", int), adds("f{n + 1}", int)]))
  dead_weight = List.filled_by(count, n => "x{n}") + List.filled_by(count, n => "f{count - n}")
  names = dead_weight + ["f0"] + dead_weight
  report =
    timed("{count} steps and {names.size} listed names", stages, required("f{count}", int), names)
  check(report.drops[:start] == dead_weight and report.drops.size == count + 1)
  check(dead_weight.all(field => report.last_needed[field][0] == :start))
}

fn main() {
  long_chain(100_000)
  many_branches(100_000)
  many_arms(1000)
  deep_branches(1000)
  many_filters(100_000)
  many_tests_of_one_field(100_000)
  many_kinds(1000)
  deep_tests(1000)
  many_sources_and_filters(600)
  many_sources_and_kinds(1000)
  wide_input(100_000)
}
