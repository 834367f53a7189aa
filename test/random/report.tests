// Checks on random pipelines that apply to every part of a report.
import ./trials { listed_trials, many_trials }

test "a report never says the same thing twice" (seed: u64) {
  for trial in many_trials(seed) + listed_trials(seed) {
    expect is_distinct(trial.report.faults) and is_distinct(trial.report.waste)
    expect trial.report.drops.all((_, dropped) => is_distinct(dropped))
    expect trial.report.last_needed.all((_, points) => is_distinct(points))
  }
}

fn is_distinct<T: Equal>(items: [T]) -> Bool {
  items.all(item => items.count(other => other == item) == 1)
}
