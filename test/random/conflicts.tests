// Checks on random pipelines that a need is judged only by what can reach it.
import fieldflow { Fault, Report, Site, Stage, Type, reads, required, step }
import ../model/findings { findings_for_any_input }
import ../helpers { report_on }
import ./trials { Trial, filtering_trials }

test "accepting a kind that can't reach a need changes no schema and no fault" (seed: u64) {
  for trial in filtering_trials(seed) {
    for spot in trial.spots() {
      :look(:output, need) | :act(_, :read(need)) = spot.event else continue
      reaching = findings_for_any_input(spot.visits, need.field).map(found => found.state)
      for kind in ["int", "null", "text"] {
        if reaching.has(kind) { continue }
        report = report_if_accepted(trial, spot.site, need.type.union(Type.named(kind)))
        expect report.input == trial.report.input and report.output == trial.report.output
        expect sites_of(report.faults) == sites_of(trial.report.faults)
      }
    }
  }
}

fn sites_of(faults: [Fault]) -> List<Site> { faults.map(fault => fault.site) }

fn report_if_accepted(trial: Trial, site: Site, type: Type) -> Report {
  match site {
    :stage(name) => report_on(with_reader(trial.stages, name, type), trial.request)
    :output => report_on(trial.stages, :only([required("a", type)]))
  }
}

// The same stages, but the step of this name reads the field a as this type.
fn with_reader(stages: [Stage], name: Str, type: Type) -> List<Stage> {
  stages.map(stage => match stage {
    :step(found) => if found.name == name { step(name, [reads("a", type)]) } else { stage }
    :branch(found) => {
      var branch = found
      for edit arm in branch.arms { arm.stages = with_reader(arm.stages, name, type) }
      Stage.branch(branch)
    }
  })
}
