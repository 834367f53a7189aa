// The things that a report can point to, and what it takes for a pipeline to have declared one.
// Nothing here is compiled, or calls the analysis.
import ./blame { Cause, Write }
import ./meaning { action_mentions, mentions, stage_mentions }
import ./pipeline { Action, Stage, Step }
import ./waste { Waste }

pub type Citation = input(Text) | write(Write) | cause(Cause) | test(Text)

pub spec fn declares(stages: [Stage], citation: Citation) -> Bool {
  claim if citation is :input(field) { result == mentions(stages, field) }

  any stage in stages { stage_declares(stage, citation) }
}

pub spec fn stage_declares(stage: Stage, citation: Citation) -> Bool {
  claim if citation is :input(field) { result == stage_mentions(stage, field) }

  match stage {
    :step(step) => any action in step.actions { action_declares(step.name, action, citation) }
    :branch(branch) => {
      citation == :cause(:only_some_arms(branch.name))
        or (branch.is_test and is_about_test(citation, branch.name))
        or (any need in branch.needs { citation == :input(need.field) })
        or any arm in branch.arms { declares(arm.stages, citation) }
    }
  }
}

pub spec fn is_about_test(citation: Citation, branch: Text) -> Bool {
  citation == :test(branch) or citation == :cause(:expected_missing(branch))
}

pub spec fn action_declares(step: Text, action: Action, citation: Citation) -> Bool {
  match citation {
    :input(field) => action_mentions(action, field)
    :write(write) => {
      write.step == step and action is :add(_, type) | :change(_, type) and type == write.type
    }
    :cause(:deleted(name, field)) => name == step and action == :delete(field)
    :cause(:renamed(name, from, to)) => {
      name == step and action is :rename(need, target) and need.field == from and target == to
    }
    :cause(:only_some_arms(_) | :expected_missing(_)) | :test(_) => false
  }
}

// Whether the stages have the step and the action that the item names, and that sets its field.
pub spec fn sets(stages: [Stage], item: Waste) -> Bool {
  any stage in stages { stage_sets(stage, item) }
}

pub spec fn stage_sets(stage: Stage, item: Waste) -> Bool {
  match stage {
    :step(step) => step_sets(step, item)
    :branch(branch) => any arm in branch.arms { sets(arm.stages, item) }
  }
}

pub spec fn step_sets(step: Step, item: Waste) -> Bool {
  at = item.action else return false
  action = step.actions.get(at) else return false
  item.stage == step.name and match action {
    :add(field, _) | :rename(_, field) => item.field == field
    :change(need, _) => item.field == need.field
    :read(_) | :delete(_) => false
  }
}
