// Work that makes no difference to the requested output.
import ./blame { Cause }
import ./flow { Deletion, Trail, Use }

pub data Waste {
  stage: Text,
  // The index among the step's actions, or none for a branch's need. Messages count from 1.
  action: Size?,
  field: Text,
  reason: Reason,
  // The fields to delete in the action's place. The output may depend on a rename removing them.
  clears: List<Text> = [],
}

pub type Reason =
  // The field is added, changed or given this name, and then nothing reads that value.
  | unused
  // The value is read, but only to make others that are wasted. Those reads have to go first.
  | feeds_only_waste
  // The field is deleted, or used if it's present, but it's missing on every route.
  | already_gone(Cause)

pub Waste is Shown {
  fn text(self) -> Text {
    who = if @action is some(at) { "action {at + 1} of '{@stage}'" } else { "'{@stage}'" }
    finding = match @reason {
      :unused => "{who} sets {@field}, which is never used"
      :feeds_only_waste => "{who} sets {@field}, which is only used for other wasted work"
      :already_gone(cause) => "{who} looks for {@field}, which is never there: {cause}"
    }

    if @clears.is_empty() { return finding }
    "{finding} (replace it with deletes of {@clears.join(", ")})"
  }
}

// The part of the waste that the forward pass finds. The backward pass finds the rest.
pub fn futile_lookups(trail: Trail) -> List<Waste> {
  claim every item in result { item.reason is :already_gone(_) }

  var found = Set<Waste>()
  for Use { site, action, clears, need, slot } in trail.uses {
    if need.is_required { continue }  // That's a fault instead.
    if site is :stage(stage) and slot.gone_because() is some(cause) {
      found.add(Waste { stage, action, field: need.field, reason: :already_gone(cause), clears })
    }
  }

  for Deletion { step, action, field, slot } in trail.deletions {
    if slot.gone_because() is some(cause) {
      found.add(Waste { stage: step, action, field, reason: :already_gone(cause) })
    }
  }

  found.into_list()
}
