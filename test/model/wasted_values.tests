// The model's view of which values make no difference. Like model.tests, it calls none of the
// analysis.
import fieldflow { Reason, Request, Step, Waste }
import ../random/samples { fields }
import ./model { Event, is_noticed, is_read, target_of }
import ./spots { Spot }

pub fn wasted_value(spot: Spot, request: Request) -> Waste? {
  :act(step, action) = spot.event else return none
  field = try target_of(action)
  if spot.visits.any(visit => matters(field, visit.after, request)) { return none }
  has_reader = spot.visits.any(visit => is_read(field, visit.after, request))
  reason: Reason = if has_reader { :feeds_only_waste } else { :unused }
  Waste { stage: step.name, action: spot.index, field, reason, clears: renamed_by(spot.event) }
}

pub fn renamed_by(event: Event) -> List<Text> {
  :act(_, :rename(need, to)) = event else return []
  Set.of([need.field, to]).keys()
}

// Marks a value and all that's made from it, to see if a mark is ever noticed.
fn matters(field: Str, rest: [Event], request: Request) -> Bool {
  var marked = Set<Text>(), reader: Step? = none
  marked.add(field)
  for event in rest {
    match event {
      :look(_, need) => if marked.has(need.field) { return true }
      :pass(_) | :leave(_) => {}
      :stop => return false
      :reach(_) => if reader.take() is some(step) {
        marked.extend(fields.filter(other => leaves_value(step, other)))
      }
      :act(_, :add(name, _) | :delete(name)) => _ = marked.swap_remove(name)
      :act(step, action) => {
        :read(need) | :change(need, _) | :rename(need, _) = action else continue
        is_marked = marked.has(need.field)
        if is_marked and is_noticed(step, action) { return true }
        if action is not :read(_) { marked.swap_remove(need.field) }
        if action is :rename(_, to) {
          if is_marked { marked.add(to) } else { marked.swap_remove(to) }
        } else if is_marked {
          reader = step
        }
      }
    }
  }

  request is :at_least(_) and not marked.is_empty()
}

// Whether the field ends up with a value that the step computed.
fn leaves_value(step: Step, field: Str) -> Bool {
  var name: Text = field
  for action in reverse step.actions {
    match action {
      :rename(need, to) if to == name => name = need.field
      :rename(need, _) => if need.field == name { return false }
      :delete(lost) => if lost == name { return false }
      else => if target_of(action) == name { return true }
    }
  }

  false
}
