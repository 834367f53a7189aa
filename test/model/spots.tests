// The model's view of each action and need in a pipeline: every route that passes it, and where its
// field came from on each. Like model.tests, it calls none of the analysis.
import fieldflow { Cause, Need, Site, Stage, Write }
import ./model { Event }

// One route through a spot.
pub data Visit { before: List<Event>, after: List<Event> }
pub data Spot { site: Site, index: Size, event: Event, visits: List<Visit> }

pub fn Spot.need(self) -> Need? {
  match @event {
    :look(_, need) | :act(_, :read(need) | :change(need, _) | :rename(need, _)) => need
    else => none
  }
}

// Every action and need, in the order that they're written.
pub fn spots_in(stages: [Stage], routes: [List<Event>]) -> List<Spot> {
  var spots = Map<(Site, Int), Spot>()
  for site in sites_in(stages) + [Site.output] {
    for route in routes {
      first = route.find_where(event => is_at(site, event)) else continue
      for at, event in route {
        if not is_at(site, event) { continue }
        index = at - first
        edit spot = spots.get_or_insert((site, index), Spot { site, index, event, visits: [] })
        spot.visits.push(Visit { before: route[..at], after: route[at + 1..] })
      }
    }
  }

  spots.values()
}

fn sites_in(stages: [Stage]) -> List<Site> {
  stages.flat_map(stage => match stage {
    :step(step) => [Site.stage(step.name)]
    :branch(branch) => [Site.stage(branch.name)] + branch.arms.flat_map(arm => sites_in(arm.stages))
  })
}

pub fn is_at(site: Site, event: Event) -> Bool {
  match event {
    :act(step, _) => site == :stage(step.name)
    :look(looker, _) => site == looker
    :reach(_) | :pass(_) | :leave(_) | :stop => false
  }
}

pub type Source = input(Text) | added | removed(Cause)

// Where a field's value began, and the last step that added or changed it.
pub data Past { source: Source, write: Write? }

// Follows a field back along a route, through any renames.
pub fn past_of(field: Str, before: [Event]) -> Past {
  var name: Text = field, write: Write? = none
  for event in reverse before {
    :act(step, action) = event else continue
    match action {
      :add(target, type) if target == name => {
        return Past { source: :added, write: write else Write { step: step.name, type } }
      }
      :change(need, type) if need.field == name => write = write
        else Write { step: step.name, type }
      :rename(need, to) if to == name => name = need.field
      :rename(need, to) if need.field == name => {
        return Past { source: :removed(:renamed(step.name, name, to)), write: none }
      }
      :delete(target) if target == name => {
        return Past { source: :removed(:deleted(step.name, name)), write: none }
      }
      else => {}
    }
  }

  Past { source: :input(name), write }
}

pub fn Spot.pasts(self, field: Str) -> List<Past> {
  @visits.map(visit => past_of(field, visit.before))
}

// Whether all that the field ever holds here comes from this field of the input.
pub fn Spot.has_only_source(self, field: Str, input_field: Str) -> Bool {
  held = @pasts(field).filter(past => past.source is not :removed(_))
  not held.is_empty() and held.all(past => past.source == :input(input_field))
}
