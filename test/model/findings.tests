// The model's view of what one field may hold at the end of a route. Only the tests that its own
// value has been through rule anything out. Like model.tests, it calls none of the analysis.
import fieldflow { Cause, Schema, Site, Write }
import ./model { Event, Gate, accepts, all_kinds, kinds_of, states_of }
import ./spots { Past, Spot, Visit }

pub data Finding {
  state: Text,
  past: Past,
  is_tested: Bool = false,
  // The last test whose arm asked for this very state.
  expected_by: Text? = none,
}

pub fn findings_at(spot: Spot, field: Str, input: Schema) -> List<Finding> {
  spot.visits.flat_map(visit => findings(field, visit.before, input))
}

// What a need may find before the input's schema is known, or which arms are never taken.
pub fn findings_for_any_input(visits: [Visit], field: Str) -> List<Finding> {
  visits.flat_map(visit => {
    findings(field, visit.before.filter(event => event is not :leave(_)), Schema {})
  })
}

pub fn findings(field: Str, route: [Event], input: Schema) -> List<Finding> {
  last = route.last() else {
    past = Past { source: :input(field), write: none }
    return states_of(input.shape(field)).map(state => Finding { state, past })
  }

  before = route[..route.size - 1]
  match last {
    :act(step, :add(target, type)) if target == field => {
      added = Finding { state: "missing", past: Past { source: :added, write: none } }
      added.written(Write { step: step.name, type })
    }
    :act(step, :change(need, type)) if need.field == field => {
      findings(field, before, input).flat_map(found => {
        if found.state == "missing" {
          [found]
        } else {
          found.written(Write { step: step.name, type })
        }
      })
    }
    :act(_, :rename(need, to)) if to == field => findings(need.field, before, input)
    :act(step, :rename(need, to)) if need.field == field => removed(:renamed(step.name, field, to))
    :act(step, :delete(target)) if target == field => removed(:deleted(step.name, field))
    :pass(gate) if gate.field == field => {
      findings(field, before, input).filter_map(found => found.through(gate))
    }
    :leave(gate) if gate.field == field => []
    else => findings(field, before, input)
  }
}

pub fn may_pass(gate: Gate, route: [Event], input: Schema) -> Bool {
  at = route.find(:pass(gate)) else panic("the gate is on this route")
  not findings(gate.field, route[..at + 1], input).is_empty()
}

fn removed(cause: Cause) -> List<Finding> {
  [Finding { state: "missing", past: Past { source: :removed(cause), write: none } }]
}

fn Finding.written(self, write: Write) -> List<Finding> {
  kinds_of(write.type).map(state => {
    Finding { state, past: Past { ..@past, write }, is_tested: @is_tested }
  })
}

fn Finding.through(self, gate: Gate) -> Finding? {
  if not gate.admits(@state) { return none }
  is_named = @state == "missing" or not states_of(gate.takes).has("other")
  Finding {
    ..self,
    is_tested: true,
    expected_by: if is_named { gate.branch } else { @expected_by },
  }
}

// The field of the input that this still is, if no step has written or removed it.
pub fn Finding.input_field(self) -> Text? {
  if @past.write is none and @past.source is :input(field) { field } else { none }
}

// The step that removed the field, or else the test that found it missing.
pub fn Finding.cause(self) -> Cause? {
  if @past.source is :removed(cause) { return cause }
  if @state == "missing" { Cause.expected_missing(try @expected_by) } else { none }
}

// The kinds that the needs leave to a field of the input, and the last site to rule one out.
pub data Narrowing { kinds: List<Text>, last: Site? }

// A need is passed over if none of the kinds that are left both reaches it and suits it. The first
// such need counts after all if no other rules anything out.
pub fn narrowing_of(field: Str, spots: [Spot]) -> Narrowing {
  var narrowing = Narrowing { kinds: all_kinds, last: none }, passed_over = List<Narrowing>()
  for spot in spots {
    need = spot.need() else continue
    var open = Set<Text>(), reaching = Set<Text>()
    for found in findings_for_any_input(spot.visits, need.field) {
      is_from_input = found.input_field() is not none and found.expected_by is none
      is_open = is_from_input and found.input_field() == field
      if is_open { open.add(found.state) }
      if is_open or (found.is_tested and not is_from_input) { reaching.add(found.state) }
    }

    wanted = kinds_of(need.type)
    left = narrowing.kinds.filter(kind => wanted.has(kind) or not open.has(kind))
    if left == narrowing.kinds { continue }
    next = Narrowing { kinds: left, last: spot.site }
    if left.any(kind => wanted.has(kind) and reaching.has(kind)) {
      narrowing = next
    } else {
      passed_over.push(next)
    }
  }

  if narrowing.last is none { passed_over.first() else narrowing } else { narrowing }
}
