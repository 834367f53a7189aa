// Carries each need back to the fields of the input that it may find. narrowing.stet has the rule
// for their types.
import ./flow { Use, rely_on }
import ./kinds { Kinds }
import ./narrowing { Narrowing, fixed_kinds }
import ./schema { Schema, Shape }
import ./types { Type }

const every_kind = Kinds.of(Type.anything())
const no_kinds = Kinds()

// All that's asked of one field of the input.
pub data Requirement {
  narrowing: Narrowing,
  is_required: Bool = false,
  must_be_missing: Bool = false,
}

// A field that's both required and unwanted is asked for, so the test is at fault.
fn Requirement.shape(self) -> Shape {
  type = @narrowing.type
  if @is_required { :present(type) } else if @must_be_missing { :absent } else { :optional(type) }
}

pub spec fn requires(found: Map<Text, Requirement>, field: Text) -> Bool {
  found.get(field) is some(requirement) and requirement.is_required
}

pub fn requirements(uses: [Use]) -> Map<Text, Requirement> {
  claim every field, _ in result {
    any use in uses { use.slot.cites(:input(field)) }
  }

  claim every field: Text { requires(result, field) == rely_on(uses, field) }

  var found = Map<Text, Requirement>(), checked = Map<Text, Kinds>()
  for use in uses {
    carry_back(use, edit found)
    carry_back_through_tests(use, edit found, edit checked)
  }

  found
}

fn carry_back(use: Use, edit found: Map<Text, Requirement>) {
  claim every field, _ in found { (old found).has(field) or use.slot.cites(:input(field)) }
  claim every field: Text {
    requires(found, field) == (requires(old found, field) or use.relies_on(field))
  }

  for at, origin in use.slot.origins {
    invariant every name: Text {
      is_met = any done in use.slot.origins[..at] { done.input_field() == name }
      requires(found, name) == (requires(old found, name) or (is_met and use.relies_on(name)))
    }

    field = origin.input_field() else continue
    edit requirement =
      found.get_or_insert_by(field, () => Requirement { narrowing: Narrowing(use.site) })

    if origin is :input(_) {
      _ = requirement.narrowing.apply(use.need.type, every_kind, no_kinds, use.site)
    }

    if use.need.must_be_missing { requirement.must_be_missing = true }

    // Asking the input for what only some arms produce would hide the mistake.
    if use.need.is_required and use.slot.split_by(field) is none { requirement.is_required = true }
  }
}

// `checked` changes no answer. It has the kinds that earlier needs have dealt with, so that one
// which objects to no others is skipped without going through a wide type again.
fn carry_back_through_tests(
  use: Use,
  edit found: Map<Text, Requirement>,
  edit checked: Map<Text, Kinds>,
) {
  claim every field: Text {
    found.has(field) == (old found).has(field)
      and requires(found, field) == requires(old found, field)
  }

  if use.need.type.is_anything() { return }
  if not use.slot.origins.any(origin => origin is :tested(:input(_), _)) { return }
  (fixed, accepted) = (fixed_kinds(use.slot), Kinds.of(use.need.type))
  for origin in use.slot.origins {
    :tested(:input(field), open) = origin else continue
    unfit = open.without(accepted)
    edit done = checked.get_or_insert(field, Kinds())
    if unfit.without(done).is_empty() { continue }

    // The test's own need has already given the field a requirement.
    if found[field].narrowing.apply(use.need.type, open, fixed, use.site) { done.add_all(unfit) }
  }
}

pub fn to_schema(found: Map<Text, Requirement>) -> Schema {
  claim every field: Text { result.fields.has(field) == found.has(field) }
  claim every field, requirement in found { result.guarantees(field) == requirement.is_required }

  var input = Schema {}
  for field, requirement in found { input.fields[field] = requirement.shape() }
  input
}
