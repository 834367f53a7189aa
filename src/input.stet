// Carries each need back to the fields of the input that it may find.
import ./flow { Use, rely_on }
import ./kinds { Kinds }
import ./pipeline { Site }
import ./schema { Schema, Shape }
import ./types { Type }

// All that's asked of one field of the input, and the last site that narrowed its type.
pub data Requirement {
  type: Type,
  is_required: Bool,
  narrowed_by: Site,
  must_be_missing: Bool = false,
  // The kinds that reach a need which accepts none of them, and that need's site. They're only
  // ruled out if no other need limits the type, since there's then nothing to conflict with.
  last_resort: (Kinds, Site)? = none,
  // What the needs beyond tests have ruled out, so that one which adds nothing is quick to skip.
  ruled_out: Kinds = Kinds(),
}

// A field that's both required and unwanted is asked for, so the test is at fault.
fn Requirement.shape(self) -> Shape {
  if @is_required { :present(@type) } else if @must_be_missing { :absent } else { :optional(@type) }
}

// A type that conflicts with the earlier ones is left out here, and so becomes a fault.
fn Requirement.narrow(edit self, type: Type, site: Site) {
  // A site is blamed if it rules out a kind, and never if it accepts all that was allowed.
  claim every kind: Text {
    if (old @type).allows(kind) and not @type.allows(kind) { @narrowed_by == site }
  }

  claim if (old @type).fits(type) { self == old self }

  if @type.intersection(type) is some(both) and both != @type {
    @type = both
    @narrowed_by = site
  }
}

fn Requirement.rule_out(edit self, unfit: Kinds, site: Site) {
  @narrow(unfit.complement().to_type() else panic("every type allows a kind"), site)
  @ruled_out.add_all(unfit)
}

// Narrows the type for a need beyond a test. It may only rule out the `open` kinds, which came by
// arms that take anything. The `fixed` ones reach it too.
fn Requirement.narrow_among(edit self, open: Kinds, fixed: Kinds, accepted: Kinds, site: Site) {
  claim every kind: Text {
    if (old @type).allows(kind) and not open.has(kind) { @type.allows(kind) }
  }

  unfit = open.without(accepted)
  if unfit.without(@ruled_out).is_empty() { return }

  // Allowing just the kinds that go elsewhere would hide a conflict.
  if accepted.intersection(open).meets(@type) or accepted.intersection(fixed).meets(@type) {
    @rule_out(unfit, site)
  } else if @last_resort is none {
    @last_resort = (unfit, site)
  }
}

pub spec fn demands(found: Map<Text, Requirement>, field: Text) -> Bool {
  found.get(field) is some(requirement) and requirement.is_required
}

pub fn requirements(uses: [Use]) -> Map<Text, Requirement> {
  claim every field, _ in result {
    any use in uses { use.slot.cites(:input(field)) }
  }

  claim every field: Text { demands(result, field) == rely_on(uses, field) }

  var found = Map<Text, Requirement>()
  for use in uses {
    carry_back(use, edit found)
    carry_back_through_tests(use, edit found)
  }

  for _, edit requirement in found {
    if requirement.type.is_anything() and requirement.last_resort is some((unfit, site)) {
      requirement.rule_out(unfit, site)
    }
  }

  found
}

fn carry_back(use: Use, edit found: Map<Text, Requirement>) {
  claim every field, _ in found { (old found).has(field) or use.slot.cites(:input(field)) }
  claim every field: Text {
    demands(found, field) == (demands(old found, field) or use.relies_on(field))
  }

  for at, origin in use.slot.origins {
    invariant every name: Text {
      is_met = any done in use.slot.origins[..at] { done.input_field() == name }
      demands(found, name) == (demands(old found, name) or (is_met and use.relies_on(name)))
    }

    field = origin.input_field() else continue
    edit requirement = found.get_or_insert_by(field, () => {
      Requirement { type: Type.anything(), is_required: false, narrowed_by: use.site }
    })

    if origin is :input(_) { requirement.narrow(use.need.type, use.site) }
    if use.need.must_be_missing { requirement.must_be_missing = true }

    // Asking the input for what only some arms produce would hide the mistake.
    if use.need.is_required and use.slot.split_by(field) is none { requirement.is_required = true }
  }
}

fn carry_back_through_tests(use: Use, edit found: Map<Text, Requirement>) {
  claim every field: Text {
    found.has(field) == (old found).has(field)
      and demands(found, field) == demands(old found, field)
  }

  if use.need.type.is_anything() { return }
  if not use.slot.origins.any(origin => origin is :tested(:input(_), _)) { return }
  (fixed, accepted) = (use.slot.fixed_kinds(), Kinds.of(use.need.type))
  for origin in use.slot.origins {
    // The test's own need has already given the field a requirement.
    :tested(:input(field), open) = origin else continue
    found[field].narrow_among(open, fixed, accepted, use.site)
  }
}

pub fn to_schema(found: Map<Text, Requirement>) -> Schema {
  claim every field: Text { result.fields.has(field) == found.has(field) }
  claim every field, requirement in found { result.guarantees(field) == requirement.is_required }

  Schema { fields: Map.of_pairs(found.map((field, requirement) => (field, requirement.shape()))) }
}
