// Carries each need back to the fields of the input that it may find.
import ./flow { Use }
import ./pipeline { Site }
import ./schema { Schema, Shape }
import ./types { Type }

// All that's asked of one field of the input, and the last site that narrowed its type.
pub data Requirement { type: Type, is_required: Bool, narrowed_by: Site }

fn Requirement.shape(self) -> Shape {
  if @is_required { :present(@type) } else { :optional(@type) }
}

// A type that conflicts with the earlier ones is left out here, and so becomes a fault.
fn Requirement.narrow(edit self, type: Type, site: Site) {
  // A site is blamed if it rules out a kind, and never if it accepts all that was allowed.
  claim every kind: Text {
    if (old @type).allows(kind) and not @type.allows(kind) { @narrowed_by == site }
  }

  claim if (old @type).fits(type) { self == old self }

  if @type.intersection(type) is some(both) and both != @type {
    @type = both
    @narrowed_by = site
  }
}

pub fn requirements(uses: [Use]) -> Map<Text, Requirement> {
  claim every field, _ in result {
    any use in uses { use.slot.cites(:input(field)) }
  }

  var found = Map<Text, Requirement>()
  for use in uses {
    for origin in use.slot.origins {
      field = origin.input_field() else continue
      edit requirement = found.get_or_insert_by(field, () => {
        Requirement { type: Type.anything(), is_required: false, narrowed_by: use.site }
      })

      if origin is :input(_) { requirement.narrow(use.need.type, use.site) }

      // Asking the input for what only some arms produce would hide the mistake.
      if use.need.is_required and use.slot.split_by(field) is none {
        requirement.is_required = true
      }
    }
  }

  found
}

pub fn to_schema(found: Map<Text, Requirement>) -> Schema {
  claim every field: Text { result.fields.has(field) == found.has(field) }

  Schema { fields: Map.of_pairs(found.map((field, requirement) => (field, requirement.shape()))) }
}
