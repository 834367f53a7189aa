// Sums up where many values began, to answer one question: do they all depend on a single field of
// the input? If so, a need that requires them can require that field.
import ./origin { Origin }

// The values began nowhere, all in one field of the input, or any other way.
pub type Supply = nothing | one_field(Text) | other

pub spec fn Supply.is_gone_without(self, field: Text) -> Bool {
  self is :nothing or (self is :one_field(only) and only == field)
}

pub fn Supply.add(edit self, take more: Supply) {
  claim every field: Text {
    @is_gone_without(field) == ((old self).is_gone_without(field) and more.is_gone_without(field))
  }

  if self == :nothing { self = more } else if more != :nothing and more != self { self = :other }
}

// Adds where the untested origins began. A tested one may no longer say, so its slot remembers.
pub fn Supply.with_untested(take self, origins: [Origin]) -> Supply {
  claim every field: Text {
    result.is_gone_without(field)
      == (@is_gone_without(field) and untested_are_gone_without(origins, field))
  }

  var supply = self
  for origin in origins {
    if supply is :other { break }
    match origin {
      :input(field) | :changed_input(field, _) => supply.add(:one_field(field))
      :written(_) => supply.add(:other)
      :removed(_) | :tested(_, _) => {}
    }
  }

  supply
}

pub spec fn untested_are_gone_without(origins: [Origin], field: Text) -> Bool {
  every origin in origins { origin is :tested(_, _) or origin.is_gone_without(field) }
}
