// What a forward pass is told about the input. The first is told nothing, since the input's schema
// is inferred from what it finds. A second is told that schema, to find what enters a test's arms.
import ./kinds { Kinds }
import ./schema { Schema, Shape }
import ./types { Type }

const no_limits = Schema {}

// Each field's kinds are worked out once, for all the arms that they may enter.
pub type Assumption { inferred: Schema?, by_field: Map<Text, Kinds> }
  claim every field: Text { @by_field.has(field) == @schema().fields.has(field) }
  claim every field, kinds in @by_field {
    every kind: Text { kinds.has(kind) == @schema().shape(field).allows(kind) }
  }

pub fn Assumption.any_input() -> Assumption { Assumption { inferred: none, by_field: Map() } }

pub fn Assumption.fitting(take schema: Schema) -> Assumption {
  claim identical(result.schema(), schema)

  // The sources of one field tend to have one shape, and so can share their kinds.
  var by_field = Map<Text, Kinds>(), by_shape = Map<Shape, Kinds>()
  for field, shape in schema.fields {
    invariant every seen, kinds in by_shape {
      every kind: Text { kinds.has(kind) == seen.allows(kind) }
    }

    by_field[field] = by_shape.get_or_insert_by(shape, () => Kinds.in_shape(shape))
  }

  Assumption { inferred: schema, by_field }
}

pub fn Assumption.is_inferred(self) -> Bool { @inferred is not none }

pub fn Assumption.schema(self) -> read Schema { @inferred else no_limits }

pub fn Assumption.kinds_of(self, field: Str) -> Kinds {
  claim every kind: Text { result.has(kind) == @schema().shape(field).allows(kind) }

  @by_field.get(field) else Kinds.of(Type.anything())
}
