const int = Type.named("int")
const null = Type.named("null")

fn all_but(type: Type) -> Kinds { Kinds.of(Type.anything()).without(Kinds.of(type)) }

test "anything but null is given as anything" {
  expect not all_but(null).meets(null) and all_but(null).to_type() == Type.anything()
}

test "kinds that can be listed make an exact type" {
  expect Kinds.of(int.union(null)).intersection(all_but(null)).to_type() == int
  expect all_but(null).without(all_but(int)).to_type() == int

  var kinds = Kinds.of(null)
  kinds.add_all(Kinds.of(int))
  expect kinds.to_type() == int.union(null)
}

test "an empty set has no type" {
  empty = all_but(null).intersection(Kinds.of(null))
  expect empty.is_empty() and empty.to_type() is none
}
