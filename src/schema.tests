const int = Type.named("int")
const text = Type.named("text")

test "a field is only present in a union if it's present on both sides" {
  expect Shape.present(int).union(:present(text)) == :present(int.union(text))
  expect Shape.present(int).union(:optional(text)) == :optional(int.union(text))
  expect Shape.present(int).union(:absent) == :optional(int)
  expect Shape.absent.union(:absent) == :absent
}

test "nothing is known of a field that isn't listed" {
  schema = Schema { fields: Map.of_pairs([("id", :present(int))]) }
  expect schema.guarantees("id") and not schema.guarantees("note")
  expect schema.shape("note") == :optional(Type.anything())
}
