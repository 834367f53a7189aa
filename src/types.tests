const int = Type.named("int")
const text = Type.named("text")

test "a union is the same in any order, and has no repeats" {
  expect text.union(int).union(text) == int.union(text)
  expect "{text.union(int)}" == "int or text"
  expect "{int.union(Type.anything())}" == "anything"
}

test "different kinds have nothing in common" { expect int.intersection(text) is none }

test "a type fits another exactly when it adds nothing to it" {
  samples = [int, text, int.union(text), text.union(Type.named("null")), Type.anything()]
  for a in samples {
    for b in samples {
      expect a.fits(b) == (a.union(b) == b)
      expect a.fits(b) == (a.intersection(b) == a)
    }
  }
}
