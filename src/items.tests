import ./helpers { contents }

test "an original that has neither the seeded value nor the session's is a conflict" {
  expect Standing.of(contents("a"), contents("b"), contents("a")) == :clean
  expect Standing.of(contents("a"), contents("b"), contents("b")) == :present
  expect Standing.of(contents("a"), contents("b"), contents("c")) == :conflict
  expect Standing.of(contents("a"), contents("b"), none) == :conflict
  expect Standing.of(contents("a"), none, contents("c")) == :conflict
  expect Standing.of(none, contents("b"), contents("c")) == :conflict
}

test "asking for everything takes neither churn nor conflicts" (item: Item, overwrites: Bool) {
  expect Request { all: true, overwrites }.accepts(item)
    == (item.churn is none and item.standing is :clean)
}
