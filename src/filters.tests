import ./searches { samples, titles }

test "a topic and a shape both have to hold" {
  by_shape = Filter {}.with_shape("fraction containing square root")
  expect titles(by_shape) == ["Quadratic formula", "Rationalize", "Golden ratio", "Bell curve"]
  expect titles(Filter { ..by_shape, topic: "Roots" }) == ["Rationalize", "Golden ratio"]
  expect titles(Filter {}).size == 24
}

test "each choice's count is what choosing it lists" {
  filter = Filter { topic: "Roots" }.with_shape("power")
  loaded = samples()
  for choice in filter.topic_choices(loaded) + filter.shape_choices(loaded) {
    expect choice.count == choice.filter.apply(loaded).size
  }
}

test "the samples have something for each usual shape" {
  expect Filter {}.shape_choices(samples()).all(choice => choice.count > 0)
}
