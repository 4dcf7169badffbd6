fn samples() -> List<Exercise> { exercises.read(exercises.samples).exercises }

fn titles(filter: Filter) -> List<Text> {
  loaded = samples()
  filter.apply(loaded).map(position => loaded[position].title)
}

test "a topic and a shape both have to hold" {
  by_shape = Filter {}.with_shape("fraction containing square root")
  expect titles(by_shape) == ["Quadratic formula", "Rationalize", "Golden ratio", "Bell curve"]
  expect titles(Filter { ..by_shape, topic: "Roots" }) == ["Rationalize", "Golden ratio"]
  expect titles(Filter {}).size == 24
}

test "each choice's count is what choosing it lists" {
  filter = Filter { topic: "Roots" }.with_shape("power")
  loaded = samples()
  for choice in filter.topic_choices(loaded) + filter.shape_choices(loaded) {
    expect choice.count == choice.filter.apply(loaded).size
  }
}

test "the samples have something for each usual shape" {
  expect Filter {}.shape_choices(samples()).all(choice => choice.count > 0)
}

// Loads the lines as a file, and returns the titles that the shape lists.
fn listed(shape: Str, lines: Str) -> Text {
  loaded = exercises.read(lines).exercises
  Filter {}.with_shape(shape).apply(loaded).map(position => loaded[position].title).join(" ")
}

test "a letter before parentheses is one shape, whichever letter it is" {
  lines = "F: f(x) = x^2 + 1\nH: h(t) = t^2 + 1\nG: m g(h + 1)\nK: m k(h + 1)\nM: mgh"
  expect listed(each("f(x)", "h(t)"), lines) == "F H"
  expect listed(each("a(b + 1)", "g(b + 1)"), lines) == "G K"
  expect listed("function", lines) == "F H G K"
}

test "a power after the parentheses is one shape too" {
  expect listed(each("a(x + 1)^2", "f(x + 1)^2"), "A: a(t + 1)^2\nG: g(t + 1)^2") == "A G"
}
