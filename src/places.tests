import ./helpers { all_places, notations, place_of, shown_tree }

const quadratic = "x = (-b +- sqrt(b^2 - 4ac))/(2a)"

fn named(text: Str, digits: Str) -> Text { route(shown_tree(text), place_of(digits)).join(" > ") }

test "a route names each step in a teacher's words" {
  expect named(quadratic, "") == ""
  expect named(quadratic, "22") == "right side > denominator"
  expect named(quadratic, "2121112")
    == "right side > numerator > term 2 of 2 > after the ± sign > under the root > term 1 of 2 > exponent"
  expect named("0 < f(x, y) <= 1", "2122") == "side 2 of 3 > argument > item 2 of 2"
}

test named {
  "x_1", "1"         => "name"
  "x_1", "2"         => "subscript"
  "x^2", "1"         => "base"
  "root(n, x)", "1"  => "index"
  "root(n, x)", "2"  => "under the root"
  "[(abs x)]", "111" => "in brackets > in parentheses > in the absolute value"
  "x'!°%", "1111"    => "percent > degrees > before the factorial > before the prime"
}

test "no two places have the same route" (seed: u64) {
  whole = shown_tree(notations(seed, count: 1, max_size: 10)[0])
  routes = all_places(whole).map(place => route(whole, place))
  expect Set.of(routes).size == routes.size
}

test "a chain's pieces are counted across it" {
  expect named("a + b + c + d", "1") == "term 1 of 4"
  expect named("a + b + c + d", "2") == "terms 2 to 4"
  expect named("a + b + c + d", "221") == "term 3 of 4"
  expect named("a + b + c + 2d", "2222") == "term 4 of 4 > factor 2 of 2"
}

test "neighbors run along a chain, and stop at its ends" {
  sum = shown_tree("a + b + c")
  expect neighbor(sum, place_of("1"), :next) == place_of("21")
  expect neighbor(sum, place_of("21"), :next) == place_of("22")
  expect neighbor(sum, place_of("22"), :next) is none
  expect neighbor(sum, place_of("2"), :previous) == place_of("1")
  expect neighbor(sum, place_of("1"), :previous) is none
  expect neighbor(shown_tree("(a + b)(c + d)"), place_of("11"), :next) == place_of("2")
}

fn opened_by(key: Char, text: Str, boxes: Str = "") -> Place? {
  for place, name in shortcuts(shown_tree(text), [], boxes.words().map(place_of)) {
    if name == key { return place }
  }

  none
}

test "a role's key finds the outermost such part, and then the leftmost" {
  expect opened_by('E', "(x^2 + 1)^3") == place_of("2")
  expect opened_by('D', "1/2 + 3/4") == place_of("12")
  expect opened_by('R', quadratic) == place_of("21211")
  expect opened_by('N', "x^2") is none
}

test "a role's key prefers a part that she can see" {
  expect opened_by('D', "1/2 + 3/4", boxes: "1") == place_of("22")
  expect opened_by('D', "1/2 + 3/4", boxes: "1 22") == place_of("22")
  expect opened_by('D', "1/2 + 3/4", boxes: "1 2") == place_of("12")
}
