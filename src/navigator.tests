import ./helpers { plain_notation, shown_tree }
import ./tokens

test "back returns in one step from a part that was opened from far above" {
  var navigator = Navigator.new(shown_tree("x = 1/(2 + y)"))
  navigator.open([:second, :second])
  expect navigator.route() == ["right side", "denominator"]
  expect navigator.step(:previous) and navigator.route() == ["right side", "numerator"]
  expect navigator.go_back() and navigator.route() == ["whole formula"]
  expect not navigator.go_back() and not navigator.step(:next)
}

// Reads on from here with only "first piece", "next piece" and "back".
fn atoms_reached(edit navigator: Navigator) -> List<formula.Atom> {
  if navigator.whole.at(navigator.focus) is :atom(atom) { return [atom] }

  owner = copy navigator.focus
  expect navigator.open_first_piece()
  var found = atoms_reached(edit navigator)
  while navigator.step(:next) and navigator.focus.first_items(owner.size) == owner {
    found.append(atoms_reached(edit navigator))
  }

  expect navigator.go_back() and navigator.focus == owner
  found
}

test "every number and name can be reached, in the order it was written" (seed: u64) {
  text = plain_notation(seed)
  var navigator = Navigator.new(shown_tree(text))
  written = tokens.split(text)
    .filter_map(token => if token.symbol is :atom(atom) { some(atom) } else { none })
  expect atoms_reached(edit navigator) == written
}
