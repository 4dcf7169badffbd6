import ./helpers { plain_notation, shown_tree }
import ./tokens

test "back returns in one step from a part that was opened from far above" {
  var reader = Reader.new(shown_tree("x = 1/(2 + y)"))
  reader.open([:second, :second])
  expect reader.route() == ["right side", "denominator"]
  expect reader.step(:previous) and reader.route() == ["right side", "numerator"]
  expect reader.go_back() and reader.route() == ["whole formula"]
  expect not reader.go_back() and not reader.step(:next)
}

// Reads on from here with only "first piece", "next piece" and "back".
fn atoms_reached(edit reader: Reader) -> List<formula.Atom> {
  if reader.whole.at(reader.focus) is :atom(atom) { return [atom] }

  owner = copy reader.focus
  expect reader.open_first_piece()
  var found = atoms_reached(edit reader)
  while reader.step(:next) and reader.focus.first_items(owner.size) == owner {
    found.append(atoms_reached(edit reader))
  }

  expect reader.go_back() and reader.focus == owner
  found
}

test "every number and name can be reached, in the order it was written" (seed: u64) {
  text = plain_notation(seed)
  var reader = Reader.new(shown_tree(text))
  written = tokens.split(text)
    .filter_map(token => if token.symbol is :atom(atom) { some(atom) } else { none })
  expect atoms_reached(edit reader) == written
}
