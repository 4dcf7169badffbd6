// Matches an example, such as a^2 - ?, against one part of a formula.
import ./formula { Atom, Formula, Link, Place, Side }

// How much of a part an example matches. `first_pieces` is the start of a longer chain, as a + b is
// of x + y + z.
pub type Match = nothing | first_pieces(Size) | whole

pub fn compare(example: Formula, part: Formula) -> Match {
  if example is :wrapped(:after_letter, _) and not part.is_group() { return :nothing }

  found = part.ungrouped()
  is_alike = match example.ungrouped() {
    :atom(:blank) => true
    :atom(wanted) => found is :atom(atom) and stands_for(wanted, atom)
    :signed(sign, wanted) =>
      found is :signed(seen, operand) and seen == sign and resembles(wanted, operand)
    :wrapped(wrapper, wanted) =>
      found is :wrapped(seen, inner) and seen == wrapper and resembles(wanted, inner)
    :pair(pairing, one, other) => found is :pair(seen, first, second)
      and seen == pairing
      and resembles(one, first)
      and resembles(other, second)
    :chain(link, one, others) => {
      :chain(seen, first, rest) = found else return :nothing
      if not is_same_operation(link, seen) or not resembles(one, first) { return :nothing }
      return compare_rest(link, others, rest)
    }
  }

  if is_alike { :whole } else { :nothing }
}

fn resembles(example: Formula, part: Formula) -> Bool { compare(example, part) is :whole }

// Says how far the match goes along a chain whose first piece has matched. `wanted` is what follows
// the link in the example, and `rest` is what follows it in the chain.
fn compare_rest(link: Link, wanted: Formula, rest: Formula) -> Match {
  match compare(wanted, rest) {
    :whole => return :whole
    // What an example has in a letter's parentheses has to match all of what's between them.
    :first_pieces(count) if continues(link, wanted) and wanted is not :wrapped(:after_letter, _) =>
      return :first_pieces(count + 1)
    else => {}
  }

  // Otherwise, the example's last piece may match just the next piece of a longer chain.
  is_last_piece = wanted.is_group() or not continues(link, wanted)
  if not (is_last_piece and continues(link, rest)) { return :nothing }
  if not resembles(wanted, rest.ungrouped().at([:first])) { return :nothing }

  // The last ? of x - ? stands for all the rest of a sum, so only its first term needs that sign.
  if link == :plus and is_subtracted_blank(wanted) { :whole } else { :first_pieces(2) }
}

// Says whether a chain has several more pieces after this link, even if they're in parentheses.
fn continues(link: Link, rest: Formula) -> Bool {
  rest.ungrouped() is :chain(next, _, _) and next.level == link.level
}

fn is_subtracted_blank(term: Formula) -> Bool {
  term.ungrouped() is :signed(:minus | :plus_minus, operand)
    and operand.ungrouped() is :atom(:blank)
}

fn is_same_operation(one: Link, other: Link) -> Bool {
  one == other or (one.level == :product and other.level == :product)
}

fn stands_for(wanted: Atom, atom: Atom) -> Bool {
  match wanted {
    :variable(_) => atom is :variable(_)
    :number(one) => atom is :number(other) and significant_digits(one) == significant_digits(other)
    :number_blank => atom is :number(_) | :number_blank
    else => atom == wanted
  }
}

// The digits before and after the point, without the zeros that don't change the value.
fn significant_digits(number: Str) -> (Str, Str) {
  var whole: Str = number.cut('.').0, places: Str = number.cut('.').1 else ""
  while whole.strip_prefix("0") is some(rest) { whole = rest }
  while places.strip_suffix("0") is some(rest) { places = rest }
  (whole, places)
}

// The places of a chain's first pieces, if it has more than `count`. Any parentheses around its
// later pieces make no difference.
pub fn first_pieces(chain: Formula, count: Size) -> List<Place> {
  var pieces = List<Place>(), rest: Place = []
  for _ in 0..count {
    while chain.at(rest).is_group() { rest.push(:first) }
    pieces.push(rest + [Side.first])
    rest.push(:second)
  }

  pieces
}

// The places of a letter and its parentheses, if they're what the example asks for. This lets f(x)
// find h(t)^2 and e^h(t), in which the two aren't factors of one product.
pub fn matched_call(example: Formula, part: Formula) -> List<Place> {
  :chain(:beside, name, argument) = example.ungrouped() else return []
  if argument is not :wrapped(:after_letter, _) or part is not :chain(:beside, _, _) { return [] }

  after = leading_argument(part) else return []
  before = trailing_name(part)
  if not resembles(argument, part.at(after)) or not resembles(name, part.at(before)) { return [] }
  [before, after]
}

// The place of a letter's parentheses, if the rest of a product starts with them.
fn leading_argument(product: Formula) -> Place? {
  var place: Place = [:second], part: read Formula = product.at([:second])
  while part is not :wrapped(:after_letter, _) {
    part = try part.child(:first)
    place.push(:first)
  }

  place
}

// The place of the name that a product's first factor ends with.
fn trailing_name(product: Formula) -> Place {
  var place: Place = [:first], part: read Formula = product.at([:first])
  while part is not :atom(_) | :pair(:subscript, _, _) | :wrapped(:prime, _) {
    last: Side = if part.child(:second) is none { :first } else { :second }
    part = part.at([last])
    place.push(last)
  }

  place
}
