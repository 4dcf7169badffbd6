// Matches an example, such as a^2 - ?, against one part of a formula.
import ./formula { Atom, Formula, Link, Place, Side }

// With `may_go_on`, a chain may have more pieces after those that the example asks for.
pub fn resembles(example: Formula, part: Formula, may_go_on: Bool = false) -> Bool {
  if example is :wrapped(:after_letter, _) and not part.is_group() { return false }

  found = part.ungrouped()
  match example.ungrouped() {
    :atom(:blank) => true
    :atom(wanted) => found is :atom(atom) and stands_for(wanted, atom)
    :signed(sign, wanted) =>
      found is :signed(seen, operand) and seen == sign and resembles(wanted, operand)
    :wrapped(wrapper, wanted) =>
      found is :wrapped(seen, inner) and seen == wrapper and resembles(wanted, inner)
    :pair(pairing, one, other) => found is :pair(seen, first, second)
      and seen == pairing
      and resembles(one, first)
      and resembles(other, second)
    :chain(link, one, others) => {
      :chain(seen, first, rest) = found else return false
      if not is_same_operation(link, seen) or not resembles(one, first) { return false }
      if example.ungrouped().has_more_links() { return resembles(others, rest, may_go_on) }
      if not may_go_on and not stands_for_signed_rest(link, others) {
        return resembles(others, rest)
      }

      resembles(others, rest, may_go_on: is_open_ended(link, others))
        or (continues(link, rest) and resembles(others, rest.ungrouped().at([:first])))
    }
  }
}

// The last ? of x - ? stands for all the rest of a sum, so only its first term needs that sign.
fn stands_for_signed_rest(link: Link, last: Formula) -> Bool {
  link == :plus
    and last.ungrouped() is :signed(:minus | :plus_minus, operand)
    and operand.ungrouped() is :atom(:blank)
}

// Says whether a chain has several more pieces after this link, even if they're in parentheses.
fn continues(link: Link, rest: Formula) -> Bool {
  rest.ungrouped() is :chain(next, _, _) and next.level == link.level
}

// What an example has in a letter's parentheses has to match all of what's between them.
fn is_open_ended(link: Link, others: Formula) -> Bool {
  others is not :wrapped(:after_letter, _) and continues(link, others)
}

fn is_same_operation(one: Link, other: Link) -> Bool {
  one == other or (one.level == :product and other.level == :product)
}

fn stands_for(wanted: Atom, atom: Atom) -> Bool {
  match wanted {
    :variable(_) => atom is :variable(_)
    :number(one) => atom is :number(other) and significant_digits(one) == significant_digits(other)
    :number_blank => atom is :number(_) | :number_blank
    else => atom == wanted
  }
}

// The digits before and after the point, without the zeros that don't change the value.
fn significant_digits(number: Str) -> (Str, Str) {
  var whole: Str = number.cut('.').0, places: Str = number.cut('.').1 else ""
  while whole.strip_prefix("0") is some(rest) { whole = rest }
  while places.strip_suffix("0") is some(rest) { places = rest }
  (whole, places)
}

// The places of the pieces that an example matches at the start of a chain that it doesn't match
// as a whole.
pub fn matched_neighbors(example: Formula, part: Formula) -> List<Place> {
  if not resembles(example, part, may_go_on: true) { return [] }

  var wanted: read Formula = example, chain = past_parentheses(part, []), pieces = List<Place>()
  loop {
    pieces.push(chain + [Side.first])
    :chain(link, _, others) = wanted.ungrouped() else panic("only a chain can go on")
    rest = chain + [Side.second]
    has_more = is_open_ended(link, others) and resembles(others, part.at(rest), may_go_on: true)
    chain = past_parentheses(part, rest)
    if not has_more { return pieces + [chain + [Side.first]] }
    wanted = others
  }
}

fn past_parentheses(whole: Formula, take place: Place) -> Place {
  while whole.at(place).is_group() { place.push(:first) }
  place
}

// The places of a letter and its parentheses, if they're what the example asks for. This lets f(x)
// find h(t)^2 and e^h(t), in which the two aren't factors of one product.
pub fn matched_call(example: Formula, part: Formula) -> List<Place> {
  :chain(:beside, name, argument) = example.ungrouped() else return []
  if argument is not :wrapped(:after_letter, _) or part is not :chain(:beside, _, _) { return [] }

  after = leading_argument(part) else return []
  before = trailing_name(part)
  if not resembles(argument, part.at(after)) or not resembles(name, part.at(before)) { return [] }
  [before, after]
}

// The place of a letter's parentheses, if the rest of a product starts with them.
fn leading_argument(product: Formula) -> Place? {
  var place: Place = [:second], part: read Formula = product.at([:second])
  while part is not :wrapped(:after_letter, _) {
    part = try part.child(:first)
    place.push(:first)
  }

  place
}

// The place of the name that a product's first factor ends with.
fn trailing_name(product: Formula) -> Place {
  var place: Place = [:first], part: read Formula = product.at([:first])
  while part is not :atom(_) | :pair(:subscript, _, _) | :wrapped(:prime, _) {
    last: Side = if part.child(:second) is none { :first } else { :second }
    part = part.at([last])
    place.push(last)
  }

  place
}
