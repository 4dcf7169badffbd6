// Searches a formula by its structure.
import ./formula { Atom, Formula, Link, Place, Side }
import ./kinds { Kind }
import ./tokens

// A pattern describes one part of a formula. `call` is any call of the function with that name.
pub type Pattern = kind(Kind) | call(Text) | example(Formula)
pub type Shape = single(Pattern) | containing(Pattern, Shape) | both(Shape, Shape)

// `part` has to be from a formula's `searched` reading, or its letters would make a difference.
pub fn Shape.is_in(self, part: Formula) -> Bool {
  match self {
    :single(pattern) => pattern.describes(part) or @is_below(part)
    :both(one, other) => one.is_in(part) and other.is_in(part)
    :containing(:example(example), inner) => {
      var place: Place = [], matched = Set<Place>()
      inner.is_in_a_match(example, part, edit place, edit matched)
    }
    :containing(outer, _) if not outer.describes(part) => @is_below(part)
    // Where `inner` has been sought in vain, no smaller container can hold it either.
    :containing(outer, inner) => match (outer, part) {
      (:kind(:numerator | :base), :pair(_, inside, outside)) =>
        inner.is_in(inside) or @is_in(outside)
      (:kind(:denominator | :exponent | :subscript), :pair(_, outside, inside)) =>
        inner.is_in(inside) or @is_in(outside)
      else => inner.is_in_a_piece(part)
    }
  }
}

fn Shape.is_below(self, part: Formula) -> Bool {
  Side.all.any(side => part.child(side) is some(child) and @is_in(child))
}

// The rest of a chain isn't a piece of it, so a + b + c isn't a sum that contains a sum.
fn Shape.is_in_a_piece(self, part: Formula) -> Bool {
  if part.has_more_links() and part is :chain(_, first, rest) {
    return @is_in(first) or @is_in_a_piece(rest)
  }

  @is_below(part)
}

// An example contains only the pieces that it matches. Matches can overlap, so `matched` gathers
// the places of their pieces on the way down, and each is searched once.
fn Shape.is_in_a_match(
  self,
  example: Formula,
  part: Formula,
  edit place: Place,
  edit matched: Set<Place>,
) -> Bool {
  if matched.has(place) { return @is_in(part) }
  if resembles(example, part) { return @is_in_a_piece(part.ungrouped()) }

  for piece in matched_neighbors(example, part) + matched_call(example, part) {
    matched.add(copy place + piece)
  }

  for side in Side.all {
    child = part.child(side) else continue
    place.push(side)
    if @is_in_a_match(example, child, edit place, edit matched) { return true }
    _ = place.pop()
  }

  false
}

fn Pattern.describes(self, part: Formula) -> Bool {
  match self {
    :kind(kind) => kind.describes(part)
    :call(name) => part.function_name() is some(called) and tokens.is_same_function(name, called)
    :example(example) =>
      resembles(example, part, may_go_on: true) or not matched_call(example, part).is_empty()
  }
}

// With `may_go_on`, a chain may have more pieces after those that the example asks for.
fn resembles(example: Formula, part: Formula, may_go_on: Bool = false) -> Bool {
  if example is :wrapped(:after_letter, _) and not part.is_group() { return false }

  found = part.ungrouped()
  match example.ungrouped() {
    :atom(:blank) => true
    :atom(wanted) => found is :atom(atom) and stands_for(wanted, atom)
    :signed(sign, wanted) =>
      found is :signed(seen, operand) and seen == sign and resembles(wanted, operand)
    :wrapped(wrapper, wanted) =>
      found is :wrapped(seen, inner) and seen == wrapper and resembles(wanted, inner)
    :pair(pairing, one, other) => found is :pair(seen, first, second)
      and seen == pairing
      and resembles(one, first)
      and resembles(other, second)
    :chain(link, one, others) => {
      :chain(seen, first, rest) = found else return false
      if not is_same_operation(link, seen) or not resembles(one, first) { return false }
      if example.ungrouped().has_more_links() { return resembles(others, rest, may_go_on) }
      if not may_go_on and not stands_for_signed_rest(link, others) {
        return resembles(others, rest)
      }

      resembles(others, rest, may_go_on: is_open_ended(link, others))
        or (continues(link, rest) and resembles(others, rest.ungrouped().at([:first])))
    }
  }
}

// The last ? of x - ? stands for all the rest of a sum, so only its first term needs that sign.
fn stands_for_signed_rest(link: Link, last: Formula) -> Bool {
  link == :plus
    and last.ungrouped() is :signed(:minus | :plus_minus, operand)
    and operand.ungrouped() is :atom(:blank)
}

// Says whether a chain has several more pieces after this link, even if they're in parentheses.
fn continues(link: Link, rest: Formula) -> Bool {
  rest.ungrouped() is :chain(next, _, _) and next.level == link.level
}

// What an example has in a letter's parentheses has to match all of what's between them.
fn is_open_ended(link: Link, others: Formula) -> Bool {
  others is not :wrapped(:after_letter, _) and continues(link, others)
}

// The places of the pieces that an example matches at the start of a chain that it doesn't match
// as a whole.
fn matched_neighbors(example: Formula, part: Formula) -> List<Place> {
  if not resembles(example, part, may_go_on: true) { return [] }

  var wanted: read Formula = example, chain = past_parentheses(part, []), pieces = List<Place>()
  loop {
    pieces.push(chain + [Side.first])
    :chain(link, _, others) = wanted.ungrouped() else panic("only a chain can go on")
    rest = chain + [Side.second]
    has_more = is_open_ended(link, others) and resembles(others, part.at(rest), may_go_on: true)
    chain = past_parentheses(part, rest)
    if not has_more { return pieces + [chain + [Side.first]] }
    wanted = others
  }
}

fn past_parentheses(whole: Formula, take place: Place) -> Place {
  while whole.at(place).is_group() { place.push(:first) }
  place
}

// The places of a letter and its parentheses, if they're what the example asks for. This lets f(x)
// find h(t)^2 and e^h(t), in which the two aren't factors of one product.
fn matched_call(example: Formula, part: Formula) -> List<Place> {
  :chain(:beside, name, argument) = example.ungrouped() else return []
  if argument is not :wrapped(:after_letter, _) or part is not :chain(:beside, _, _) { return [] }

  after = leading_argument(part) else return []
  before = trailing_name(part)
  if not resembles(argument, part.at(after)) or not resembles(name, part.at(before)) { return [] }
  [before, after]
}

// The place of a letter's parentheses, if the rest of a product starts with them.
fn leading_argument(product: Formula) -> Place? {
  var place: Place = [:second], part: read Formula = product.at([:second])
  while part is not :wrapped(:after_letter, _) {
    part = try part.child(:first)
    place.push(:first)
  }

  place
}

// The place of the name that a product's first factor ends with.
fn trailing_name(product: Formula) -> Place {
  var place: Place = [:first], part: read Formula = product.at([:first])
  while part is not :atom(_) | :pair(:subscript, _, _) | :wrapped(:prime, _) {
    last: Side = if part.child(:second) is none { :first } else { :second }
    part = part.at([last])
    place.push(last)
  }

  place
}

fn is_same_operation(one: Link, other: Link) -> Bool {
  one == other or (one.level == :product and other.level == :product)
}

fn stands_for(wanted: Atom, atom: Atom) -> Bool {
  match wanted {
    :variable(_) => atom is :variable(_)
    :number(one) => atom is :number(other) and significant_digits(one) == significant_digits(other)
    :number_blank => atom is :number(_) | :number_blank
    else => atom == wanted
  }
}

// The digits before and after the point, without the zeros that don't change the value.
fn significant_digits(number: Str) -> (Str, Str) {
  var whole: Str = number.cut('.').0, places: Str = number.cut('.').1 else ""
  while whole.strip_prefix("0") is some(rest) { whole = rest }
  while places.strip_suffix("0") is some(rest) { places = rest }
  (whole, places)
}
