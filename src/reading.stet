// How a person reads a row of marks, by the order of operations. Only claims use this. It's written
// from a reader's side, and deliberately shares no table of precedence with the typesetter.
import ./derivatives { has_dot, is_derivative }
import ./formula { Atom, Formula, Link, part_at }
import ./typeset { Mark }

pub const comma_rank = 0
pub const relation_rank = 1
pub const sum_rank = 2
pub const product_rank = 3

// A reader cuts a row at the marks of the lowest rank first.
pub spec fn rank(mark: Mark) -> Int {
  match mark {
    :link(:comma) => comma_rank
    :link(:equal | :about | :unequal | :less | :at_most | :greater | :at_least) => relation_rank
    :link(:plus) | :sign(_) => sum_rank
    else => product_rank
  }
}

// A sign at the very start of a row belongs to the first term, and is no place to cut.
pub spec fn first_of_rank(row: [Mark], wanted: Int) -> Int? {
  if row.size < 2 { return none }
  if row[1..].find_where(mark => rank(mark) == wanted) is some(at) { at + 1 } else { none }
}

// Where the row's first operand ends, or none if the row is a single term with a sign, or one mark.
pub spec fn main_cut(row: [Mark]) -> Int? {
  claim if result is some(at) { 1 <= at < row.size }

  if first_of_rank(row, comma_rank) is some(at) { return at }
  if first_of_rank(row, relation_rank) is some(at) { return at }
  if first_of_rank(row, sum_rank) is some(at) { return at }
  if row.size >= 2 and row[0] is not :sign(_) { 1 } else { none }
}

// The operation that's carried out last, and the marks on each side of it.
pub spec fn main_operation(row: [Mark]) -> (Link, [Mark], [Mark])? {
  at = try main_cut(row)
  match row[at] {
    :link(link) => (link, row[..at], row[at + 1..])
    :sign(_) => (Link.plus, row[..at], row[at..])
    else => (Link.beside, row[..at], row[at..])
  }
}

// d/dx applies to the factors up to the next dot, so a product that starts with it is cut there.
pub spec fn at_first_dot(row: [Mark]) -> ([Mark], [Mark])? {
  if row.any(mark => rank(mark) < product_rank) { return none }
  at = try row.find_where(mark => mark is :link(:times))
  (row[..at], row[at + 1..])
}

// An exponent or a ! applies to all of such a row, and can't be taken for part of what's inside it.
pub spec fn is_closed(row: [Mark]) -> Bool {
  row is [mark]
    and mark is not :wrapped(:square_root, _) | :pair(:fraction | :power | :root | :call, _, _)
    and mark is not :bare_call(_, _)
}

// The number or name that she meets first, unless a box or some other mark comes before it.
pub spec fn leading_atom(row: [Mark]) -> Atom? {
  mark = try row.first()
  if mark is :pair(:power | :subscript, base, _) { return leading_atom(base) }
  if mark is :atom(atom) { atom } else { none }
}

// One side of a derivative, such as d, dy or d²y. The sides of d₁/d₂ and (d + 1)/(d − 1) aren't.
pub spec fn is_differential(row: [Mark]) -> Bool {
  row is [:atom(:variable('d')) | :pair(:power, [:atom(:variable('d'))], _), ..]
    and every mark in row { mark is not :link(_) | :sign(_) }
}

// An argument with no parentheses takes in the factors after it, as in sin xy and ln 2·3. It stops
// only where she can see that another function or a derivative starts.
pub spec fn runs_on(before: [Mark], after: [Mark]) -> Bool {
  before.last() is :bare_call(_, _) and match after.first() {
    :bare_call(name, _) | :pair(:call, name, _) => leading_atom(name) is not :function(_)
    :pair(:fraction, above, below) =>
      not (is_differential(above) and is_differential(below) and below.size > 1)
    else => true
  }
}

// Says that a reader understands `row` as `part`, if each box stands for what's at its place in
// `whole`. An extra pair of parentheses makes no difference.
pub spec fn reads_as(row: [Mark], part: Formula, whole: Formula) -> Bool {
  reads_exactly_as(row, part, whole)
    or (row is [:wrapped(:parentheses, inner)] and reads_exactly_as(inner, part, whole))
}

pub spec fn reads_exactly_as(row: [Mark], part: Formula, whole: Formula) -> Bool {
  if row is [:box(place)] { return part_at(whole, place) == part }

  match part {
    :atom(atom) => row is [:atom(seen)] and seen == atom
    :signed(sign, operand) => row is [:sign(seen), ..]
      and seen == sign
      and main_operation(row) is none
      and reads_as(row[1..], operand, whole)
    :chain(:times, first, rest) if is_derivative(first) => at_first_dot(row)
        is some((before, after))
      and not runs_on(before, after)
      and reads_as(before, first, whole)
      and reads_as(after, rest, whole)
    :chain(link, first, rest) => main_operation(row) is some((seen, before, after))
      and seen == link
      and not (link is :beside | :times and runs_on(before, after))
      // A dot would end the derivative, and a box mustn't hide that.
      and not (is_derivative(part) and has_dot(rest) and after is not [:wrapped(:parentheses, _)])
      and reads_as(before, first, whole)
      and reads_as(after, rest, whole)
    :wrapped(wrapper, inner) => row is [:wrapped(seen, inside)]
      and seen == wrapper
      and (wrapper is :parentheses | :after_letter | :brackets | :bars | :square_root
        or is_closed(inside))
      and reads_as(inside, inner, whole)
    // Without parentheses, only a function's name tells a call from a product.
    :pair(:call, first, second) if row is [:bare_call(name, argument)] => name.size == 1
      and leading_atom(name) is :function(_)
      and reads_as(name, first, whole)
      and second == :atom(argument)
    :pair(pairing, first, second) => row is [:pair(seen, one, other)]
      and seen == pairing
      and match pairing {
        :fraction | :root => true
        :power | :subscript => is_closed(one)
        :call => one.size == 1
      }
      and reads_as(one, first, whole)
      and reads_as(other, second, whole)
  }
}
