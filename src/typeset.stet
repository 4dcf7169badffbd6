// Turns a formula into the marks that are written for it, with some parts folded into boxes.
import ./derivatives
import ./formula { Atom, Formula, Level, Link, Pairing, Place, Side, Sign, Wrapper, part_at }
import ./reading { at_first_dot, is_closed, main_operation, rank, reads_as, reads_exactly_as }

pub type Mark =
  | atom(Atom)
  | box(Place)
  | sign(Sign)
  | link(Link)
  | wrapped(Wrapper, Row)
  | pair(Pairing, Row, Row)
  | bare_call(Row, Atom)  // a call with no parentheses, as in sin x

// Marks that stand side by side on one line.
pub type Row = List<Mark>

// True for a call that shows a name such as sin or log. f and g aren't such names.
pub fn Mark.starts_with_name(self) -> Bool {
  self is :pair(:call, head, _) | :bare_call(head, _) and first_atom(head) is :function(_)
}

// What the row starts with, under any exponent or subscript.
fn first_atom(row: [Mark]) -> Atom? {
  claim result == reading.leading_atom(row)

  match row {
    [:atom(atom), ..] => atom
    [:pair(:power | :subscript, base, _), ..] => first_atom(base)
    else => none
  }
}

fn level_of(part: Formula) -> Level {
  match part {
    :chain(link, _, _) => link.level
    :signed(_, _) => :term
    :wrapped(:square_root, _) | :pair(:fraction | :power | :root | :call, _, _) => :factor
    :atom(_) | :wrapped(_, _) | :pair(:subscript, _, _) => :unit
  }
}

// The loosest part that can come before this link without parentheses.
table level_before(link_level: Level) -> Level {
  :list     => :relation
  :relation => :sum
  :sum      => :term
  else      => :factor
}

// The loosest that a part's first side can be without parentheses.
fn level_for_first(part: Formula) -> Level {
  match part {
    :chain(link, first, _) if derivatives.ends_at(first, link) => :product
    :chain(link, _, _) => level_before(link.level)
    :signed(_, _) => :product
    :pair(:call, _, _) => :factor
    :wrapped(:factorial | :prime | :degrees | :percent, _) | :pair(:power | :subscript, _, _) =>
      :unit
    :atom(_) | :wrapped(_, _) | :pair(:fraction | :root, _, _) => :list
  }
}

// The same for its second side.
fn level_for_second(part: Formula) -> Level {
  match part {
    :chain(_, _, _) if derivatives.needs_parentheses_around_factors(part) => :unit
    :chain(link, _, _) => link.level
    // Without parentheses, the base in log_cbrt(2) would look like a 3.
    :pair(:subscript, _, subscript) if subscript.starts_with_index() => :unit
    else => :list
  }
}

// Says that nothing in the row would make a reader cut it more loosely than at this level.
spec fn holds_together(row: [Mark], level: Level) -> Bool {
  row.size >= 1
    and row[0] is not :link(_)
    and (Int(level) <= Int(Level.term) or row[0] is not :sign(_))
    and (Int(level) <= Int(Level.product) or row.size == 1)
    and (level != :unit or is_closed(row))
    and every at in 1..row.size { rank(row[at]) >= min(Int(level), reading.product_rank) }
}

spec fn shows_no_dot(row: [Mark]) -> Bool {
  every mark in row { mark is not :link(:times) }
}

spec fn is_without_dot(part: Formula) -> Bool {
  Int(level_of(part)) >= Int(Level.product) and not derivatives.has_dot(part)
}

// Writes the part of `whole` that's at `place`, with a box for each part that `boxes` lists.
// `may_run_on` says that the factor after it would be taken for more of an argument without
// parentheses, as the y in sin(x) y and the 3 in ln(2) * 3 would.
pub fn marks(whole: Formula, place: Place, boxes: [Place], may_run_on: Bool = false) -> Row {
  // Whichever parts are folded, the marks mean just what the part does.
  claim part_at(whole, place) is some(meant) and reads_exactly_as(result, meant, whole)
  claim part_at(whole, place) is some(meant) and holds_together(result, level_of(meant))
  claim if part_at(whole, place) is some(meant) and is_without_dot(meant) { shows_no_dot(result) }
  claim if may_run_on { result.last() is not :bare_call(_, _) }

  part = whole.at(place)
  if boxes.has(place) { return [:box(place)] }

  first = place + [Side.first]
  second = place + [Side.second]
  match part {
    :atom(atom) => [:atom(atom)]
    :signed(sign, _) =>
      with_sign(sign, operand(whole, first, boxes, level_for_first(part), may_run_on))
    :chain(link, _, _) => {
      after = operand(whole, second, boxes, level_for_second(part), may_run_on)
      before = operand(whole, first, boxes, level_for_first(part), may_run_on_into(link, after[0]))
      linked(link, before, after)
    }
    :wrapped(wrapper, _) => [:wrapped(wrapper, operand(whole, first, boxes, level_for_first(part)))]
    :pair(pairing, _, _) => {
      one = operand(whole, first, boxes, level_for_first(part))
      other = operand(whole, second, boxes, level_for_second(part))
      [if pairing == :call { call(one, other, may_run_on) } else { :pair(pairing, one, other) }]
    }
  }
}

// If the name is in a box, only the parentheses say that it's a function.
fn call(take head: Row, take argument: Row, may_run_on: Bool) -> Mark {
  if not may_run_on
      and first_atom(head) is :function(_)
      and argument is [:atom(atom)]
      and atom is :number(_) | :variable(_) | :constant('π') {
    return :bare_call(head, atom)
  }

  :pair(:call, head, argument)
}

// An argument without parentheses goes on through a product, up to the next function or derivative.
fn may_run_on_into(link: Link, next: Mark) -> Bool {
  if link.level != :product { return false }
  :pair(:fraction, above, below) = next else return not next.starts_with_name()
  not (is_differential(above) and is_differential(below) and below.size > 1)
}

fn is_differential(row: [Mark]) -> Bool {
  row is [:atom(:variable('d')) | :pair(:power, [:atom(:variable('d'))], _), ..]
    and not row.any(mark => mark is :link(_) | :sign(_))
}

// Adds parentheses if the part is too loose for where it stands. They stay if the part is folded.
fn operand(
  whole: Formula,
  place: Place,
  boxes: [Place],
  needed: Level,
  may_run_on: Bool = false,
) -> Row {
  claim part_at(whole, place) is some(meant) and reads_as(result, meant, whole)
  claim holds_together(result, needed)
  claim if part_at(whole, place) is some(meant) and is_without_dot(meant) { shows_no_dot(result) }
  claim if may_run_on { result.last() is not :bare_call(_, _) }

  if Int(level_of(whole.at(place))) < Int(needed) {
    [:wrapped(:parentheses, marks(whole, place, boxes))]
  } else {
    marks(whole, place, boxes, may_run_on)
  }
}

fn with_sign(sign: Sign, take row: Row) -> Row {
  proved require holds_together(row, :product)
  claim result is [:sign(seen), ..] and seen == sign and result[1..] == row
  claim main_operation(result) is none and holds_together(result, :term)

  front: Row = [:sign(sign)]
  front + row
}

fn linked(link: Link, take before: Row, take after: Row) -> Row {
  // Only a dot can have a whole product before it, which is a derivative that ends there.
  proved require holds_together(before, level_before(link.level))
    or (link == :times and holds_together(before, :product))
  proved require holds_together(after, link.level)
  claim if holds_together(before, level_before(link.level)) {
    main_operation(result) is some((seen, left, right))
      and seen == link
      and left == before
      and right == after
  }

  claim if link == :times and shows_no_dot(before) {
    at_first_dot(result) is some((left, right)) and left == before and right == after
  }

  claim holds_together(result, link.level)

  is_implied = link == :beside or (link == :plus and after is [:sign(_), ..])
  if is_implied { before + after } else { before + [Mark.link(link)] + after }
}
