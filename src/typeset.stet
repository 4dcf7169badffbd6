// Turns a formula into the marks that are written for it, with some parts folded into boxes.
import ./formula { Atom, Formula, Level, Link, Pairing, Place, Side, Sign, Wrapper, part_at }

pub type Mark =
  | atom(Atom)
  | box(Place)
  | sign(Sign)
  | link(Link)
  | wrapped(Wrapper, Row)
  | pair(Pairing, Row, Row)

// Marks that stand side by side on one line.
pub type Row = List<Mark>

fn level_of(part: Formula) -> Level {
  match part {
    :chain(link, _, _) => link.level
    :signed(_, _) => :term
    :wrapped(:square_root, _) | :pair(:fraction | :power | :root | :call, _, _) => :factor
    :atom(_) | :wrapped(_, _) | :pair(:subscript, _, _) => :unit
  }
}

// The loosest part that can come before this link without parentheses.
table level_before(link_level: Level) -> Level {
  :list     => :relation
  :relation => :sum
  :sum      => :term
  else      => :factor
}

// Writes the part of `whole` that's at `place`, with a box for each part that `boxes` lists.
pub fn marks(whole: Formula, place: Place, boxes: [Place]) -> Row {
  if boxes.has(place) { return [:box(place)] }

  first = place + [Side.first]
  second = place + [Side.second]
  match whole.at(place) {
    :atom(atom) => [:atom(atom)]
    :signed(sign, _) => with_sign(sign, operand(whole, first, boxes, :product))
    :chain(link, _, _) => {
      before = operand(whole, first, boxes, level_before(link.level))
      linked(link, before, operand(whole, second, boxes, link.level))
    }
    :wrapped(wrapper, _) => {
      is_suffix = wrapper is :factorial | :prime | :degrees | :percent
      [:wrapped(wrapper, operand(whole, first, boxes, if is_suffix { :unit } else { :list }))]
    }
    :pair(pairing, _, _) => {
      needed: Level = match pairing {
        :power | :subscript => :unit
        :call => :factor
        :fraction | :root => :list
      }

      [:pair(pairing, operand(whole, first, boxes, needed), operand(whole, second, boxes, :list))]
    }
  }
}

// Adds parentheses if the part is too loose for where it stands. They stay if the part is folded.
fn operand(whole: Formula, place: Place, boxes: [Place], needed: Level) -> Row {
  row = marks(whole, place, boxes)
  if Int(level_of(whole.at(place))) < Int(needed) { [:wrapped(:parentheses, row)] } else { row }
}

fn with_sign(sign: Sign, row: Row) -> Row {
  front: Row = [:sign(sign)]
  front + row
}

fn linked(link: Link, before: Row, after: Row) -> Row {
  is_implied = link == :beside or (link == :plus and after is [:sign(_), ..])
  if is_implied { before + after } else { before + [Mark.link(link)] + after }
}
