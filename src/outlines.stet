// Sets of boxes to try for a part. An outline shows what kind of thing the part is, and little
// more.
import ./derivatives
import ./formula { Formula, Place, Side, part_at }
import ./layouts { Layout, may_fit }
import ./picture { Room }

const box_width: Int = picture.box('A').width

pub spec fn is_inside(place: [Side], outer: [Side]) -> Bool {
  outer.size <= place.size and place[..outer.size] == outer
}

// Says that `boxes` hide nothing that isn't hidden by `others`.
pub spec fn are_inside(boxes: [Place], others: [Place]) -> Bool {
  every box in boxes {
    any outer in others { is_inside(box, outer) }
  }
}

// The boxes that leave only the outline of this part. That has a function's name, since a box
// before parentheses would look like a factor.
pub fn boxes_inside(whole: Formula, place: Place) -> List<Place> {
  claim every box in result { is_inside(box, place) }

  var boxes = List<Place>()
  for child in around_name(whole, place) else children(whole, place) {
    part = whole.at(child)
    if stays_in_view(part) {
      boxes.append(boxes_inside(whole, child))
    } else if is_worth_folding(part) {
      boxes.push(child)
    }
  }

  boxes
}

// The outlines that the box at `place` may open to, in the order to try them.
pub fn outlines_for_opening(whole: Formula, place: Place) -> List<List<Place>> {
  claim every outline in result {
    every box in outline { is_inside(box, place) }
  }

  boxes = boxes_inside(whole, place)
  match whole.at(place) {
    // With its d/dx in a box, a derivative before a dot would take up room and show nothing.
    _ if derivatives.is_before_its_dot(whole, place) => [leaving_open(:first, place, boxes)]
    // The 20 in ln 20 is wider than a box, but takes less room than a box in parentheses.
    :pair(:call, _, :atom(_)) => [boxes, leaving_open(:second, place, boxes)]
    else => [boxes]
  }
}

// Drops the boxes that are on this side of the part at `place`.
fn leaving_open(side: Side, place: Place, boxes: [Place]) -> List<Place> {
  boxes.filter(box => box[place.size] != side)
}

// Signs, parentheses and relations stay outside boxes if they can.
pub fn stays_in_view(part: Formula) -> Bool {
  part.is_group()
    or part is :signed(_, _)
    or (part is :chain(link, _, _) and link.level == :relation)
}

pub fn is_worth_folding(part: Formula) -> Bool {
  :atom(atom) = part else return true
  picture.word(atom.spelling()).width > box_width
}

pub fn children(whole: Formula, place: Place) -> List<Place> {
  claim part_at(whole, place) is some(part) and match part {
    :atom(_) => result.is_empty()
    :signed(_, _) | :wrapped(_, _) => result == [place + [Side.first]]
    :chain(_, _, _) | :pair(_, _, _) => result == [place + [Side.first], place + [Side.second]]
  }

  Side.all.filter(side => whole.at(place).child(side) is not none).map(side => place + [side])
}

pub fn operands(whole: Formula, place: Place) -> List<Place> {
  children(whole, place).filter(child => is_worth_folding(whole.at(child)))
}

// For a call of a named function such as log, the places of its base, its power and its argument.
pub fn around_name(whole: Formula, place: Place) -> List<Place>? {
  if whole.at(place).function_name() is none { return none }

  var parts = List<Place>(), head = copy place
  while whole.at(head) is :pair(_, _, _) {
    parts.insert(0, head + [Side.second])
    head.push(:first)
  }

  parts
}

// The ways to make each part either one box or wholly open, from the most open to the least.
pub fn last_resorts(
  whole: Formula,
  parts: [Place],
  room: Room,
  layout: Layout,
) -> List<List<Place>> {
  claim result.last() == parts

  last = parts.last() else return [[]]
  earlier = last_resorts(whole, parts[..parts.size - 1], room, layout)
  may_be_open = may_fit(whole.at(last), room, layout)
  earlier.flat_map(boxes => if may_be_open { [boxes, boxes + [last]] } else { [boxes + [last]] })
}
