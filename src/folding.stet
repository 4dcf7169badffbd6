// Chooses which parts to fold so that a view fits.
import ./box_names { name_boxes }
import ./breaks
import ./derivatives
import ./drawing
import ./formula { Formula, Place, Side, part_at }
import ./layouts { Layout, may_break, may_fit, most_lines }
import ./outlines {
  are_inside, around_name, boxes_inside, children, is_inside, is_worth_folding, last_resorts,
  operands, stays_in_view,
}
import ./picture { Picture, Room }
import ./places
import ./reading { reads_as }
import ./typeset { Row }

// `names` has the boxes in reading order.
pub type Folded {
  pub readonly names: Map<Place, Char>,
  pub readonly row: Row,
  pub readonly lines: List<Row>,
  pub readonly picture: Picture,
}
  // The picture that she reads is of this row, whose meaning the claims below are about.
  claim @picture == drawing.stacked(@lines, @names) or is_slanted(@picture, @row, @names)

  // From top to bottom, the lines have each mark of the row once, in its order.
  claim @lines.flat_map(line => line) == @row

// A slash doesn't group as a bar does, so each side of it has to be one number, name or box.
spec fn is_slanted(seen: Picture, row: Row, names: Map<Place, Char>) -> Bool {
  row is [:pair(:fraction, above, below)]
    and above is [:atom(_) | :box(_)]
    and below is [:atom(_) | :box(_)]
    and seen == picture.beside([
      drawing.draw(above, names),
      picture.letter('/'),
      drawing.draw(below, names),
    ])
}

// Shows as much of the part at `focus` as there's room for. That part is never itself a box, so if
// even its outline is too large, the result doesn't fit.
pub fn fold(whole: Formula, focus: Place, room: Room, layout: Layout) -> Folded {
  claim part_at(whole, focus) is some(meant) and reads_as(result.row, meant, whole)

  // It never gives up on a view that would fit with each of its sides in a box.
  claim if with_boxes(whole, focus, children(whole, focus)) is some(least)
      and least.picture.width <= room.width
      and least.picture.height <= room.height {
    result.picture.width <= room.width and result.picture.height <= room.height
  }

  // Where a view fits on one line, it fits with several too, and they hide nothing that it shows.
  spec usual = on_one_line(whole, focus, room)
  claim if layout == :one_line { result == usual }
  claim if usual.picture.fits(room) {
    result.picture.fits(room) and are_inside(result.names.keys(), usual.names.keys())
  }

  single = on_one_line(whole, focus, room)
  if layout == :one_line or not may_break(whole.at(focus)) { return single }
  on_several_lines(single, whole, focus, room)
}

// The view that she has after Tab, and the one that several lines start from.
fn on_one_line(whole: Formula, focus: Place, room: Room) -> Folded {
  claim part_at(whole, focus) is some(meant) and reads_as(result.row, meant, whole)
  claim if with_boxes(whole, focus, children(whole, focus)) is some(least)
      and least.picture.width <= room.width
      and least.picture.height <= room.height {
    result.picture.width <= room.width and result.picture.height <= room.height
  }

  if may_fit(whole.at(focus), room, :one_line)
      and with_boxes(whole, focus, []) is some(plain)
      and plain.picture.fits(room) {
    return plain
  }

  if with_boxes(whole, focus, boxes_inside(whole, focus)) is some(outline) {
    usual = unfolded(outline, whole, focus, room, :one_line)
    if usual.picture.fits(room) { return usual }
  }

  // A function's name goes into a box only if nothing else helps.
  if around_name(whole, focus) is some(parts) {
    for boxes in last_resorts(whole, parts, room, :one_line) {
      view = with_boxes(whole, focus, boxes) else panic("there are names for three boxes")
      if view.picture.fits(room) { return unfolded(view, whole, focus, room, :one_line) }
    }
  }

  // Now a box also takes in its sign or its parentheses, or the rest of a chain of relations.
  sides = operands(whole, focus)
  tightest = with_boxes(whole, focus, sides) else panic("there are names for two boxes")
  tight = unfolded(tightest, whole, focus, room, :one_line)
  if tight.picture.fits(room) { return tight }

  // Even a letter may need a box, as the tail of a y reaches below the box beside it.
  for boxes in [sides] + last_resorts(whole, children(whole, focus), room, :one_line) {
    view = with_boxes(whole, focus, boxes) else panic("there are names for two boxes")
    if view.picture.fits(room) { return unfolded(view, whole, focus, room, :one_line) }
    if slanted(view) is some(flat) and flat.picture.fits(room) { return flat }
  }

  // It has to be paged, so nothing is gained by hiding a function's name.
  parts = around_name(whole, focus) else return tight
  boxes = parts.filter(part => is_worth_folding(whole.at(part)))
  named = with_boxes(whole, focus, boxes) else panic("there are names for three boxes")
  unfolded(named, whole, focus, room, :one_line)
}

// Goes on from `single`, the view for one line. That's also the result if no lines fit.
fn on_several_lines(single: Folded, whole: Formula, focus: Place, room: Room) -> Folded {
  proved require part_at(whole, focus) is some(meant) and reads_as(single.row, meant, whole)
  claim part_at(whole, focus) is some(meant) and reads_as(result.row, meant, whole)
  claim if single.picture.fits(room) {
    result.picture.fits(room) and are_inside(result.names.keys(), single.names.keys())
  }

  if may_fit(whole.at(focus), room, :several_lines)
      and fitted(whole, focus, [], room) is some(plain) {
    return plain
  }

  // Signs, parentheses and relations come out of their boxes first.
  boxes = single.names.keys()
  let_out = boxes.flat_map(box => if stays_in_view(whole.at(box)) {
    boxes_inside(whole, box)
  } else {
    [box]
  })

  if fitted(whole, focus, let_out, room) is some(view) { return filled(view, whole, focus, room) }

  usual = broken(single, room)
  if usual.picture.fits(room) { return filled(usual, whole, focus, room) }

  // A box may fit only further along the chain, since < is narrower than =.
  for first in along_chain(whole, focus, :first) {
    for rest in along_chain(whole, focus, :second).first_items(most_lines(room)) {
      for resort in last_resorts(whole, [first, rest], room, :several_lines) {
        if fitted(whole, focus, resort, room) is some(view) {
          return filled(view, whole, focus, room)
        }
      }
    }
  }

  usual
}

// Returns none unless the view with these boxes fits on one line or several.
fn fitted(whole: Formula, focus: Place, boxes: [Place], room: Room) -> Folded? {
  claim if result is some(view) {
    part_at(whole, focus) is some(meant) and reads_as(view.row, meant, whole)
  }

  claim if result is some(view) {
    view.picture.fits(room) and every box in view.names.keys() { boxes.has(box) }
  }

  view = broken(try with_boxes(whole, focus, boxes), room)
  if view.picture.fits(room) { view } else { none }
}

// Leaves the view as it is, unless it needs several lines and fits on them.
fn broken(take view: Folded, room: Room) -> Folded {
  claim result.row == old view.row and identical(result.names, old view.names)
  claim if (old view).picture.fits(room) { result.picture.fits(room) }

  if view.picture.fits(room) { return view }
  lines = breaks.into_lines(view.row, view.names, room) else return view
  Folded { ..view, picture: drawing.stacked(lines, view.names), lines }
}

// A box that had to stay shut may open once others have given up their letters or their height.
fn filled(take start: Folded, whole: Formula, focus: Place, room: Room) -> Folded {
  proved require part_at(whole, focus) is some(meant) and reads_as(start.row, meant, whole)
  claim part_at(whole, focus) is some(meant) and reads_as(result.row, meant, whole)
  claim if start.picture.fits(room) { result.picture.fits(room) }
  claim are_inside(result.names.keys(), start.names.keys())

  var view = start
  loop {
    boxes = view.names.keys()
    view = unfolded(view, whole, focus, room, :several_lines)
    if view.names.keys() == boxes { return view }
  }
}

// This side of the part at `place`, the same side of that, and so on while a line may break there.
fn along_chain(whole: Formula, place: Place, side: Side) -> List<Place> {
  var found = List<Place>(), next = copy place
  while may_break(whole.at(next)) {
    next.push(side)
    found.push(next)
  }

  found
}

// For a window that's too low for a stacked fraction.
fn slanted(view: Folded) -> Folded? {
  Folded { ..view, picture: try drawing.slanted_fraction(view.row, view.names) }
}

// Opens boxes from the shallowest to the deepest, and from left to right, while there's room.
fn unfolded(
  take start: Folded,
  whole: Formula,
  focus: Place,
  room: Room,
  layout: Layout,
) -> Folded {
  proved require part_at(whole, focus) is some(meant) and reads_as(start.row, meant, whole)
  claim part_at(whole, focus) is some(meant) and reads_as(result.row, meant, whole)
  claim if start.picture.fits(room) { result.picture.fits(room) }
  claim are_inside(result.names.keys(), start.names.keys())

  var view = start, kept = Set<Place>()
  while next_to_open(whole, view.names.keys().filter(box => not kept.has(box))) is some(box) {
    invariant are_inside(view.names.keys(), (old start).names.keys())

    kept.add(box)
    boxes = view.names.keys()
    choices = match layout {
      :one_line => openings(whole, box, room)
      :several_lines => openings_on_lines(whole, focus, boxes, box, room)
    }

    for inner in choices {
      var opened = with_boxes(whole, focus, replaced(boxes, box, inner)) else continue
      if layout == :several_lines { opened = broken(opened, room) }
      if overflows_no_more(opened.picture, view.picture, room) {
        view = opened
        break
      }
    }
  }

  view
}

fn replaced(boxes: [Place], box: Place, inner: [Place]) -> List<Place> {
  claim every each in result { boxes.has(each) or inner.has(each) }

  boxes.flat_map(each => if each == box { copy inner } else { [each] })
}

// The boxes that could take this one's place: none at all, or else those that leave its outline.
fn openings(whole: Formula, box: Place, room: Room) -> List<List<Place>> {
  claim every choice in result {
    every inner in choice { is_inside(inner, box) }
  }

  var outline = boxes_inside(whole, box)

  // With its d/dx in a box, a derivative before a dot would take up room and show nothing.
  if derivatives.is_before_its_dot(whole, box) {
    outline.retain(inner => inner[box.size] == :second)
  }

  may_be_open = may_fit(whole.at(box), room, :one_line)
  var choices: List<List<Place>> = if may_be_open { [[]] } else { [] }
  choices.push_unique(outline)

  // The 20 in ln 20 is wider than a box, but takes less room than a box in parentheses.
  if whole.at(box) is :pair(:call, _, :atom(_)) {
    argument = box + [Side.second]
    choices.push_unique(outline.filter(inner => inner != argument))
  }

  choices
}

// Lines may also hold the front of a chain, with one box for its rest.
fn openings_on_lines(
  whole: Formula,
  focus: Place,
  boxes: [Place],
  box: Place,
  room: Room,
) -> List<List<Place>> {
  claim every choice in result {
    every inner in choice { is_inside(inner, box) }
  }

  part = whole.at(box)
  if not may_break(part) { return openings(whole, box, room) }

  // Relations stay outside boxes if they can, so their outline comes before a run.
  var choices = List<List<Place>>()
  if may_fit(part, room, :several_lines) {
    choices.push([])
    if stays_in_view(part) { choices.push_unique(boxes_inside(whole, box)) }
  }

  if rest_after_run(whole, focus, boxes, box, room) is some(rest) { choices.push([rest]) }
  choices.push_unique(
    if stays_in_view(part) { operands(whole, box) } else { boxes_inside(whole, box) }
  )
  choices
}

// The rest of the chain in `box`, after a run of whole pieces that lines can hold. The run doubles,
// so that a long chain isn't laid out again for each of its pieces.
fn rest_after_run(whole: Formula, focus: Place, boxes: [Place], box: Place, room: Room) -> Place? {
  claim if result is some(inner) { is_inside(inner, box) }

  var found: Place? = none, rest = copy box, run = 1
  while whole.at(rest).has_more_links() {
    rest.push(:second)
    if rest.size - box.size < run { continue }
    if fitted(whole, focus, replaced(boxes, box, [copy rest]), room) is none { break }
    found = rest
    run *= 2
  }

  found
}

// A number or a name comes first, since its box would hide no structure.
fn next_to_open(whole: Formula, boxes: [Place]) -> Place? {
  boxes.min_by(box => if whole.at(box) is :atom(_) { 0 } else { places.nesting(whole, box) })
}

// A box is taller than a letter, so opening one can also help a view that doesn't fit yet.
fn overflows_no_more(after: Picture, before: Picture, room: Room) -> Bool {
  after.width <= max(before.width, room.width) and after.height <= max(before.height, room.height)
}

// Returns none if there are more boxes than names.
fn with_boxes(whole: Formula, focus: Place, boxes: [Place]) -> Folded? {
  claim if result is some(view) {
    part_at(whole, focus) is some(meant) and reads_as(view.row, meant, whole)
  }

  claim if result is some(view) {
    every box in view.names.keys() { boxes.has(box) }
  }

  names = try name_boxes(whole, places.shortcuts(whole, focus, boxes), boxes)
  row = typeset.marks(whole, focus, boxes)
  lines: List<Row> = [row]
  Folded { picture: drawing.stacked(lines, names), names, row, lines }
}
