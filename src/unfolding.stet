// Opens a view's boxes to fill the room that's left.
import ./folded_view { Folded, fitting_on_lines, with_boxes, with_line_breaks }
import ./formula { Formula, Place, part_at }
import ./layouts { Layout, may_break, may_fit }
import ./outlines {
  are_inside, boxes_inside, is_inside, operands, outlines_for_opening, stays_in_view,
}
import ./picture { Picture, Room }
import ./places
import ./reading { reads_as }

// Tries each box once, from the shallowest to the deepest and from left to right, and opens it if
// there's room.
pub fn open_in_one_pass(
  take start: Folded,
  whole: Formula,
  focus: Place,
  room: Room,
  layout: Layout,
) -> Folded {
  proved require part_at(whole, focus) is some(meant) and reads_as(start.row, meant, whole)
  claim part_at(whole, focus) is some(meant) and reads_as(result.row, meant, whole)
  claim if start.picture.fits(room) { result.picture.fits(room) }
  claim are_inside(result.names.keys(), start.names.keys())

  var view = start, kept = Set<Place>()
  while next_to_open(whole, view.names.keys().filter(box => not kept.has(box))) is some(box) {
    invariant are_inside(view.names.keys(), (old start).names.keys())

    kept.add(box)
    boxes = view.names.keys()
    choices = match layout {
      :one_line => openings(whole, box, room)
      :several_lines => openings_on_lines(whole, focus, boxes, box, room)
    }

    for inner in choices {
      var opened = with_boxes(whole, focus, replaced(boxes, box, inner)) else continue
      if layout == :several_lines { opened = with_line_breaks(opened, room) }
      if overflows_no_more(opened.picture, view.picture, room) {
        view = opened
        break
      }
    }
  }

  view
}

// Makes passes on several lines until one opens nothing. A box that had to stay shut may open once
// others have given up their letters or their height.
pub fn open_until_settled(take start: Folded, whole: Formula, focus: Place, room: Room) -> Folded {
  proved require part_at(whole, focus) is some(meant) and reads_as(start.row, meant, whole)
  claim part_at(whole, focus) is some(meant) and reads_as(result.row, meant, whole)
  claim if start.picture.fits(room) { result.picture.fits(room) }
  claim are_inside(result.names.keys(), start.names.keys())

  var view = start
  loop {
    boxes = view.names.keys()
    view = open_in_one_pass(view, whole, focus, room, :several_lines)
    if view.names.keys() == boxes { return view }
  }
}

// A number or a name comes first, since its box would hide no structure.
fn next_to_open(whole: Formula, boxes: [Place]) -> Place? {
  boxes.min_by(box => if whole.at(box) is :atom(_) { 0 } else { places.nesting(whole, box) })
}

// A box is taller than a letter, so opening one can also help a view that doesn't fit yet.
fn overflows_no_more(after: Picture, before: Picture, room: Room) -> Bool {
  after.width <= max(before.width, room.width) and after.height <= max(before.height, room.height)
}

fn replaced(boxes: [Place], box: Place, inner: [Place]) -> List<Place> {
  claim every each in result { boxes.has(each) or inner.has(each) }

  boxes.flat_map(each => if each == box { copy inner } else { [each] })
}

// The boxes that could take this one's place: none at all, or else those that leave its outline.
fn openings(whole: Formula, box: Place, room: Room) -> List<List<Place>> {
  claim every choice in result {
    every inner in choice { is_inside(inner, box) }
  }

  may_be_open = may_fit(whole.at(box), room, :one_line)
  var choices: List<List<Place>> = if may_be_open { [[]] } else { [] }
  for outline in take outlines_for_opening(whole, box) { choices.push_unique(outline) }
  choices
}

// Lines may also hold the front of a chain, with one box for its rest.
fn openings_on_lines(
  whole: Formula,
  focus: Place,
  boxes: [Place],
  box: Place,
  room: Room,
) -> List<List<Place>> {
  claim every choice in result {
    every inner in choice { is_inside(inner, box) }
  }

  part = whole.at(box)
  if not may_break(part) { return openings(whole, box, room) }

  // Relations stay outside boxes if they can, so their outline comes before a run.
  var choices = List<List<Place>>()
  if may_fit(part, room, :several_lines) {
    choices.push([])
    if stays_in_view(part) { choices.push_unique(boxes_inside(whole, box)) }
  }

  if rest_after_run(whole, focus, boxes, box, room) is some(rest) { choices.push([rest]) }
  choices.push_unique(
    if stays_in_view(part) { operands(whole, box) } else { boxes_inside(whole, box) }
  )
  choices
}

// The rest of the chain in `box`, after a run of whole pieces that lines can hold. The run doubles,
// so that a long chain isn't laid out again for each of its pieces.
fn rest_after_run(whole: Formula, focus: Place, boxes: [Place], box: Place, room: Room) -> Place? {
  claim if result is some(inner) { is_inside(inner, box) }

  var found: Place? = none, rest = copy box, run = 1
  while whole.at(rest).has_more_links() {
    rest.push(:second)
    if rest.size - box.size < run { continue }
    if fitting_on_lines(whole, focus, replaced(boxes, box, [copy rest]), room) is none { break }
    found = rest
    run *= 2
  }

  found
}
