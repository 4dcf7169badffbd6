// Searches for boxes that make a view fit on one line.
import ./folded_view { Folded, with_boxes, with_slash }
import ./formula { Formula, Place, part_at }
import ./layouts { may_fit }
import ./outlines { around_name, boxes_inside, children, is_worth_folding, last_resorts, operands }
import ./picture { Room }
import ./reading { reads_as }
import ./unfolding { open_in_one_pass }

// The view that she has after Tab, and the one that several lines start from. Each try may hide
// more than the one before it.
pub fn on_one_line(whole: Formula, focus: Place, room: Room) -> Folded {
  claim part_at(whole, focus) is some(meant) and reads_as(result.row, meant, whole)
  claim if with_boxes(whole, focus, children(whole, focus)) is some(least)
      and least.picture.width <= room.width
      and least.picture.height <= room.height {
    result.picture.width <= room.width and result.picture.height <= room.height
  }

  if without_boxes(whole, focus, room) is some(view) { return view }
  if from_outline(whole, focus, room) is some(view) { return view }
  if with_function_name(whole, focus, room) is some(view) { return view }

  // Now a box also takes in its sign or its parentheses, or the rest of a chain of relations.
  sides = operands(whole, focus)
  tight = from_few_boxes(whole, focus, sides, room)
  if tight.picture.fits(room) { return tight }

  as_last_resort(whole, focus, sides, room) else paged_call(whole, focus, room) else tight
}

fn without_boxes(whole: Formula, focus: Place, room: Room) -> Folded? {
  if not may_fit(whole.at(focus), room, :one_line) { return none }
  view = try with_boxes(whole, focus, [])
  if view.picture.fits(room) { view } else { none }
}

fn from_outline(whole: Formula, focus: Place, room: Room) -> Folded? {
  outline = try with_boxes(whole, focus, boxes_inside(whole, focus))
  view = open_in_one_pass(outline, whole, focus, room, :one_line)
  if view.picture.fits(room) { view } else { none }
}

// A function's name goes into a box only if no boxes around it help.
fn with_function_name(whole: Formula, focus: Place, room: Room) -> Folded? {
  parts = try around_name(whole, focus)
  first_that_fits(whole, focus, last_resorts(whole, parts, room, :one_line), room)
}

// Even a letter may need a box, as the tail of a y reaches below the box beside it.
fn as_last_resort(whole: Formula, focus: Place, take sides: List<Place>, room: Room) -> Folded? {
  choices = [sides] + last_resorts(whole, children(whole, focus), room, :one_line)
  first_that_fits(whole, focus, choices, room)
}

// If a call has to be paged anyway, nothing is gained by hiding its function's name.
fn paged_call(whole: Formula, focus: Place, room: Room) -> Folded? {
  parts = try around_name(whole, focus)
  from_few_boxes(whole, focus, parts.filter(part => is_worth_folding(whole.at(part))), room)
}

// With each choice of boxes, a fraction is tried stacked and then with a slash.
fn first_that_fits(whole: Formula, focus: Place, choices: [List<Place>], room: Room) -> Folded? {
  claim if result is some(view) {
    part_at(whole, focus) is some(meant)
      and reads_as(view.row, meant, whole)
      and view.picture.fits(room)
  }

  claim if choices.last() is some(last)
      and with_boxes(whole, focus, last) is some(least)
      and least.picture.fits(room) {
    result is not none
  }

  for boxes in choices {
    view = with_few_boxes(whole, focus, boxes)
    if view.picture.fits(room) { return open_in_one_pass(view, whole, focus, room, :one_line) }
    if with_slash(view) is some(flat) and flat.picture.fits(room) { return flat }
  }

  none
}

fn from_few_boxes(whole: Formula, focus: Place, boxes: [Place], room: Room) -> Folded {
  open_in_one_pass(with_few_boxes(whole, focus, boxes), whole, focus, room, :one_line)
}

// For a part's two sides, or a function's base, power and argument.
fn with_few_boxes(whole: Formula, focus: Place, boxes: [Place]) -> Folded {
  with_boxes(whole, focus, boxes) else panic("there are names for three boxes")
}
