// A part of a formula as she sees it, once its boxes have been chosen.
import ./box_names { name_boxes }
import ./breaks
import ./drawing
import ./formula { Formula, Place, part_at }
import ./picture { Picture, Room }
import ./places
import ./reading { reads_as }
import ./typeset { Row }

// `names` has the boxes in reading order.
pub type Folded {
  pub readonly names: Map<Place, Char>,
  pub readonly row: Row,
  pub readonly lines: List<Row>,
  pub readonly picture: Picture,
}
  // The picture that she reads is of this row, whose meaning the claims below are about.
  claim @picture == drawing.stacked(@lines, @names) or is_slanted(@picture, @row, @names)

  // From top to bottom, the lines have each mark of the row once, in its order.
  claim @lines.flat_map(line => line) == @row

// A slash doesn't group as a bar does, so each side of it has to be one number, name or box.
spec fn is_slanted(seen: Picture, row: Row, names: Map<Place, Char>) -> Bool {
  row is [:pair(:fraction, above, below)]
    and above is [:atom(_) | :box(_)]
    and below is [:atom(_) | :box(_)]
    and seen == picture.beside([
      drawing.draw(above, names),
      picture.letter('/'),
      drawing.draw(below, names),
    ])
}

// The view with just these boxes, on one line. Returns none if there are more boxes than names.
pub fn with_boxes(whole: Formula, focus: Place, boxes: [Place]) -> Folded? {
  claim if result is some(view) {
    part_at(whole, focus) is some(meant) and reads_as(view.row, meant, whole)
  }

  claim if result is some(view) {
    every box in view.names.keys() { boxes.has(box) }
  }

  names = try name_boxes(whole, places.shortcuts(whole, focus, boxes), boxes)
  row = typeset.marks(whole, focus, boxes)
  lines: List<Row> = [row]
  Folded { picture: drawing.stacked(lines, names), names, row, lines }
}

// Leaves the view as it is, unless it needs several lines and fits on them.
pub fn with_line_breaks(take view: Folded, room: Room) -> Folded {
  claim result.row == old view.row and identical(result.names, old view.names)
  claim if (old view).picture.fits(room) { result.picture.fits(room) }

  if view.picture.fits(room) { return view }
  lines = breaks.into_lines(view.row, view.names, room) else return view
  Folded { ..view, picture: drawing.stacked(lines, view.names), lines }
}

// Returns none unless the view with these boxes fits on one line or several.
pub fn fitting_on_lines(whole: Formula, focus: Place, boxes: [Place], room: Room) -> Folded? {
  claim if result is some(view) {
    part_at(whole, focus) is some(meant) and reads_as(view.row, meant, whole)
  }

  claim if result is some(view) {
    view.picture.fits(room) and every box in view.names.keys() { boxes.has(box) }
  }

  view = with_line_breaks(try with_boxes(whole, focus, boxes), room)
  if view.picture.fits(room) { view } else { none }
}

// For a window that's too low for a stacked fraction.
pub fn with_slash(view: Folded) -> Folded? {
  Folded { ..view, picture: try drawing.slanted_fraction(view.row, view.names) }
}
