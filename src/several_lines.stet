// Searches for boxes that make a view fit on several lines.
import ./folded_view { Folded, fitting_on_lines, with_line_breaks }
import ./formula { Formula, Place, Side, part_at }
import ./layouts { may_break, may_fit, most_lines }
import ./outlines { are_inside, boxes_inside, last_resorts, stays_in_view }
import ./picture { Room }
import ./reading { reads_as }
import ./unfolding { open_until_settled }

// Goes on from `single`, the view for one line. That's also the result if no lines fit.
pub fn on_several_lines(single: Folded, whole: Formula, focus: Place, room: Room) -> Folded {
  proved require part_at(whole, focus) is some(meant) and reads_as(single.row, meant, whole)
  claim part_at(whole, focus) is some(meant) and reads_as(result.row, meant, whole)
  claim if single.picture.fits(room) {
    result.picture.fits(room) and are_inside(result.names.keys(), single.names.keys())
  }

  if may_fit(whole.at(focus), room, :several_lines)
      and fitting_on_lines(whole, focus, [], room) is some(plain) {
    return plain
  }

  // Signs, parentheses and relations come out of their boxes first.
  boxes = single.names.keys()
  let_out = boxes.flat_map(box => if stays_in_view(whole.at(box)) {
    boxes_inside(whole, box)
  } else {
    [box]
  })

  if fitting_on_lines(whole, focus, let_out, room) is some(view) {
    return open_until_settled(view, whole, focus, room)
  }

  with_same_boxes = with_line_breaks(single, room)
  if with_same_boxes.picture.fits(room) {
    return open_until_settled(with_same_boxes, whole, focus, room)
  }

  view = as_last_resort(whole, focus, room) else return with_same_boxes
  open_until_settled(view, whole, focus, room)
}

// A box may fit only further along the chain, since < is narrower than =.
fn as_last_resort(whole: Formula, focus: Place, room: Room) -> Folded? {
  for first in along_chain(whole, focus, :first) {
    for rest in along_chain(whole, focus, :second).first_items(most_lines(room)) {
      for boxes in last_resorts(whole, [first, rest], room, :several_lines) {
        if fitting_on_lines(whole, focus, boxes, room) is some(view) { return view }
      }
    }
  }

  none
}

// This side of the part at `place`, the same side of that, and so on while a line may break there.
fn along_chain(whole: Formula, place: Place, side: Side) -> List<Place> {
  var found = List<Place>(), next = copy place
  while may_break(whole.at(next)) {
    next.push(side)
    found.push(next)
  }

  found
}
