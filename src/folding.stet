// Chooses which parts to fold so that a view fits.
import ./folded_view { Folded, fitting_on_lines, with_boxes, with_line_breaks, with_slash }
import ./formula { Formula, Place, Side, part_at }
import ./layouts { Layout, may_break, may_fit, most_lines }
import ./outlines {
  are_inside, around_name, boxes_inside, children, is_worth_folding, last_resorts, operands,
  stays_in_view,
}
import ./picture { Room }
import ./reading { reads_as }
import ./unfolding { open_in_one_pass, open_until_settled }

// Shows as much of the part at `focus` as there's room for. That part is never itself a box, so if
// even its outline is too large, the result doesn't fit.
pub fn fold(whole: Formula, focus: Place, room: Room, layout: Layout) -> Folded {
  claim part_at(whole, focus) is some(meant) and reads_as(result.row, meant, whole)

  // It never gives up on a view that would fit with each of its sides in a box.
  claim if with_boxes(whole, focus, children(whole, focus)) is some(least)
      and least.picture.width <= room.width
      and least.picture.height <= room.height {
    result.picture.width <= room.width and result.picture.height <= room.height
  }

  // Where a view fits on one line, it fits with several too, and they hide nothing that it shows.
  spec usual = on_one_line(whole, focus, room)
  claim if layout == :one_line { result == usual }
  claim if usual.picture.fits(room) {
    result.picture.fits(room) and are_inside(result.names.keys(), usual.names.keys())
  }

  single = on_one_line(whole, focus, room)
  if layout == :one_line or not may_break(whole.at(focus)) { return single }
  on_several_lines(single, whole, focus, room)
}

// The view that she has after Tab, and the one that several lines start from.
fn on_one_line(whole: Formula, focus: Place, room: Room) -> Folded {
  claim part_at(whole, focus) is some(meant) and reads_as(result.row, meant, whole)
  claim if with_boxes(whole, focus, children(whole, focus)) is some(least)
      and least.picture.width <= room.width
      and least.picture.height <= room.height {
    result.picture.width <= room.width and result.picture.height <= room.height
  }

  if may_fit(whole.at(focus), room, :one_line)
      and with_boxes(whole, focus, []) is some(plain)
      and plain.picture.fits(room) {
    return plain
  }

  if with_boxes(whole, focus, boxes_inside(whole, focus)) is some(outline) {
    usual = open_in_one_pass(outline, whole, focus, room, :one_line)
    if usual.picture.fits(room) { return usual }
  }

  // A function's name goes into a box only if nothing else helps.
  if around_name(whole, focus) is some(parts) {
    for boxes in last_resorts(whole, parts, room, :one_line) {
      view = with_boxes(whole, focus, boxes) else panic("there are names for three boxes")
      if view.picture.fits(room) { return open_in_one_pass(view, whole, focus, room, :one_line) }
    }
  }

  // Now a box also takes in its sign or its parentheses, or the rest of a chain of relations.
  sides = operands(whole, focus)
  tightest = with_boxes(whole, focus, sides) else panic("there are names for two boxes")
  tight = open_in_one_pass(tightest, whole, focus, room, :one_line)
  if tight.picture.fits(room) { return tight }

  // Even a letter may need a box, as the tail of a y reaches below the box beside it.
  for boxes in [sides] + last_resorts(whole, children(whole, focus), room, :one_line) {
    view = with_boxes(whole, focus, boxes) else panic("there are names for two boxes")
    if view.picture.fits(room) { return open_in_one_pass(view, whole, focus, room, :one_line) }
    if with_slash(view) is some(flat) and flat.picture.fits(room) { return flat }
  }

  // It has to be paged, so nothing is gained by hiding a function's name.
  parts = around_name(whole, focus) else return tight
  boxes = parts.filter(part => is_worth_folding(whole.at(part)))
  named = with_boxes(whole, focus, boxes) else panic("there are names for three boxes")
  open_in_one_pass(named, whole, focus, room, :one_line)
}

// Goes on from `single`, the view for one line. That's also the result if no lines fit.
fn on_several_lines(single: Folded, whole: Formula, focus: Place, room: Room) -> Folded {
  proved require part_at(whole, focus) is some(meant) and reads_as(single.row, meant, whole)
  claim part_at(whole, focus) is some(meant) and reads_as(result.row, meant, whole)
  claim if single.picture.fits(room) {
    result.picture.fits(room) and are_inside(result.names.keys(), single.names.keys())
  }

  if may_fit(whole.at(focus), room, :several_lines)
      and fitting_on_lines(whole, focus, [], room) is some(plain) {
    return plain
  }

  // Signs, parentheses and relations come out of their boxes first.
  boxes = single.names.keys()
  let_out = boxes.flat_map(box => if stays_in_view(whole.at(box)) {
    boxes_inside(whole, box)
  } else {
    [box]
  })

  if fitting_on_lines(whole, focus, let_out, room) is some(view) {
    return open_until_settled(view, whole, focus, room)
  }

  usual = with_line_breaks(single, room)
  if usual.picture.fits(room) { return open_until_settled(usual, whole, focus, room) }

  // A box may fit only further along the chain, since < is narrower than =.
  for first in along_chain(whole, focus, :first) {
    for rest in along_chain(whole, focus, :second).first_items(most_lines(room)) {
      for resort in last_resorts(whole, [first, rest], room, :several_lines) {
        if fitting_on_lines(whole, focus, resort, room) is some(view) {
          return open_until_settled(view, whole, focus, room)
        }
      }
    }
  }

  usual
}

// This side of the part at `place`, the same side of that, and so on while a line may break there.
fn along_chain(whole: Formula, place: Place, side: Side) -> List<Place> {
  var found = List<Place>(), next = copy place
  while may_break(whole.at(next)) {
    next.push(side)
    found.push(next)
  }

  found
}
