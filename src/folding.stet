// Chooses which parts to fold so that a view fits.
import ./folded_view { Folded, with_boxes }
import ./formula { Formula, Place, part_at }
import ./layouts { Layout, may_break }
import ./one_line { on_one_line }
import ./outlines { are_inside, children }
import ./picture { Room }
import ./reading { reads_as }
import ./several_lines { on_several_lines }

// Shows as much of the part at `focus` as there's room for. That part is never itself a box, so if
// even its outline is too large, the result doesn't fit.
pub fn fold(whole: Formula, focus: Place, room: Room, layout: Layout) -> Folded {
  claim part_at(whole, focus) is some(meant) and reads_as(result.row, meant, whole)

  // It never gives up on a view that would fit with each of its sides in a box.
  claim if with_boxes(whole, focus, children(whole, focus)) is some(least)
      and least.picture.width <= room.width
      and least.picture.height <= room.height {
    result.picture.width <= room.width and result.picture.height <= room.height
  }

  // Where a view fits on one line, it fits with several too, and they hide nothing that it shows.
  spec one_line_view = on_one_line(whole, focus, room)
  claim if layout == :one_line { result == one_line_view }
  claim if one_line_view.picture.fits(room) {
    result.picture.fits(room) and are_inside(result.names.keys(), one_line_view.names.keys())
  }

  single = on_one_line(whole, focus, room)
  if layout == :one_line or not may_break(whole.at(focus)) { return single }
  on_several_lines(single, whole, focus, room)
}
