// The two ways to lay a view out, and what each can hold at most.
import ./drawing
import ./font
import ./formula { Formula, Side }
import ./picture { Room }
import ./places

pub type Layout = several_lines | one_line

pub fn may_break(part: Formula) -> Bool {
  part is :chain(link, _, _) and link.level is :list | :relation | :sum
}

pub fn most_lines(room: Room) -> Size {
  max(room.height + drawing.line_gap, 0) / (font.capital_height + drawing.line_gap)
}

// Says whether a part is worth laying out. Each level of a formula adds at least two dots to its
// width, and each piece of a chain after a line's first at least nine, as <1 does.
pub fn may_fit(part: Formula, room: Room, layout: Layout) -> Bool {
  if layout == :several_lines and may_break(part) {
    places.piece_count(part) <= most_lines(room) * (1 + room.width / 9)
  } else {
    not is_deeper_than(part, room.width / 2)
  }
}

fn is_deeper_than(part: Formula, levels: Int) -> Bool {
  levels < 0
    or Side.all.any(side => part.child(side) is some(child) and is_deeper_than(child, levels - 1))
}
