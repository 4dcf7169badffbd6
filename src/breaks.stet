// Breaks a view's row into lines that fit the room.
import ./drawing
import ./formula { Place }
import ./picture { Room }
import ./typeset { Mark, Row }

// What a line starts with, from the largest part of a formula to the smallest.
type Opening = item | side | term

// The marks from `start` up to the next place where a line may break, and the dots that they take.
type Stretch { start: Size, opening: Opening, width: Int, above_axis: Int, below_axis: Int }

// One way to set all the stretches from some place on. Its first line stops before the stretch
// `end`, and it goes on as the plan from there that has the position `rest`.
type Plan {
  lines: Int = 0,
  sign_breaks: Int = 0,
  relation_breaks: Int = 0,
  height: Int = 0,
  end: Size,
  rest: Size = 0,
}

// Returns none if no lines can hold the row. `names` needs a letter for each box in it.
pub fn into_lines(row: [Mark], names: Map<Place, Char>, room: Room) -> List<Row>? {
  claim if result is some(found) { found.flat_map(line => line) == row }

  var lines = List<Row>(), start: Size = 0
  for end in try best_breaks(stretches_of(row, names), room) {
    lines.push(copy row[start..end])
    start = end
  }

  lines.push(copy row[start..])
  lines
}

// Returns none unless a line may start here. A sign after a link belongs to a first term.
fn opening_at(row: [Mark], at: Size) -> Opening? {
  if at == 0 or row[at - 1] is :link(:comma) { return :item }
  match row[at] {
    :link(link) if link.level == :relation => :side
    :link(:plus) | :sign(_) if row[at - 1] is not :link(_) => :term
    else => none
  }
}

fn stretches_of(row: [Mark], names: Map<Place, Char>) -> List<Stretch> {
  var found = List<Stretch>(), end: Size = row.size
  for start in reverse 0..row.size {
    opening = opening_at(row, start) else continue
    drawn = drawing.draw(row[start..end], names)
    (above_axis, below_axis) = (drawn.axis, drawn.height - drawn.axis)
    found.push(Stretch { start, opening, width: drawn.width, above_axis, below_axis })
    end = start
  }

  found.reversed()
}

// The position in the row of each line's first mark, after the first line's.
fn best_breaks(stretches: [Stretch], room: Room) -> List<Size>? {
  var plans = List.filled(stretches.size, List<Plan>())
  plans.push([Plan { end: stretches.size }])
  for first in reverse 0..stretches.size {
    plans[first] = plans_from(first, stretches, plans, room)
  }

  var breaks = List<Size>(), plan = try plans[0].first()
  while stretches.get(plan.end) is some(next) {
    breaks.push(next.start)
    plan = plans[plan.end][plan.rest]
  }

  breaks
}

// The plans that fit, with the best first. `later` has those from each later stretch. A worse plan
// is kept if it's lower, since the lines above may leave no room for the better ones.
fn plans_from(first: Size, stretches: [Stretch], later: [List<Plan>], room: Room) -> List<Plan> {
  opening = stretches[first].opening
  var found = List<Plan>(), width = 0, above_axis = 0, below_axis = 0
  for last in first..stretches.size {
    stretch = stretches[last]

    // A line that starts inside a side or an item ends with it, so that + 7 = 9 is never one.
    if Int(stretch.opening) < Int(opening) { break }

    if last > first {
      width += if stretch.opening == :item { drawing.gap_after_comma } else { 1 }
    }

    width += stretch.width
    if width > room.width { break }

    above_axis = max(above_axis, stretch.above_axis)
    below_axis = max(below_axis, stretch.below_axis)
    for rest, plan in later[last + 1] {
      below = if plan.lines > 0 { drawing.line_gap + plan.height } else { 0 }
      found.push(Plan {
        lines: plan.lines + 1,
        sign_breaks: plan.sign_breaks + if opening == :term { 1 } else { 0 },
        relation_breaks: plan.relation_breaks + if opening == :side { 1 } else { 0 },
        height: above_axis + below_axis + below,
        end: last + 1,
        rest,
      })
    }
  }

  found.sort_by(plan => (plan.lines, plan.sign_breaks, plan.relation_breaks, -plan.end, plan.rest))
  var kept = List<Plan>()
  for plan in found {
    if plan.height < (kept.last()?.height else room.height + 1) { kept.push(plan) }
  }

  kept
}
