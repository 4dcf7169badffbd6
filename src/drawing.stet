// Lays marks out as they'd be printed, with stacked fractions, raised exponents and tall fences.
import ./font
import ./formula { Place, Wrapper }
import ./picture { Picture, beside, group, letter, solid, space, word }
import ./typeset { Mark, Row }

// In blank dots. Other marks are one dot apart.
pub const gap_after_comma = 3
const gap_beside_name = 3
pub const line_gap = 2

// One line below another, each starting at the left.
pub fn stacked(lines: [Row], names: Map<Place, Char>) -> Picture {
  var parts = List<picture.Placed>(), top = 0
  for line in lines {
    drawn = draw(line, names)
    height = drawn.height
    parts.push(drawn.at(0, top))
    top += height + line_gap
  }

  group(0, parts)
}

// `names` needs a letter for each box in the row.
pub fn draw(row: [Mark], names: Map<Place, Char>) -> Picture {
  var parts = List<Picture>()
  for at, mark in row {
    is_after_factor = at > 0 and row[at - 1] is not :sign(_) | :link(_)
    if is_after_factor and mark.starts_with_name() { parts.push(gap_after(row[..at])) }
    parts.push(draw_mark(mark, names, is_last: at == row.size - 1))
  }

  beside(parts)
}

// Sets a function's name apart. `beside` adds a dot on each side of this.
fn gap_after(row: [Mark]) -> Picture { space(gap_beside_name - 2 - right_margin(row)) }

// The blank dots that a row's picture ends with, which only a fraction has.
fn right_margin(row: [Mark]) -> Int {
  match row {
    [.., :pair(:fraction, _, _)] => 1
    [.., :pair(:power | :subscript, _, script)] => right_margin(script)
    else => 0
  }
}

fn draw_mark(mark: Mark, names: Map<Place, Char>, is_last: Bool) -> Picture {
  match mark {
    :atom(atom) => word(atom.spelling())
    :box(place) => picture.box(names[place])
    :sign(sign) => letter(sign.symbol)
    :link(:comma) if not is_last => beside([letter(','), space(gap_after_comma - 2)])
    :link(link) => word(link.symbol)
    :wrapped(wrapper, inner) =>
      wrapped(wrapper, draw(inner, names), is_nested: wrapper == :bars and has_bars(inner))
    :pair(pairing, first, second) => {
      (one, other) = (draw(first, names), draw(second, names))
      match pairing {
        :fraction => fraction(one, other)
        :power => raised(one, other)
        :subscript => lowered(one, other)
        :root => indexed(one, radical(other))
        :call => beside([one, wrapped(:parentheses, other)])
      }
    }
    :bare_call(head, argument) =>
      beside([draw(head, names), gap_after(head), word(argument.spelling())])
  }
}

fn has_bars(row: [Mark]) -> Bool {
  row.any(mark => mark is :wrapped(wrapper, inner) and (wrapper == :bars or has_bars(inner)))
}

fn wrapped(wrapper: Wrapper, take inner: Picture, is_nested: Bool = false) -> Picture {
  // Around one line, a fence reaches beyond the letters, so that it isn't taken for one of them.
  // Bars also reach beyond those inside them, since only their heights say which belong together.
  overhang = if inner.height == font.capital_height or is_nested { 1 } else { 0 }
  (height, axis) = (inner.height + 2 * overhang, inner.axis + overhang)
  match wrapper {
    :parentheses | :after_letter =>
      beside([curve(height, axis, back: 0), inner, curve(height, axis, back: 2)])
    :brackets => beside([bracket(height, axis, back: 0), inner, bracket(height, axis, back: 2)])
    :bars => beside([bar(height, axis), space(0), inner, space(0), bar(height, axis)])
    :square_root => radical(inner)
    :factorial => beside([inner, letter('!')])
    :prime => beside([inner, letter('\'')])
    :degrees => beside([inner, letter('°')])
    :percent => beside([inner, letter('%')])
  }
}

// A parenthesis is three dots wide, and `back` is the column of its long stroke.
fn curve(height: Int, axis: Int, back: Int) -> Picture {
  dot = solid(1, 1)
  tip = 2 - back
  group(axis, [
    dot.at(tip, 0),
    dot.at(1, 1),
    solid(1, height - 4).at(back, 2),
    dot.at(1, height - 2),
    dot.at(tip, height - 1),
  ])
}

fn bracket(height: Int, axis: Int, back: Int) -> Picture {
  group(axis, [solid(3, 1).at(0, 0), solid(1, height).at(back, 0), solid(3, 1).at(0, height - 1)])
}

fn bar(height: Int, axis: Int) -> Picture { group(axis, [solid(1, height).at(0, 0)]) }

// The bar overhangs both parts, so in a fraction of fractions the main bar is the longest.
fn fraction(take above: Picture, take below: Picture) -> Picture {
  width = max(above.width, below.width) + 2
  (above_left, below_left) = ((width - above.width) / 2, (width - below.width) / 2)
  above_top = -above.height - 1
  stack =
    group(0, [above.at(above_left, above_top), solid(width, 1).at(0, 0), below.at(below_left, 2)])

  // The margins keep a minus sign from running into the bar.
  beside([space(0), stack, space(0)])
}

// Returns none unless the row is a fraction that needs no parentheses on one line.
pub fn slanted_fraction(row: [Mark], names: Map<Place, Char>) -> Picture? {
  [:pair(:fraction, above, below)] = row else return none
  if above is not [:atom(_) | :box(_)] or below is not [:atom(_) | :box(_)] { return none }
  beside([draw(above, names), letter('/'), draw(below, names)])
}

// How many rows an exponent or an index shares with what it belongs to.
const overlap = 3

fn raised(take base: Picture, take exponent: Picture) -> Picture {
  (axis, left, top) = (base.axis, base.width + 1, overlap - exponent.height)
  group(axis, [base.at(0, 0), exponent.at(left, top)])
}

fn lowered(take name: Picture, take subscript: Picture) -> Picture {
  (axis, left) = (name.axis, name.width + 1)
  group(axis, [name.at(0, 0), subscript.at(left, axis + 1)])
}

fn indexed(take index: Picture, take root: Picture) -> Picture {
  (axis, left, top) = (root.axis, index.width - 2, overlap - index.height)
  group(axis, [index.at(0, top), root.at(left, 0)])
}

fn radical(take under: Picture) -> Picture {
  (width, height, axis) = (under.width, under.height + 2, under.axis + 2)

  // The hook is a piece by itself, so that paging keeps it whole even if the bar is too long.
  hook = group(axis, [
    solid(1, 1).at(0, height - 4),
    solid(1, 2).at(1, height - 3),
    solid(1, 1).at(2, height - 1),
    solid(1, 3).at(3, height - 4),
    solid(1, height - 4).at(4, 0),
  ])
  sign = group(axis, [hook.at(0, 0), solid(width + 3, 1).at(4, 0)])
  group(axis, [sign.at(0, 0), under.at(6, 2)])
}
