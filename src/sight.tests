// Reads a formula back from the cells of a screen, by the shapes of its ink and where they stand.
// It knows the font, and deliberately shares no code with src/picture and src/drawing.
import ./font

data Dot { x: Int, y: Int }

// Some ink, in order of columns, and the first and last column and row that it reaches.
data Blot {
  dots: List<Dot>,
  left: Int,
  right: Int,
  top: Int,
  bottom: Int,
  has_index: Bool = false,
  blanks_before: Int = 0,
}

// Something that has been read, and the row that it's centered on.
data Item { text: Text, axis: Int, top: Int, bottom: Int }

// Writes what it sees as `helpers.written` does, with a ¦ between lines. Each dot has to be a
// square of this size.
pub fn read_cells(rows: [Text], size: Int = 1) -> Text {
  var halves = List<Dot>()
  for row, line in rows {
    for x, cell in line.char_list() {
      if cell is '█' | '▀' { halves.push(Dot { x, y: 2 * row }) }
      if cell is '█' | '▄' { halves.push(Dot { x, y: 2 * row + 1 }) }
    }
  }

  halves.sort_by_int(half => half.x)
  var counts = Map<Dot, Int>()
  for half in Blot(halves).shape() { counts.increment(Dot { x: half.x / size, y: half.y / size }) }
  expect counts.all((_, count) => count == size * size)
  lines_of(counts.keys()).map(line => read_dots(line).text).join("¦")
}

// Cuts the ink at two blank rows, except beside a fraction's bar, where a low letter leaves those.
fn lines_of(dots: [Dot]) -> List<List<Dot>> {
  ink = Set.of(dots)
  var taken = Set.of(dots.map(dot => dot.y))
  for dot in dots {
    if starts_wide_bar(dot, ink) { taken.extend([dot.y - 2, dot.y + 2]) }
  }

  tops = taken.keys().filter(y => not taken.has(y - 1) and not taken.has(y - 2))
  var lines = List.filled(tops.size, List<Dot>())
  for dot in dots { lines[tops.count(top => top <= dot.y) - 1].push(dot) }
  lines
}

// It's longer than a minus sign, and unlike a root's bar, it starts clear of other ink.
fn starts_wide_bar(start: Dot, ink: Set<Dot>) -> Bool {
  for x in start.x..start.x + 6 {
    if [-1, 0, 1].any(step => ink.has(Dot { x, y: start.y + step }) != (step == 0)) { return false }
  }

  not ink.has(Dot { x: start.x - 1, y: start.y })
}

fn Blot.new(take dots: List<Dot>) -> Blot {
  var top = dots[0].y, bottom = top
  for dot in dots { (top, bottom) = (min(top, dot.y), max(bottom, dot.y)) }
  Blot { left: dots[0].x, right: dots[dots.size - 1].x, top, bottom, dots }
}

fn Blot.shape(self) -> List<Dot> { @dots.map(dot => Dot { x: dot.x - @left, y: dot.y - @top }) }
fn Blot.has(self, x: Int, y: Int) -> Bool { @dots.has(Dot { x, y }) }
fn Blot.item(self, text: Str, axis: Int) -> Item { Item { text, axis, top: @top, bottom: @bottom } }

const capitals = "ABCDEFGHIJKLMNOPQRSTUVWXYZ"
const others = "abcdefghijklmnopqrstuvwxyz0123456789αβγδΔεθλμπρσφω+−±·=≈≠<>≤≥∞!'°%?#,/"

// The letters and the boxes, by their shapes.
const known_shapes: Map<List<Dot>, Item> = learn_shapes()

fn learn_shapes() -> Map<List<Dot>, Item> {
  var found = Map<List<Dot>, Item>()
  for char in "{capitals}{others}".chars {
    glyph = font.glyph(char)
    var ink = List<Dot>(), tile = List<Dot>()
    for x in -2..glyph.width + 2 {
      for y in -1..glyph.dots.size + 1 {
        is_ink = glyph.dots.get(y) is some(row) and row.get(x) == true
        if is_ink { ink.push(Dot { x, y }) } else { tile.push(Dot { x, y }) }
      }
    }

    (letter, box) = (Blot(ink), Blot(tile))
    found[letter.shape()] = letter.item("{char}", font.capital_height / 2)
    if char is 'A'..='Z' {
      found[box.shape()] = box.item("□{char}", font.capital_height / 2)
    }

    // A box with no letter.
    if char == 'A' {
      plain = Blot((tile + ink).sorted_by(dot => (dot.x, dot.y)))
      found[plain.shape()] = plain.item("□", font.capital_height / 2)
    }
  }

  found
}

// Cuts the ink at each blank column.
fn blots(dots: [Dot]) -> List<Blot> {
  var found = List<Blot>(), start = 0
  for end in 1..=dots.size {
    if end == dots.size or dots[end].x > dots[end - 1].x + 1 {
      found.append(apart_from_index(Blot(copy dots[start..end])))
      start = end
    }
  }

  found
}

fn read_dots(dots: [Dot]) -> Item {
  var unread = blots(dots)
  for at in 1..unread.size {
    unread[at].blanks_before = unread[at].left - unread[at - 1].right - 1
  }

  unread.reverse()
  read_line(edit unread, opener: none)
}

// Reads to the end, or to the fence that closes `opener`. The next blot is the last of `unread`.
fn read_line(edit unread: List<Blot>, opener: Item?) -> Item {
  var items = List<Item>()
  while unread.pop() is some(blot) {
    if letter_of(blot) is some(letter) {
      var item = as_decimal_point(letter, unread) else letter
      if blot.blanks_before == 3 and items.last()?.text != "," { item.text.insert(0, "␣") }
      items.push(item)
    } else if fence_of(blot) is some(fence) {
      if opener is some(open) and closes(fence, open) {
        return enclosed(open, joined(items), fence)
      }

      items.push(read_line(edit unread, opener: fence))
    } else {
      var item = fraction_or_root(blot)
      if blot.has_index { item = with_index(edit items, item) }
      items.push(item)
    }
  }

  expect opener is none
  joined(items)
}

fn letter_of(blot: Blot) -> Item? {
  known = try known_shapes.get(blot.shape())
  blot.item(known.text, blot.top - known.top + known.axis)
}

// A point has the shape of a product's dot, but is level with the foot of the next digit.
fn as_decimal_point(dot: Item, unread: [Blot]) -> Item? {
  if dot.text != "·" { return none }
  next = try letter_of(try unread.last())
  if next.bottom == dot.bottom { Item { ..next, text: "." } } else { none }
}

// A fence's back is its long stroke.
table fence_symbol(width: Int, has_back_at_left: Bool, has_corners: Bool) -> Str? {
  1 | true  | _     => "|"
  3 | true  | false => "("
  3 | false | false => ")"
  3 | true  | true  => "["
  3 | false | true  => "]"
  _ | _     | _     => none
}

fn fence_of(blot: Blot) -> Item? {
  middle = (blot.top + blot.bottom) / 2
  has_corners = blot.has(blot.left, blot.top) and blot.has(blot.right, blot.top)
  symbol = try fence_symbol(blot.right - blot.left + 1, blot.has(blot.left, middle), has_corners)
  blot.item(symbol, middle)
}

fn closes(fence: Item, opener: Item) -> Bool {
  "{opener.text}{fence.text}" is "()" | "[]" | "||"
    and (fence.top, fence.bottom) == (opener.top, opener.bottom)
}

fn enclosed(opener: Item, inner: Item, closer: Item) -> Item {
  expect opener.top <= inner.top and inner.bottom <= opener.bottom
  inside = if opener.text == "|" { "\{{inner.text}}" } else { inner.text }
  Item { ..opener, text: "{opener.text}{inside}{closer.text}", axis: inner.axis }
}

// The bar of a fraction or a root sticks out furthest to the right.
fn Blot.bar_start(self) -> Dot {
  var dot = @dots[@dots.size - 1]
  while @has(dot.x - 1, dot.y) { dot.x -= 1 }
  dot
}

// Only a root has a stroke that goes down from the start of its bar.
fn fraction_or_root(blot: Blot) -> Item {
  Dot { x: start, y: bar } = blot.bar_start()
  if not blot.has(start, bar + 1) {
    expect start == blot.left
    above = read_dots(blot.dots.filter(dot => dot.y < bar))
    below = read_dots(blot.dots.filter(dot => dot.y > bar))
    expect above.bottom + 1 < bar < below.top - 1
    return blot.item("\{{above.text}}/\{{below.text}}", bar)
  }

  under = read_dots(blot.dots.filter(dot => dot.x > start and dot.y > bar))
  expect bar < under.top - 1
  blot.item("√\{{under.text}}", under.axis)
}

// The end of a root's index stands over its hook, which is in the sign's last four rows.
fn apart_from_index(take blot: Blot) -> List<Blot> {
  bar = blot.bar_start()
  if letter_of(blot) is not none or fence_of(blot) is not none or not blot.has(bar.x, bar.y + 1) {
    return [blot]
  }

  index = blot.dots.filter(dot => dot.x < bar.x and dot.y <= blot.bottom - 4)
  root = Blot(blot.dots.filter(dot => not index.has(dot)))
  blots(index) + [Blot { ..root, has_index: not index.is_empty() }]
}

// The index is all that stands before the root and above its line.
fn with_index(edit before: List<Item>, root: Item) -> Item {
  start = (before.find_last_where(item => item.axis >= root.axis) else -1) + 1
  index = joined(before.split_off(start))
  Item { ..root, text: "\{{index.text}}{root.text}", top: index.top }
}

// What stands above the line of the first item is an exponent, and what stands below a subscript.
fn joined(items: [Item]) -> Item {
  expect not items.is_empty()

  var line = Item { ..items[0], text: "" }
  for run in items.chunks_by(item => (item.axis - items[0].axis).sign()) {
    if run[0].axis == line.axis {
      for item in run { line.text.add(item.text) }
    } else {
      script = joined(run)
      expect script.bottom < line.axis or script.top > line.axis
      line.text.add("{if script.axis < line.axis { "^" } else { "_" }}\{{script.text}}")
    }
  }

  for item in items {
    (line.top, line.bottom) = (min(line.top, item.top), max(line.bottom, item.bottom))
  }

  line
}
