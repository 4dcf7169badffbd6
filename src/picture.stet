// Pictures made of dots, and how they're enlarged onto a terminal's cells. A picture knows nothing
// of the letter size, so nothing that lays one out can shrink a letter.
import ./font

// At size n, a dot is n columns wide and n half rows high, which is about square.
pub type LetterSize = Int where 1 <= it <= 99

// The space for a picture, in dots.
pub data Room { width: Int, height: Int }

// `axis` is the row of a minus sign or a fraction's bar, on which neighbors line up.
pub type Picture {
  pub readonly width: Int,
  pub readonly height: Int,
  pub readonly axis: Int,
  ink: Ink,
}

pub data Placed { left: Int, top: Int, picture: Picture }

// The columns or the rows from `start` up to `end`.
pub data Span { start: Int, end: Int }
pub data Area { columns: Span, rows: Span }

pub fn Span.is_within(self, start: Int, length: Int) -> Bool {
  start <= @start and @end <= start + length
}

type Ink = solid | letter(Char) | cut_out_letter(Char) | parts(List<Placed>)

pub const letter_axis = font.capital_height / 2

pub fn room(columns: Size, rows: Size, size: LetterSize) -> Room {
  claim result.width * size <= columns and result.height * size <= 2 * rows
  claim (result.width + 1) * size > columns and (result.height + 1) * size > 2 * rows

  Room { width: columns / size, height: 2 * rows / size }
}

pub fn solid(width: Int, height: Int) -> Picture { Picture { width, height, axis: 0, ink: :solid } }

pub fn space(width: Int) -> Picture { solid(width, 0) }

pub fn letter(char: Char) -> Picture {
  glyph = font.glyph(char)
  Picture { width: glyph.width, height: glyph.dots.size, axis: letter_axis, ink: :letter(char) }
}

pub fn word(text: Str) -> Picture {
  beside(text.char_list().map(char => if char == ' ' { space(3) } else { letter(char) }))
}

// A solid tile with its name cut out of it, so that it can't be taken for a variable.
pub fn box(name: Char) -> Picture {
  hole = Picture { ..letter(name), ink: :cut_out_letter(name) }
  group(letter_axis + 1, [solid(hole.width + 4, hole.height + 2).at(0, 0), hole.at(2, 1)])
}

// Leaves each box a plain tile, for a screen on which its letter wouldn't open it.
pub fn Picture.erase_box_letters(edit self) {
  if @ink is :cut_out_letter(_) { @ink = :solid }
  if edit @ink is :parts(parts) {
    for edit part in parts { part.picture.erase_box_letters() }
  }
}

pub fn Picture.at(take self, left: Int, top: Int) -> Placed { Placed { left, top, picture: self } }

// The result is just large enough for its parts, which may be placed above row 0.
pub fn group(axis: Int, take parts: List<Placed>) -> Picture {
  var top = 0, bottom = 0, width = 0
  for part in parts {
    top = min(top, part.top)
    bottom = max(bottom, part.top + part.picture.height)
    width = max(width, part.left + part.picture.width)
  }

  for edit part in parts { part.top -= top }
  Picture { width, height: bottom - top, axis: axis - top, ink: :parts(parts) }
}

// Lines pictures up on their axes, one dot apart.
pub fn beside(take pictures: List<Picture>) -> Picture {
  var parts = List<Placed>(), left = 0
  for picture in take pictures {
    (width, axis) = (picture.width, picture.axis)
    parts.push(picture.at(left, -axis))
    left += width + 1
  }

  group(0, parts)
}

pub fn Picture.fits(self, available: Room) -> Bool {
  @width <= available.width and @height <= available.height
}

// Where each of the largest pieces that fit the room is. Every character that fits is in one.
pub fn Picture.pieces_that_fit(self, available: Room) -> List<Area> {
  var found = List<Area>()
  @find_pieces(0, 0, available, edit found)
  found
}

fn Picture.find_pieces(self, left: Int, top: Int, available: Room, edit found: List<Area>) {
  var rows = Span { start: top, end: top + @height }
  match @ink {
    :parts(parts) if not @fits(available) => for part in parts {
      part.picture.find_pieces(left + part.left, top + part.top, available, edit found)
    }
    // A character such as + or x needs only the rows that have its ink.
    :letter(char) | :cut_out_letter(char) => {
      glyph = font.glyph(char)
      rows = Span { start: top + glyph.ink_start, end: top + glyph.ink_end }
    }
    else => {}
  }

  if @width <= available.width and rows.end - rows.start <= available.height {
    found.push(Area { columns: Span { start: left, end: left + @width }, rows })
  }
}

// Each letter and where it is, if the picture's corner is at the given dot.
pub fn Picture.letters(self, left: Int = 0, top: Int = 0) -> List<(Char, Area)> {
  area = Area {
    columns: Span { start: left, end: left + @width },
    rows: Span { start: top, end: top + @height },
  }

  match @ink {
    :letter(char) => [(char, area)]
    :parts(parts) => parts.flat_map(part => part.picture.letters(left + part.left, top + part.top))
    :solid | :cut_out_letter(_) => []
  }
}

// Row by row, true where there's ink.
pub fn Picture.dots(self) -> List<List<Bool>> {
  var dots = List.filled(@height, List.filled(@width, false))
  @paint(0, 0, edit dots)
  dots
}

// Dots that fall outside `dots` are left out.
fn Picture.paint(self, left: Int, top: Int, edit dots: List<List<Bool>>) {
  if @ink is :parts(parts) {
    for part in parts {
      part.picture.paint(left + part.left, top + part.top, edit dots)
    }

    return
  }

  for y in max(top, 0)..min(top + @height, dots.size) {
    for x in max(left, 0)..min(left + @width, dots[y].size) {
      dots[y][x] = match @ink {
        :letter(char) => dots[y][x] or font.glyph(char).dots[y - top][x - left]
        :cut_out_letter(char) => not font.glyph(char).dots[y - top][x - left]
        else => true
      }
    }
  }
}

table half_blocks(upper: Bool, lower: Bool) -> Char {
  true  | true  => '█'
  true  | false => '▀'
  false | true  => '▄'
  false | false => ' '
}

// Returns the terminal's rows for as much of the picture as fits, from the given dot on.
pub fn Picture.enlarged(
  self,
  size: LetterSize,
  available: Room,
  left: Int = 0,
  top: Int = 0,
) -> List<Text> {
  width = min(@width - left, available.width)
  height = min(@height - top, available.height)
  var dots = List.filled(height, List.filled(width, false))
  @paint(-left, -top, edit dots)

  List.filled_by((height * size).ceil_div(2), row => {
    (upper, lower) = (2 * row / size, (2 * row + 1) / size)
    var line = ""
    for column in 0..width * size {
      x = column / size
      line.push_char(half_blocks(dots[upper][x], lower < height and dots[lower][x]))
    }

    line
  })
}
