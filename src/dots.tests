// Looks for a shape among the dots on a screen. It deliberately shares no code with src/picture and
// src/pages.
import ./font

// Rows of equal length, with # for ink and . for none.
pub data Dots { rows: List<Text> }

// Starts at the first row and column that have ink. The size has to be even.
pub fn on_screen(rows: [Text], size: Int) -> Dots {
  cells = rows.map(row => row.char_list())
  top = cells.find_where(row => row.has('█')) else 0
  left = cells.filter_map(row => row.find('█')).min() else 0
  width = (cells.map(row => row.size).max() else 0).ceil_div(size)

  var found = List<Text>()
  for y in top..cells.size by size / 2 {
    found.push(line(List.filled_by(width, x => cells[y].get(left + x * size) == '█')))
  }

  Dots { rows: found }
}

fn line(ink: [Bool]) -> Text {
  ink.map(is_ink => if is_ink { "#" } else { "." }).join("")
}

pub fn of_char(char: Char) -> Dots {
  Dots { rows: font.glyph(char).dots.map(row => line(row)) }.trimmed()
}

// Just the rows and columns that the ink reaches.
pub fn Dots.trimmed(self) -> Dots {
  top = @rows.find_where(row => row.has('#')) else panic("there's no ink")
  bottom = @rows.find_last_where(row => row.has('#')) else top
  left = @rows.filter_map(row => row.find('#')).min() else 0
  right = @rows.filter_map(row => row.find_last('#')).max() else left
  @part(left, top, right + 1 - left, bottom + 1 - top)
}

pub fn Dots.width(self) -> Int { @rows.first()?.size else 0 }
pub fn Dots.height(self) -> Int { @rows.size }
pub fn Dots.is_blank(self) -> Bool { not @rows.any(row => row.has('#')) }

pub fn Dots.part(self, left: Int, top: Int, width: Int, height: Int) -> Dots {
  Dots { rows: @rows[top..].first_items(height).map(row => Text(row[left..].first_bytes(width))) }
}

pub fn Dots.shows(self, shape: Dots) -> Bool {
  for top in 0..=@height() - shape.height() {
    for left in 0..=@width() - shape.width() {
      if @rows[top][left..].starts_with(shape.rows[0])
          and @part(left, top, shape.width(), shape.height()) == shape {
        return true
      }
    }
  }

  false
}

// Every dot of rows that were drawn at size 2.
pub fn at_size_2(rows: [Text]) -> Dots {
  Dots { rows: rows.map(row => row.replace("██", "#").replace("  ", ".")) }
}

// As a box's letter is shown.
pub fn Dots.cut_out(self) -> Dots {
  Dots { rows: @rows.map(row => line(row.bytes.map(dot => dot == '.'))) }
}

// The smallest rectangle around each patch of ink whose dots touch.
pub fn Dots.patches(self) -> List<Dots> {
  var seen = Set<(Int, Int)>(), found = List<Dots>()
  for top, row in @rows {
    for column in 0..row.size {
      var waiting: List<(Int, Int)> = [(column, top)], left: Int = column, right = -1, bottom = -1
      while waiting.pop() is some((x, y)) {
        if @rows.get(y) is not some(dots) or dots.get(x) != '#' or seen.has((x, y)) { continue }
        seen.add((x, y))
        (left, right, bottom) = (min(left, x), max(right, x), max(bottom, y))
        for step in 0..9 { waiting.push((x + step % 3 - 1, y + step / 3 - 1)) }
      }

      if right >= 0 {
        found.push(@part(left, top, right + 1 - left, bottom + 1 - top))
      }
    }
  }

  found
}
