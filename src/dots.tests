// Looks for a shape among the dots on a screen. It deliberately shares no code with src/picture and
// src/pages.
import ./font

// Rows of equal length, with # for ink and . for none. A ? is a dot that's only partly inked.
pub data Dots { rows: List<Text> }

// Every dot of cells that were drawn at this size. The first starts in the column `left` and the
// half row `top`.
pub fn of_cells(rows: [Text], size: Int, left: Int = 0, top: Int = 0) -> Dots {
  halves = half_rows(rows)
  width = (halves.map(half => half.size).max() else 0).ceil_div(size)

  var found = List<Text>()
  for band in halves[top..].chunks(size) {
    found.push(List.filled_by(width, x => dot_at(band, left + x * size, size)).join(""))
  }

  Dots { rows: found }
}

// Starts at the first row and column that have ink.
pub fn on_screen(rows: [Text], size: Int) -> Dots {
  halves = half_rows(rows)
  left = halves.filter_map(half => half.find(true)).min() else 0
  of_cells(rows, size, left, top: halves.find_where(half => half.has(true)) else 0)
}

// The upper and the lower half of each row, with true where there's ink.
fn half_rows(rows: [Text]) -> List<List<Bool>> {
  var halves = List<List<Bool>>()
  for row in rows {
    for half in "▀▄".chars {
      halves.push(row.char_list().map(cell => cell == '█' or cell == half))
    }
  }

  halves
}

fn dot_at(band: [List<Bool>], left: Int, size: Int) -> Str {
  var ink = 0
  for half in band {
    for column in left..left + size {
      if half.get(column) == true { ink += 1 }
    }
  }

  if ink == 0 { "." } else if ink == size * size { "#" } else { "?" }
}

fn line(ink: [Bool]) -> Text {
  ink.map(is_ink => if is_ink { "#" } else { "." }).join("")
}

pub fn of_char(char: Char) -> Dots {
  Dots { rows: font.glyph(char).dots.map(row => line(row)) }.trimmed()
}

// Just the rows and columns that the ink reaches.
pub fn Dots.trimmed(self) -> Dots {
  top = @rows.find_where(row => row.has('#')) else panic("there's no ink")
  bottom = @rows.find_last_where(row => row.has('#')) else top
  left = @rows.filter_map(row => row.find('#')).min() else 0
  right = @rows.filter_map(row => row.find_last('#')).max() else left
  @part(left, top, right + 1 - left, bottom + 1 - top)
}

pub fn Dots.width(self) -> Int { @rows.first()?.size else 0 }
pub fn Dots.height(self) -> Int { @rows.size }
pub fn Dots.is_blank(self) -> Bool { not @rows.any(row => row.has('#')) }

pub fn Dots.part(self, left: Int, top: Int, width: Int, height: Int) -> Dots {
  Dots { rows: @rows[top..].first_items(height).map(row => Text(row[left..].first_bytes(width))) }
}

pub fn Dots.shows(self, shape: Dots) -> Bool {
  for top in 0..=@height() - shape.height() {
    for left in 0..=@width() - shape.width() {
      if @rows[top][left..].starts_with(shape.rows[0])
          and @part(left, top, shape.width(), shape.height()) == shape {
        return true
      }
    }
  }

  false
}

// As a box's letter is shown.
pub fn Dots.cut_out(self) -> Dots {
  Dots { rows: @rows.map(row => line(row.bytes.map(dot => dot == '.'))) }
}

// The smallest rectangle around each patch of ink whose dots touch.
pub fn Dots.patches(self) -> List<Dots> {
  var seen = Set<(Int, Int)>(), found = List<Dots>()
  for top, row in @rows {
    for column in 0..row.size {
      var waiting: List<(Int, Int)> = [(column, top)], left: Int = column, right = -1, bottom = -1
      while waiting.pop() is some((x, y)) {
        if @rows.get(y) is not some(dots) or dots.get(x) != '#' or seen.has((x, y)) { continue }
        seen.add((x, y))
        (left, right, bottom) = (min(left, x), max(right, x), max(bottom, y))
        for step in 0..9 { waiting.push((x + step % 3 - 1, y + step / 3 - 1)) }
      }

      if right >= 0 {
        found.push(@part(left, top, right + 1 - left, bottom + 1 - top))
      }
    }
  }

  found
}
