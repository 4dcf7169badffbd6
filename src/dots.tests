// Looks for a shape among the dots on a screen. It deliberately shares no code with src/picture and
// src/pages.
import ./font

// Rows of equal length, with # for ink and . for none.
pub data Dots { rows: List<Text> }

// Starts at the first row and column that have ink. The size has to be even.
pub fn on_screen(rows: [Text], size: Int) -> Dots {
  cells = rows.map(row => row.char_list())
  top = cells.find_where(row => row.has('█')) else 0
  left = cells.filter_map(row => row.find('█')).min() else 0
  width = (cells.map(row => row.size).max() else 0).ceil_div(size)

  var found = List<Text>()
  for y in top..cells.size by size / 2 {
    found.push(line(List.filled_by(width, x => cells[y].get(left + x * size) == '█')))
  }

  Dots { rows: found }
}

fn line(ink: [Bool]) -> Text { ink.map(is_ink => if is_ink { "#" } else { "." }).join("") }

// Just the rows and columns that the character's ink reaches.
pub fn of_char(char: Char) -> Dots {
  rows = font.glyph(char).dots.map(row => line(row))
  top = rows.find_where(row => row.has('#')) else panic("each character has ink")
  bottom = rows.find_last_where(row => row.has('#')) else top
  left = rows.filter_map(row => row.find('#')).min() else 0
  right = rows.filter_map(row => row.find_last('#')).max() else left
  Dots { rows }.part(left, top, right + 1 - left, bottom + 1 - top)
}

pub fn Dots.width(self) -> Int { @rows.first()?.size else 0 }
pub fn Dots.height(self) -> Int { @rows.size }
pub fn Dots.is_blank(self) -> Bool { not @rows.any(row => row.has('#')) }

pub fn Dots.part(self, left: Int, top: Int, width: Int, height: Int) -> Dots {
  Dots { rows: @rows[top..].first_items(height).map(row => Text(row[left..].first_bytes(width))) }
}

pub fn Dots.shows(self, shape: Dots) -> Bool {
  for top in 0..=@height() - shape.height() {
    for left in 0..=@width() - shape.width() {
      if @rows[top][left..].starts_with(shape.rows[0])
          and @part(left, top, shape.width(), shape.height()) == shape {
        return true
      }
    }
  }

  false
}
