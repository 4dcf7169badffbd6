// The block letters. font.txt has them in bands: a line of characters, and then their dots.
import unicode

pub const capital_height = 7
pub const descent = 2

// A glyph's top is level with a capital's. It has more rows only if it goes below the baseline. Its
// ink is in the rows from `ink_start` up to `ink_end`.
pub data Glyph { width: Int, dots: List<List<Bool>>, ink_start: Int, ink_end: Int }

const sheet: [u8] = embed "font.txt"
const glyphs: Map<Char, Glyph> = read_sheet(sheet.utf8() else panic("font.txt isn't UTF-8"))

fn read_sheet(text: Str) -> Map<Char, Glyph> {
  var found = Map<Char, Glyph>()
  for band in text.split_text("\n\n") {
    lines = band.lines()
    rows = lines[1..].map(line => line.words().list())
    for column, name in lines[0].words().list() {
      var dots = rows.map(row => row[column].bytes.map(dot => dot == '#'))
      if not dots[capital_height..].any(row => row.has(true)) { dots.truncate(capital_height) }
      ink_start = dots.find_where(row => row.has(true)) else panic("each character has ink")
      ink_end = (dots.find_last_where(row => row.has(true)) else ink_start) + 1
      found[name.char_list()[0]] = Glyph { width: dots[0].size, dots, ink_start, ink_end }
    }
  }

  found
}

// A character that the font lacks is drawn without its accent, or else as an empty frame.
pub fn glyph(char: Char) -> read Glyph {
  glyphs.get(char) else glyphs.get(unicode.nfd("{char}").char_list()[0]) else glyphs['□']
}

expect glyph('É') == glyph('E') and glyph('ж') == glyph('□')

test "no two characters look alike" {
  for char, shape in glyphs {
    expect glyphs.all((other, other_shape) => other == char or other_shape != shape)
    expect shape.dots.all(row => row.size == shape.width)
  }
}
