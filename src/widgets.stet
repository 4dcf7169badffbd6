// Parts that several screens share. They use the terminal's own colors and never dim text, since
// she has set up the contrast that suits her.
import extra/term_ui as ui
import extra/tui { Style }
import ./pages { Page }

pub const strong = Style { bold: true }
pub const standout = Style { bold: true, reverse: true }

pub const theme = ui.Theme {
  focus: strong,
  selection: standout,
  inactive_selection: standout,
  muted: Style {},
  error: standout,
}

// A line with the terminal's cursor on it, which a screen magnifier follows.
pub fn followed_line(text: Str, style: Style = strong) {
  ui.canvas(height: :fixed(1), (edit frame) => {
    frame.put(0, 0, tui.truncate(text, frame.columns), style)
    frame.cursor = (0, 0)
  })
}

// Block letters start at the top left, so that she needn't hunt for them.
pub fn block_letters(page: Page, rows: Size) {
  ui.canvas(height: :fixed(rows), (edit frame) => {
    // The margin gives way to a picture that needs all the room.
    left = if page.rows.all(line => line.char_count() < frame.columns) { 1 } else { 0 }
    top = if page.rows.size < frame.rows { 1 } else { 0 }
    for row, line in page.rows { frame.put(left, top + row, line, Style {}) }
  })
}

// The last row: a notice if there is one, or else the keys. It always says if there's more to see.
pub fn footer(notice: Str, page: Page, keys: Str) {
  more = if page.count > 1 { "Space: more ({page.number} of {page.count})  " } else { "" }
  needs_attention = page.count > 1 or not notice.is_empty()
  ui.label(
    more + if notice.is_empty() { keys } else { notice },
    style: if needs_attention { standout } else { strong },
  )
}

// Letters work in either case, so Caps Lock makes no difference.
pub fn is_typed(chars: Str) -> Bool {
  (chars.lower_ascii() + chars.upper_ascii()).char_list().any(char => ui.is_pressed(:char(char)))
}

pub fn is_back_pressed() -> Bool { ui.is_pressed(:backspace) or ui.is_pressed(:escape) }
