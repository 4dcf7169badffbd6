// The screen on which she reads a formula.
import extra/term_ui as ui
import ./app { App }
import ./digits
import ./folding
import ./formula_keys
import ./navigator { Navigator }
import ./pages
import ./picture
import ./whereabouts { Whereabouts }
import ./widgets

// The rows that say where she is, what opens and which keys work.
const text_rows = 3
const key_hints = "? help  ↑ back  ↓ first piece  ←→ next  W where  +/- size  Q quit"

pub fn show(edit app: App, navigator: Navigator, columns: Size, rows: Size) {
  picture_rows = max(rows - text_rows, 0)
  room = picture.room(columns, picture_rows, app.size)
  folded = folding.fold(navigator.whole, navigator.focus, room, app.layout)
  page = pages.of_pictures([folded.picture], app.size, room, app.turns)

  targets = formula_keys.letter_keys(navigator, folded.names)
  legend = whereabouts.legend(navigator, targets)
  counted = digits.on_page(navigator.whole.at(navigator.focus), folded.picture, page, room)
  here = Whereabouts(app.exercise(app.selected).title, navigator, counted)

  widgets.followed_line(here.line(columns))
  widgets.block_letters(page, picture_rows)
  ui.label(legend.join("   "), style: widgets.strong)
  widgets.footer(app.notice, page, key_hints)

  for key in formula_keys.moving_keys(targets) {
    if ui.is_pressed(key) { formula_keys.press(edit app, key, targets) }
  }

  if ui.is_pressed(:tab) { app.switch_layout() }
  if widgets.is_typed("w") { app.message = here.message(legend) }
}
