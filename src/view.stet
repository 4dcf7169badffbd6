// Chooses the screen, and has the keys that work on all of them.
import extra/term_ui as ui
import ./app { App, Message }
import ./formula_screen
import ./list_screens
import ./widgets

const help: List<Text> = [
  "Enter: read the chosen formula",
  "T: filter the list by topic",
  "S: filter the list by shape",
  "/: type a shape, such as fraction containing square root",
  "A: list all exercises again",
  "The letter in a box: open that box",
  "N, D: open a numerator or a denominator",
  "E, R: open an exponent or a root",
  "Down or Enter: open the first piece",
  "Right, Left: the next or previous piece, or exercise",
  "Up, Backspace or Esc: go back",
  "Home: the whole formula",
  "W: where I am, and what each letter opens",
  "+, -: larger or smaller letters",
  "Tab: several lines or one line. --one-line starts with one",
  "Space: the next screenful",
  "Q: quit",
]

pub fn show(edit app: App) {
  ui.intercept_keys(event => {
    app.notice.clear()
    if event is not :key(:char(' '), _) { app.turns = 0 }
    false
  })

  ui.with_size((columns, rows) => match copy app.screen {
    _ if copy app.message is some(message) => list_screens.message(edit app, message, columns, rows)
    :list => list_screens.exercise_list(edit app, columns, rows)
    :menu(menu) => list_screens.menu(edit app, menu, columns, rows)
    :typing_shape(typed) => list_screens.shape_prompt(edit app, typed, columns, rows)
    :formula(navigator) => formula_screen.show(edit app, navigator, columns, rows)
  })

  if widgets.is_typed(" ") { app.turns += 1 }
  if widgets.is_typed("+=") { app.change_size(1) }
  if widgets.is_typed("-") { app.change_size(-1) }
  if app.message is none and widgets.is_typed("?") {
    app.message = Message { heading: "Keys", lines: help }
  }

  if widgets.is_typed("q") { ui.quit() }
}
