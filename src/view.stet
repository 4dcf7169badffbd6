// Chooses the screen, and has the keys that work on all of them.
import extra/term_ui as ui
import ./app { App }
import ./formula_screen
import ./list_screens
import ./widgets

pub fn show(edit app: App) {
  ui.intercept_keys(event => {
    app.notice.clear()
    if event is not :key(:char(' '), _) { app.turns = 0 }
    false
  })

  ui.with_size((columns, rows) => match copy app.screen {
    :list => list_screens.exercise_list(edit app, columns, rows)
    :menu(menu) => list_screens.menu(edit app, menu, columns, rows)
    :typing_shape(typed) => list_screens.shape_prompt(edit app, typed, columns, rows)
    :reading(reader) => formula_screen.show(edit app, reader, columns, rows)
  })

  if widgets.is_typed(" ") { app.turns += 1 }
  if widgets.is_typed("+=") { app.change_size(1) }
  if widgets.is_typed("-") { app.change_size(-1) }
  if widgets.is_typed("q") { ui.quit() }
}
