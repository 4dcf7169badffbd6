// The screens on which she chooses something, and their keys.
import extra/term_ui as ui
import ./app { App }
import ./pages
import ./picture
import ./widgets

pub fn exercise_list(edit app: App, columns: Size, rows: Size) {
  ui.label("{app.selected + 1} of {app.listed.size}", style: widgets.strong)
  app.selected = choices("exercises", app.listed.size, app.selected, row => {
    exercise = app.exercise(row)
    if exercise.title == exercise.notation {
      exercise.title
    } else {
      "{exercise.title}:  {exercise.notation}"
    }
  })

  caption(
    app,
    app.exercise(app.selected).title,
    "↑↓ choose  Enter read  +/- size  Q quit",
    columns,
    rows,
  )
  if ui.is_pressed(:enter) { app.read_selected() }
}

fn choices(name: Str, count: Size, selected: Size, label: fn(Size) -> Text) -> Size {
  ui.list(name, count, selected, row => if row == selected {
    widgets.followed_line("> {label(row)}", widgets.standout)
  } else {
    ui.label("  {label(row)}", style: widgets.strong)
  })
}

// The rows that a caption leaves for the heading, the footer and three choices.
const text_rows = 5

// Repeats the selected choice in up to two lines of block letters, above the footer.
fn caption(app: App, text: Str, keys: Str, columns: Size, rows: Size) {
  caption_rows = min((pages.two_lines * app.size).ceil_div(2), max(rows - text_rows, 0))
  page = pages.of_text(text, app.size, picture.room(columns, caption_rows, app.size), app.turns)
  if caption_rows + text_rows < rows { ui.label("") }
  widgets.block_letters(page, caption_rows)
  widgets.footer(app.notice, page, keys)
}
