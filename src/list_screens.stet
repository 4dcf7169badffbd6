// The screens on which she chooses something, and their keys.
import extra/term_ui as ui
import ./app { App }
import ./folding
import ./pages { Page }
import ./picture { Room }
import ./widgets

pub fn exercise_list(edit app: App, columns: Size, rows: Size) {
  ui.label("{app.selected + 1} of {app.listed.size}", style: widgets.strong)
  app.selected = choices("exercises", app.listed.size, app.selected, row => {
    exercise = app.exercise(row)
    if exercise.title == exercise.notation {
      exercise.title
    } else {
      "{exercise.title}:  {exercise.notation}"
    }
  })

  preview(app, "↑↓ choose  Enter read  +/- size  Q quit", columns, rows, room => {
    folded = folding.fold(app.exercise(app.selected).formula, [], room)
    pages.of_pictures([folded.picture], app.size, room, app.turns)
  })

  if ui.is_pressed(:enter) { app.read_selected() }
}

fn choices(name: Str, count: Size, selected: Size, label: fn(Size) -> Text) -> Size {
  ui.list(name, count, selected, row => if row == selected {
    widgets.followed_line("> {label(row)}", widgets.standout)
  } else {
    ui.label("  {label(row)}", style: widgets.strong)
  })
}

// The heading, three choices and the footer.
const text_rows = 5

// In dots, enough for a fraction with exponents.
const preview_height = 28

// Shows the selected choice in block letters below the list, and then the footer.
fn preview(app: App, keys: Str, columns: Size, rows: Size, page_for: fn(Room) -> Page) {
  preview_rows = min(preview_height * app.size / 2, max(rows - text_rows, 0))
  page = page_for(picture.room(columns, preview_rows, app.size))
  widgets.block_letters(page, preview_rows)
  widgets.footer(app.notice, page, keys)
}
