// The screens on which she chooses something, and their keys.
import extra/term_ui as ui
import ./app { App, Menu, Message }
import ./filters { Filter }
import ./folding
import ./pages { Page }
import ./picture { LetterSize, Room }
import ./widgets

pub fn exercise_list(edit app: App, columns: Size, rows: Size) {
  position = if app.listed.is_empty() { "None" } else { "{app.selected + 1} of {app.listed.size}" }
  ui.label(
    "{position}: {app.filter.topic_label()}, {app.filter.shape_label()}",
    style: widgets.strong,
  )
  app.selected = choices("exercises", app.listed.size, app.selected, row => {
    exercise = app.exercise(row)
    if exercise.title == exercise.notation {
      exercise.title
    } else {
      "{exercise.title}:  {exercise.notation}"
    }
  })

  keys = "? help  Enter read  T topic  S shape  / type a shape  A all  Q quit"
  preview(app, keys, columns, usual_rows(rows, app.size), room => {
    if app.listed.is_empty() { return pages.of_text("No match", app.size, room, app.turns) }
    var outline = folding.fold(app.exercise(app.selected).trees.shown, [], room, app.layout).picture
    outline.erase_box_letters()
    pages.of_pictures([outline], app.size, room, app.turns)
  })

  if ui.is_pressed(:enter) { app.open_selected() }
  if ui.is_pressed(:tab) { app.switch_layout() }
  if widgets.is_typed("t") {
    app.open_menu("Choose a topic", app.filter.topic_choices(app.sheet.exercises))
  }

  if widgets.is_typed("s") {
    app.open_menu("Choose a shape", app.filter.shape_choices(app.sheet.exercises))
  }

  if widgets.is_typed("/") { app.screen = :typing_shape("") }
  if widgets.is_typed("a") { app.set_filter(Filter {}) }
}

pub fn menu(edit app: App, shown: Menu, columns: Size, rows: Size) {
  labels = shown.choices.map(choice => "{choice.label} ({choice.count})")
  ui.label(shown.heading, style: widgets.strong)
  selected = choices(shown.heading, labels.size, shown.selected, row => labels[row])
  text_preview(app, "↑↓ choose  Enter filter  Esc cancel", columns, rows, labels[selected])

  app.screen = :menu(Menu { ..shown, selected })
  if ui.is_pressed(:enter) { app.set_filter(shown.choices[selected].filter) }
  if widgets.is_back_pressed() { app.screen = :list }
}

pub fn shape_prompt(edit app: App, take typed: Text, columns: Size, rows: Size) {
  ui.label("Type a shape", style: widgets.strong)
  is_entered = ui.text_input("shape", edit typed)

  // The blank row gives way to the letters that she types, and then so do the examples.
  most_rows = max(rows - fewest_text_rows, 0)
  page = pages.end_of_text(typed, app.size, picture.room(columns, most_rows, app.size))
  if page.rows.is_empty() or page.rows.size < most_rows {
    ui.label("Such as:  root containing sum    a^2 + b^2    #/sqrt(?)", style: widgets.strong)
  }

  ui.spacer()
  widgets.block_letters(page, max(usual_rows(rows, app.size), page.rows.size))
  widgets.footer(app.notice, page, "Enter search  Esc cancel  ? is any part  # is any number")

  app.screen = :typing_shape(typed)
  if is_entered { app.search(typed) }
  if ui.is_pressed(:escape) { app.screen = :list }
}

pub fn message(edit app: App, shown: Message, columns: Size, rows: Size) {
  ui.label(shown.heading, style: widgets.strong)
  selected = choices(shown.heading, shown.lines.size, shown.selected, row => shown.lines[row])
  text_preview(app, "↑↓ read on  Esc back", columns, rows, shown.lines[selected])

  is_done = widgets.is_back_pressed() or ui.is_pressed(:enter)
  app.message = if is_done { none } else { Message { ..shown, selected } }
}

fn choices(name: Str, count: Size, selected: Size, label: fn(Size) -> Text) -> Size {
  ui.list(name, count, selected, row => if row == selected {
    widgets.followed_line("> {label(row)}", widgets.standout)
  } else {
    ui.label("  {label(row)}", style: widgets.strong)
  })
}

// The heading and the footer, with three choices or with one.
const text_rows = 5
const fewest_text_rows = 3

// In dots, enough for a fraction with exponents.
const preview_height = 28

fn usual_rows(rows: Size, size: LetterSize) -> Size {
  min(preview_height * size / 2, max(rows - text_rows, 0))
}

// No other screen has these words in block letters, so the list gives way if they need its rows.
fn text_preview(app: App, keys: Str, columns: Size, rows: Size, text: Str) {
  most = picture.room(columns, max(rows - fewest_text_rows, 0), app.size)
  needed = (min(most.height, pages.line_height) * app.size).ceil_div(2)
  preview(app, keys, columns, max(usual_rows(rows, app.size), needed), room => {
    pages.of_text(text, app.size, room, app.turns)
  })
}

// Shows the selected choice in block letters below the list, and then the footer.
fn preview(app: App, keys: Str, columns: Size, preview_rows: Size, page_for: fn(Room) -> Page) {
  page = page_for(picture.room(columns, preview_rows, app.size))
  widgets.block_letters(page, preview_rows)
  widgets.footer(app.notice, page, keys)
}
