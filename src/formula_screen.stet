// The screen on which she reads a formula, and its keys.
import extra/term_ui as ui
import extra/tui
import ./app { App, Message }
import ./folding
import ./formula { Place }
import ./pages
import ./picture
import ./places { Direction }
import ./reader { Reader }
import ./widgets

// The rows that say where she is, what opens and which keys work.
const text_rows = 3

pub fn show(edit app: App, reader: Reader, columns: Size, rows: Size) {
  picture_rows = max(rows - text_rows, 0)
  room = picture.room(columns, picture_rows, app.size)
  folded = folding.fold(reader.whole, reader.focus, room)
  page = pages.of_pictures([folded.picture], app.size, room, app.turns)

  targets = letter_keys(reader, folded.names)
  legend = legend_for(reader, targets)
  route = [app.exercise(app.selected).title] + reader.route()

  widgets.followed_line(where_line(route, columns))
  widgets.block_letters(page, picture_rows)
  ui.label(legend.join("   "), style: widgets.strong)
  widgets.footer(
    app.notice,
    page,
    "? help  ↑ back  ↓ first piece  ←→ next  W where  +/- size  Q quit",
  )

  handle_moves(edit app, reader, targets)
  if widgets.is_typed("w") {
    app.message = Message {
      heading: "Where you are",
      lines: route + legend,
      selected: route.size - 1,
    }
  }
}

fn letter_keys(reader: Reader, boxes: Map<Place, Char>) -> Map<Place, Char> {
  var targets = copy boxes
  for place, key in places.shortcuts(reader.whole, reader.focus, boxes.keys()) {
    targets[place] = key
  }

  targets
}

fn legend_for(reader: Reader, targets: Map<Place, Char>) -> List<Text> {
  var entries = List<Text>(), seen = Set<Text>()
  for place, key in targets {
    name = places.short_name(reader.whole, reader.focus, place)
    entries.push(if seen.has(name) { "{key}: another {name}" } else { "{key}: {name}" })
    seen.add(name)
  }

  entries
}

fn handle_moves(edit app: App, reader: Reader, targets: Map<Place, Char>) {
  var moved = copy reader
  for place, key in targets {
    if widgets.is_typed("{key}") { moved.open(copy place) }
  }

  for role in places.Role.all {
    if widgets.is_typed("{role.key}") { app.notice = "There's no {role.name} in this part." }
  }

  if (ui.is_pressed(:down) or ui.is_pressed(:enter)) and not moved.open_first_piece() {
    app.notice = "This has no smaller pieces."
  }

  is_leaving = (ui.is_pressed(:up) or widgets.is_back_pressed()) and not moved.go_back()
  app.screen = if is_leaving { :list } else { :reading(moved) }
  if ui.is_pressed(:left) { step(edit app, reader, :previous) }
  if ui.is_pressed(:right) { step(edit app, reader, :next) }
  if ui.is_pressed(:home) { app.read_selected() }
}

fn step(edit app: App, take reader: Reader, direction: Direction) {
  if reader.focus.is_empty() {
    app.read_neighbor(direction)
  } else if reader.step(direction) {
    app.screen = :reading(reader)
  } else {
    app.notice = "There's no {direction.name} piece. ↑ goes back."
  }
}

// If the line is too long, its start gives way, since its end says where she is.
fn where_line(steps: [Text], columns: Size) -> Text {
  full = steps.join(" > ")
  if tui.display_width(full) <= columns { return full }

  var line = copy steps[steps.size - 1]
  for first in reverse 1..steps.size {
    longer = "… > " + steps[first..].join(" > ")
    if tui.display_width(longer) > columns { break }
    line = longer
  }

  line
}
