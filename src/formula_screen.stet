// The screen on which she reads a formula, and its keys.
import extra/term_ui as ui
import extra/tui
import ./app { App, Message }
import ./digits
import ./folding
import ./formula { Place }
import ./formula_keys
import ./pages
import ./picture
import ./places
import ./reader { Reader }
import ./widgets

// The rows that say where she is, what opens and which keys work.
const text_rows = 3

pub fn show(edit app: App, reader: Reader, columns: Size, rows: Size) {
  picture_rows = max(rows - text_rows, 0)
  room = picture.room(columns, picture_rows, app.size)
  folded = folding.fold(reader.whole, reader.focus, room, app.layout)
  page = pages.of_pictures([folded.picture], app.size, room, app.turns)

  targets = formula_keys.letter_keys(reader, folded.names)
  legend = legend_for(reader, targets)
  route = [app.exercise(app.selected).title] + reader.route()
  is_paged_number = page.count > 1 and reader.whole.at(reader.focus) is :atom(:number(_))
  counted = if is_paged_number { some(digits.on_page(folded.picture, page, room)) } else { none }

  widgets.followed_line(match counted {
    some(found) => where_line_ending_in(found.in_view(), route, columns)
    none => where_line(route, columns)
  })

  widgets.block_letters(page, picture_rows)
  ui.label(legend.join("   "), style: widgets.strong)
  widgets.footer(
    app.notice,
    page,
    "? help  ↑ back  ↓ first piece  ←→ next  W where  +/- size  Q quit",
  )

  for key in formula_keys.moving_keys(targets) {
    if ui.is_pressed(key) { formula_keys.press(edit app, key, targets) }
  }

  if ui.is_pressed(:tab) { app.switch_layout() }
  if widgets.is_typed("w") {
    said = if counted is some(found) { route + [found.total()] } else { route }
    app.message = Message {
      heading: "Where you are",
      lines: said + legend,
      selected: said.size - 1,
    }
  }
}

fn legend_for(reader: Reader, targets: Map<Place, Char>) -> List<Text> {
  var entries = List<Text>(), seen = Set<Text>()
  for place, key in targets {
    name = places.short_name(reader.whole, reader.focus, place)
    entries.push(if seen.has(name) { "{key}: another {name}" } else { "{key}: {name}" })
    seen.add(name)
  }

  entries
}

// If the line is too long, its start gives way, since its end says where she is.
fn where_line(steps: [Text], columns: Size) -> Text {
  full = steps.join(" > ")
  if tui.display_width(full) <= columns { return full }

  var line = copy steps[steps.size - 1]
  for first in reverse 1..steps.size {
    longer = "… > " + steps[first..].join(" > ")
    if tui.display_width(longer) > columns { break }
    line = longer
  }

  line
}

// The ending mustn't be cut off, so even the last step gives way to it, a word at a time.
fn where_line_ending_in(ending: Str, steps: [Text], columns: Size) -> Text {
  last = steps.size - 1
  var line = where_line(steps[..last] + [Text("{steps[last]}, {ending}")], columns)
  while tui.display_width(line) > columns and line.trim_prefix("… ").cut(' ') is (_, some(rest)) {
    line = "… {rest}"
  }

  line
}
