// The screen on which she reads a formula, and its keys.
import extra/term_ui as ui
import extra/tui
import ./app { App, Message }
import ./digits
import ./folding
import ./formula { Place }
import ./pages
import ./picture
import ./places { Direction }
import ./reader { Reader }
import ./widgets

// The rows that say where she is, what opens and which keys work.
const text_rows = 3

pub fn show(edit app: App, reader: Reader, columns: Size, rows: Size) {
  picture_rows = max(rows - text_rows, 0)
  room = picture.room(columns, picture_rows, app.size)
  folded = folding.fold(reader.whole, reader.focus, room, app.layout)
  page = pages.of_pictures([folded.picture], app.size, room, app.turns)

  targets = letter_keys(reader, folded.names)
  legend = legend_for(reader, targets)
  route = [app.exercise(app.selected).title] + reader.route()
  is_paged_number = page.count > 1 and reader.whole.at(reader.focus) is :atom(:number(_))
  counted = if is_paged_number { some(digits.on_page(folded.picture, page, room)) } else { none }

  widgets.followed_line(match counted {
    some(found) => where_line_ending_in(found.in_view(), route, columns)
    none => where_line(route, columns)
  })

  widgets.block_letters(page, picture_rows)
  ui.label(legend.join("   "), style: widgets.strong)
  widgets.footer(
    app.notice,
    page,
    "? help  ↑ back  ↓ first piece  ←→ next  W where  +/- size  Q quit",
  )

  for key in moving_keys(targets) {
    if ui.is_pressed(key) { press(edit app, key, targets) }
  }

  if ui.is_pressed(:tab) { app.switch_layout() }
  if widgets.is_typed("w") {
    said = if counted is some(found) { route + [found.total()] } else { route }
    app.message = Message {
      heading: "Where you are",
      lines: said + legend,
      selected: said.size - 1,
    }
  }
}

fn letter_keys(reader: Reader, boxes: Map<Place, Char>) -> Map<Place, Char> {
  var targets = copy boxes
  for place, key in places.shortcuts(reader.whole, reader.focus, boxes.keys()) {
    targets[place] = key
  }

  targets
}

fn legend_for(reader: Reader, targets: Map<Place, Char>) -> List<Text> {
  var entries = List<Text>(), seen = Set<Text>()
  for place, key in targets {
    name = places.short_name(reader.whole, reader.focus, place)
    entries.push(if seen.has(name) { "{key}: another {name}" } else { "{key}: {name}" })
    seen.add(name)
  }

  entries
}

fn moving_keys(targets: Map<Place, Char>) -> List<tui.Key> {
  var keys: List<tui.Key> = [:down, :enter, :up, :backspace, :escape, :left, :right, :home]
  for letter in targets.values() + places.Role.all.map(role => role.key) {
    keys.push_unique(:char(letter.lower_ascii()))
    keys.push_unique(:char(letter))
  }

  keys
}

// What a key does while she's reading. `targets` has the letters that open a part of this view.
fn press(edit app: App, key: tui.Key, targets: Map<Place, Char>) {
  claim app.size == old app.size

  // A letter opens a part that has that letter, or else leaves her where she is.
  claim if key is :char(letter) and app.screen != old app.screen {
    app.screen is :reading(now)
      and targets.get(now.focus) is some(name)
      and name.lower_ascii() == letter.lower_ascii()
  }

  :reading(start) = app.screen else return
  var reader = copy start
  match key {
    :left | :right if reader.trail.is_empty() => return app.read_neighbor(direction_of(key))
    :left | :right => if not reader.step(direction_of(key)) {
      app.notice = "There's no {direction_of(key).name} piece. ↑ goes back."
    }
    :down | :enter => if not reader.open_first_piece() {
      app.notice = "This has no smaller pieces."
    }
    :char(letter) => if opened_by(letter, targets) is some(place) {
      reader.open(place)
    } else if places.Role.all.first_where(each => is_same_letter(each.key, letter)) is some(role) {
      app.notice = "There's no {role.name} in this part."
    }
    :up | :backspace | :escape => if not reader.go_back() {
      app.screen = :list
      return
    }
    :home => return app.read_selected()
    else => {}
  }

  app.screen = :reading(reader)
}

fn direction_of(arrow: tui.Key) -> Direction {
  if arrow == :left { :previous } else { :next }
}

fn is_same_letter(one: Char, other: Char) -> Bool { one.lower_ascii() == other.lower_ascii() }

fn opened_by(letter: Char, targets: Map<Place, Char>) -> Place? {
  for place, name in targets {
    if is_same_letter(name, letter) { return place }
  }

  none
}

// A part's letter, ↓ or Enter opens a part. After any steps sideways from there, one ↑, Backspace
// or Esc returns to the same place in the same exercise, with the same way back.
pub fn back_undoes_opening(
  start: App,
  opening: tui.Key,
  arrows: [Direction],
  back: tui.Key,
  targets: Map<Place, Char>,
  later_targets: Map<Place, Char>,
) -> Bool {
  require back is :up | :backspace | :escape
  claim result

  :reading(before) = start.screen else return true
  can_open = match opening {
    :down | :enter => before.whole.at(before.focus) is not :atom(_)
    :char(letter) => targets.any((_, name) => name == letter or name.lower_ascii() == letter)
    else => false
  }

  if not can_open { return true }

  var app = copy start
  press(edit app, opening, targets)
  for arrow in arrows {
    invariant app.screen is :reading(now)
      and now.whole == before.whole
      and now.trail == before.trail + [before.focus]

    press(edit app, if arrow == :next { :right } else { :left }, later_targets)
  }

  press(edit app, back, later_targets)
  app.screen == start.screen and app.selected == start.selected
}

// If the line is too long, its start gives way, since its end says where she is.
fn where_line(steps: [Text], columns: Size) -> Text {
  full = steps.join(" > ")
  if tui.display_width(full) <= columns { return full }

  var line = copy steps[steps.size - 1]
  for first in reverse 1..steps.size {
    longer = "… > " + steps[first..].join(" > ")
    if tui.display_width(longer) > columns { break }
    line = longer
  }

  line
}

// The ending mustn't be cut off, so even the last step gives way to it, a word at a time.
fn where_line_ending_in(ending: Str, steps: [Text], columns: Size) -> Text {
  last = steps.size - 1
  var line = where_line(steps[..last] + [Text("{steps[last]}, {ending}")], columns)
  while tui.display_width(line) > columns and line.trim_prefix("… ").cut(' ') is (_, some(rest)) {
    line = "… {rest}"
  }

  line
}
