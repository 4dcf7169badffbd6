// The keys that move about in a formula.
import extra/tui
import ./app { App }
import ./formula { Place }
import ./navigator { Navigator }
import ./places { Direction }

// The letter of each box, and of each part that N, D, E or R opens.
pub fn letter_keys(navigator: Navigator, boxes: Map<Place, Char>) -> Map<Place, Char> {
  var targets = copy boxes
  for place, key in places.shortcuts(navigator.whole, navigator.focus, boxes.keys()) {
    targets[place] = key
  }

  targets
}

pub fn moving_keys(targets: Map<Place, Char>) -> List<tui.Key> {
  var keys: List<tui.Key> = [:down, :enter, :up, :backspace, :escape, :left, :right, :home]
  for letter in targets.values() + places.Role.all.map(role => role.key) {
    keys.push_unique(:char(letter.lower_ascii()))
    keys.push_unique(:char(letter))
  }

  keys
}

// What a key does while she's reading. `targets` has the letters that open a part of this view.
pub fn press(edit app: App, key: tui.Key, targets: Map<Place, Char>) {
  claim app.size == old app.size

  // A letter opens a part that has that letter, or else leaves her where she is.
  claim if key is :char(letter) and app.screen != old app.screen {
    app.screen is :formula(now)
      and targets.get(now.focus) is some(name)
      and name.lower_ascii() == letter.lower_ascii()
  }

  :formula(start) = app.screen else return
  var navigator = copy start
  match key {
    :left | :right if navigator.trail.is_empty() => return app.open_neighbor(direction_of(key))
    :left | :right => if not navigator.step(direction_of(key)) {
      app.notice = "There's no {direction_of(key).name} piece. ↑ goes back."
    }
    :down | :enter => if not navigator.open_first_piece() {
      app.notice = "This has no smaller pieces."
    }
    :char(letter) => if opened_by(letter, targets) is some(place) {
      navigator.open(place)
    } else if places.Role.all.first_where(each => is_same_letter(each.key, letter)) is some(role) {
      app.notice = "There's no {role.name} in this part."
    }
    :up | :backspace | :escape => if not navigator.go_back() {
      app.screen = :list
      return
    }
    :home => return app.open_selected()
    else => {}
  }

  app.screen = :formula(navigator)
}

fn direction_of(arrow: tui.Key) -> Direction {
  if arrow == :left { :previous } else { :next }
}

fn is_same_letter(one: Char, other: Char) -> Bool { one.lower_ascii() == other.lower_ascii() }

fn opened_by(letter: Char, targets: Map<Place, Char>) -> Place? {
  for place, name in targets {
    if is_same_letter(name, letter) { return place }
  }

  none
}

// A part's letter, ↓ or Enter opens a part. After any steps sideways from there, one ↑, Backspace
// or Esc returns to the same place in the same exercise, with the same way back.
pub fn back_undoes_opening(
  start: App,
  opening: tui.Key,
  arrows: [Direction],
  back: tui.Key,
  targets: Map<Place, Char>,
  later_targets: Map<Place, Char>,
) -> Bool {
  require back is :up | :backspace | :escape
  claim result

  :formula(before) = start.screen else return true
  can_open = match opening {
    :down | :enter => before.whole.at(before.focus) is not :atom(_)
    :char(letter) => targets.any((_, name) => name == letter or name.lower_ascii() == letter)
    else => false
  }

  if not can_open { return true }

  var app = copy start
  press(edit app, opening, targets)
  for arrow in arrows {
    invariant app.screen is :formula(now)
      and now.whole == before.whole
      and now.trail == before.trail + [before.focus]

    press(edit app, if arrow == :next { :right } else { :left }, later_targets)
  }

  press(edit app, back, later_targets)
  app.screen == start.screen and app.selected == start.selected
}
