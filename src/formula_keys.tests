import random
import ./folding
import ./formula { Formula }
import ./helpers { all_places, notations, plain_notation, shown_tree }
import ./picture
import ./sight
import ./window {
  Window, after, back_keys, backspace, down, home, left, open_in_room, opening, right, up,
}

test "one key opens a numerator or an exponent, and another returns" {
  expect after("\r")[0] == "Quadratic formula > whole formula"
  expect after("\r" + each("n", "N"))[0] == "Quadratic formula > right side > numerator"
  expect after("\rne")[0].starts_with("… > ")
    and after("\rne")[0].ends_with("term 1 of 2 > exponent")
  expect after("\rne" + each(up, backspace, "\x1b")) == after("\rn")
}

test "Home returns to the whole formula, and back from there to the list" {
  expect after("\rnre{home}") == after("\r")
  expect after("{down}\r{backspace}") == after(down)
}

test "the arrows go through the pieces, and at the top through the exercises" {
  expect after("\r{down}{right}{down}{right}")[0] == "Quadratic formula > right side > denominator"
  expect after("\r{right}{right}{left}")[0] == "Factor > whole formula"
}

test "a key that can't do anything says why, until the next key" {
  expect after("\rdn")[23] == "There's no numerator in this part."
  expect after("\rd{right}")[23] == "There's no next piece. ↑ goes back."
  expect after("\re{down}")[23] == "This has no smaller pieces."
  expect after("\r{left}")[23] == "There's no previous exercise."
  expect after("\rdn{up}") == after("\r")
}

test "each box's letter opens that box" (seed: u64, columns: u8) {
  var window = Window(plain_notation(seed), size: 1, cells: (columns, 12))
  window.send("\r")
  whole = window.app.exercise(0).trees.shown
  for place, name in folding.fold(whole, [], picture.room(columns, 9, 1), window.app.layout).names {
    window.send("{name.lower_ascii()}")
    expect window.app.screen is :formula(navigator) and navigator.focus == place
    window.send(backspace)
  }
}

test "at size 3, Compound interest is A = box B, and B opens the right side" {
  keys = opening("Compound interest")
  expect sight.read_cells(after(keys, size: 3), 3) == "A=□B"
  expect after("{keys}b", size: 3)[0] == "Compound interest > right side"
}

// Reads on from here with only ↓, → and ↑.
fn Window.atoms_reached(edit self) -> List<Text> {
  owner: Text = @rows[0].trim_suffix(" > whole formula")
  @send(down)
  if @footer() == "This has no smaller pieces." { return [sight.read_cells(@rows)] }

  var found = List<Text>()
  while @rows[0].starts_with("{owner} > ") and not @footer().contains("There's no next piece") {
    found.append(@atoms_reached())
    @send(right)
  }

  @send(up)
  found
}

fn atoms(whole: Formula) -> List<Text> {
  all_places(whole)
    .filter_map(place => if whole.at(place) is :atom(atom) { some(atom.spelling()) } else { none })
}

test "the arrows reach every number and name, in order" (seed: u64) {
  text = notations(seed, count: 1, max_size: 5)[0]
  var window = open_in_room(text, size: 1, width: 400, height: 10)
  expect window.atoms_reached() == atoms(shown_tree(text))
}

// Each of these should leave her where she was.
const detours = ["w\x1b", "w{up}\r", "?{down}\x7f", "+-", "tsio/1", " \t\t"]

test "whatever she does in a part, going back shows the screen that she opened it from" (
  seed: u64,
) {
  var rng = random.new(seed), opened_from = List<List<Text>>()
  var window =
    open_in_room(notations(seed, count: 1, max_size: 10)[0], size: 2, width: 30, height: 18)
  whole = window.above_footer()
  for _ in 0..20 {
    before = window.above_footer()
    match rng.below(12) {
      0..=4 => {
        boxes =
          sight.read_cells(window.rows, 2).split_text("□").map(part => Text(part.first_bytes(1)))
        keys = boxes[1..] + [Text(down), "\r", "n", "d", "E", "R"]
        window.send(keys[rng.below(keys.size)])
        if window.footer().starts_with("? help") {
          opened_from.push(before)
        } else {
          expect window.above_footer() == before
        }
      }
      5 | 6 => if opened_from.pop() is some(earlier) {
        window.send(back_keys[rng.below(3)])
        expect window.above_footer() == earlier
      }
      7 | 8 if opened_from.is_empty() => {
        window.send(["{right}{left}", "{left}{right}"][rng.below(2)])
        expect window.above_footer() == whole
      }
      7 | 8 => window.send([left, right][rng.below(2)])
      9 => {
        window.send(home)
        opened_from.clear()
        expect window.above_footer() == whole
      }
      else => {
        window.send(detours[rng.below(detours.size)])
        expect window.above_footer() == before
      }
    }
  }

  for earlier in reverse opened_from {
    window.send(back_keys[rng.below(3)])
    expect window.above_footer() == earlier
  }

  window.send(back_keys[rng.below(3)])
  expect window.rows[0] == "2 of 3: all topics, any shape"
}
