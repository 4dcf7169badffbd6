// These tests type into the whole view, and know only what's on its screen.
import random
import ./dots
import ./formula { Formula }
import ./helpers { all_places, any_notation, notations, outer_forms, with_parentheses, written }
import ./notation
import ./picture { LetterSize }
import ./sight
import ./typeset
import ./window { Window, backspace, down, home, left, right, up }

const back_keys = [up, backspace, "\x1b"]

// Opens the second of three exercises, with room for this many dots.
fn opened(text: Str, size: LetterSize, width: Int, height: Int) -> Window {
  cells = (width * size, (height * size).ceil_div(2) + 3)
  var window = Window("One: 1\nTwo: {text}\nThree: 3", size, cells)
  window.send("{down}\r")
  window
}

// Reads the block letters, and presses the letter in each box to read what it stands for.
fn Window.read_through(edit self, size: LetterSize) -> Text {
  var seen = with_parentheses(sight.read_cells(@rows, size)).replace("¦", "")
  if not seen.has('{') and seen.cut('/') is (above, some(below)) { seen = "\{{above}}/\{{below}}" }

  parts = seen.split_text("□").list()
  var text: Text = parts[0]
  for turn, part in parts[1..] {
    before = copy @rows
    @send(if turn % 2 == 0 { part[..1].lower_ascii() } else { Text(part[..1]) })
    expect @rows != before
    text.add("{@read_through(size)}{part[1..]}")
    @send(back_keys[turn % 3])
    expect @rows == before
  }

  text
}

fn expect_readable(text: Str, size: LetterSize, width: Int, height: Int, keys: Str = "") {
  var window = opened(text, size, width, height)
  window.send(keys)

  // The folded rest of a sum is added, and has its own sign inside its box.
  copied = window.read_through(size).replace("+−", "−").replace("+±", "±")
  expect copied == with_parentheses(written(typeset.marks(notation.parse(text), [], [])))
}

test "she can copy any formula from the screen, box by box, in letters of her size" (seed: u64) {
  var rng = random.new(seed)
  text = notations(seed, count: 1, max_size: 8)[0]
  (size, width, height) = (rng.between(1, 3), rng.between(27, 60), rng.between(17, 30))

  // Home clears the notice that Tab leaves.
  expect_readable(text, size, width, height, keys: each("", "\t{home}"))
}

test "she can copy a long formula from its lines, with no sign lost or doubled" (seed: u64) {
  var rng = random.new(seed)
  text = any_notation(edit rng, rng.between(4, 12), outer_forms)
  _ = notation.parse(text) catch _ { return }
  expect_readable(text, rng.between(1, 3), rng.between(27, 60), rng.between(17, 60))
}

// All that each box holds, in this view and in those that its boxes open. None may be paged.
fn Window.contents_of_boxes(edit self, size: LetterSize) -> List<Text> {
  expect not @footer().starts_with("Space: more")

  var found = List<Text>()
  seen = sight.read_cells(@rows, size)
  for part in seen.split_text("□").list()[1..] {
    @send(part[..1])
    found.push(@read_through(size))
    found.append(@contents_of_boxes(size))
    @send(up)
  }

  found
}

test "a box that lacks the d/dx doesn't hold both its factor and what follows the dot" {
  // Each of these is 80 by 24 cells.
  (size, width, height) = each((2, 40, 21), (3, 26, 14))
  (text, after_dot) = each(
    ("d/dx(x^2) * sin x", "sin"),
    ("d/dx(x^2) * y", "y"),
    ("d/dx(x^2) * e^x", "e"),
    ("2 d/dx(x^2) * y", "y"),
  )
  expect_readable(text, size, width, height)

  var window = opened(text, size, width, height)
  for held in window.contents_of_boxes(size) {
    expect held.contains(`{d}/{dx}`) or not (held.contains(`x^{2}`) and held.contains(after_dot))
  }
}

test "no box has the letter of a command, or of another box" {
  text = "1/0" + List.filled_by(20, number => " - x/{number}").join("")
  expect_readable(text, size: 1, width: 300, height: 10)

  var window = opened(text, size: 1, width: 300, height: 10)
  expect sight.read_cells(window.rows).count("□") == 16
  window.send("w")
  expect window.rows[0] == "Where you are"
  window.send("\x7fq")
  expect window.session.has_quit()
}

// Reads on from here with only ↓, → and ↑.
fn Window.atoms_reached(edit self) -> List<Text> {
  owner: Text = @rows[0].trim_suffix(" > whole formula")
  @send(down)
  if @footer() == "This has no smaller pieces." { return [sight.read_cells(@rows)] }

  var found = List<Text>()
  while @rows[0].starts_with("{owner} > ") and not @footer().contains("There's no next piece") {
    found.append(@atoms_reached())
    @send(right)
  }

  @send(up)
  found
}

fn atoms(whole: Formula) -> List<Text> {
  all_places(whole)
    .filter_map(place => if whole.at(place) is :atom(atom) { some(atom.spelling()) } else { none })
}

test "the arrows reach every number and name, in order" (seed: u64) {
  text = notations(seed, count: 1, max_size: 5)[0]
  var window = opened(text, size: 1, width: 400, height: 10)
  expect window.atoms_reached() == atoms(notation.parse(text))
}

// Each of these should leave her where she was.
const detours = ["w\x1b", "w{up}\r", "?{down}\x7f", "+-", "tsio/1", " \t\t"]

test "whatever she does in a part, going back shows the screen that she opened it from" (
  seed: u64,
) {
  var rng = random.new(seed), opened_from = List<List<Text>>()
  var window = opened(notations(seed, count: 1, max_size: 10)[0], size: 2, width: 30, height: 18)
  whole = window.above_footer()
  for _ in 0..20 {
    before = window.above_footer()
    match rng.below(12) {
      0..=4 => {
        boxes =
          sight.read_cells(window.rows, 2).split_text("□").map(part => Text(part.first_bytes(1)))
        keys = boxes[1..] + [Text(down), "\r", "n", "d", "E", "R"]
        window.send(keys[rng.below(keys.size)])
        if window.footer().starts_with("? help") {
          opened_from.push(before)
        } else {
          expect window.above_footer() == before
        }
      }
      5 | 6 => if opened_from.pop() is some(earlier) {
        window.send(back_keys[rng.below(3)])
        expect window.above_footer() == earlier
      }
      7 | 8 if opened_from.is_empty() => {
        window.send(["{right}{left}", "{left}{right}"][rng.below(2)])
        expect window.above_footer() == whole
      }
      7 | 8 => window.send([left, right][rng.below(2)])
      9 => {
        window.send(home)
        opened_from.clear()
        expect window.above_footer() == whole
      }
      else => {
        window.send(detours[rng.below(detours.size)])
        expect window.above_footer() == before
      }
    }
  }

  for earlier in reverse opened_from {
    window.send(back_keys[rng.below(3)])
    expect window.above_footer() == earlier
  }

  window.send(back_keys[rng.below(3)])
  expect window.rows[0] == "2 of 3: all topics, any shape"
}

// The digits that are whole among the block letters, from left to right.
fn Window.whole_digits(self, size: LetterSize) -> Text {
  seen = dots.on_screen(@rows, size)
  var found = ""
  for x in 0..seen.width() {
    for digit in "0123456789".chars {
      shape = dots.of_char(digit)
      if seen.part(x, 0, shape.width(), shape.height()) == shape { found.push_char(digit) }
    }
  }

  found
}

// The first line has to name just the digits that are whole. Writes those in their places.
fn Window.copy_digits(self, size: LetterSize, edit copied: List<Char>) {
  (whole, count) = (@whole_digits(size), copied.size)
  if whole.is_empty() {
    expect @rows[0].ends_with(" {count.with_noun("digit")}")
    return
  }

  first = @rows[0].words().filter_map(word => word.to_int()).first() else 0
  named = if whole.size == 1 {
    "digit {first}"
  } else {
    "digits {first} to {first + whole.size - 1}"
  }

  expect @rows[0].ends_with(" {named} of {count}")
  for at, digit in whole.char_list() {
    expect copied[first - 1 + at] == '?' or copied[first - 1 + at] == digit
    copied[first - 1 + at] = digit
  }
}

test "she can copy any paged number exactly, by the line that says where she is" (seed: u64) {
  var rng = random.new(seed), digits = ""
  choices = ["0123456789", "00001"][rng.below(2)]
  for _ in 0..rng.between(1, 20) { digits.push(choices[rng.below(choices.size)]) }
  point = rng.below(2 * digits.size)
  number = if point < digits.size { "{digits[..point]}.{digits[point..]}" } else { digits }

  // The longest count needs 24 columns.
  size: LetterSize = 2 * rng.between(1, 4)
  (width, height) = (rng.between(24 / size, 80 / size), rng.between(5, 12))
  var window = opened(number, size, width, height), copied = List.filled(digits.size, Char('?'))
  if not window.footer().starts_with("Space: more") {
    expect window.whole_digits(size) == digits and not window.rows[0].contains("digit")
    return
  }

  start = copy window.rows
  loop {
    window.copy_digits(size, edit copied)
    window.send(" ")
    if window.rows == start { break }
  }

  // A digit takes 5 by 7 dots.
  expect copied == digits.char_list() or width < 5 or height < 7
}
