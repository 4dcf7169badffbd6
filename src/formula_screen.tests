import random
import ./formula { Formula }
import ./helpers {
  all_places, any_notation, notations, outer_forms, plain_notation, with_parentheses, written,
}
import ./notation
import ./picture { LetterSize }
import ./sight
import ./typeset
import ./window {
  Window, after, backspace, down, home, left, open_in_room, opening, right, shows_in_block_letters,
  up,
}

const back_keys = [up, backspace, "\x1b"]

test "one key opens a numerator or an exponent, and another returns" {
  expect after("\r")[0] == "Quadratic formula > whole formula"
  expect after("\r" + each("n", "N"))[0] == "Quadratic formula > right side > numerator"
  expect after("\rne")[0].starts_with("… > ")
    and after("\rne")[0].ends_with("term 1 of 2 > exponent")
  expect after("\rne" + each(up, backspace, "\x1b")) == after("\rn")
}

test "Home returns to the whole formula, and back from there to the list" {
  expect after("\rnre{home}") == after("\r")
  expect after("{down}\r{backspace}") == after(down)
}

test "the arrows go through the pieces, and at the top through the exercises" {
  expect after("\r{down}{right}{down}{right}")[0] == "Quadratic formula > right side > denominator"
  expect after("\r{right}{right}{left}")[0] == "Factor > whole formula"
}

test "a key that can't do anything says why, until the next key" {
  expect after("\rdn")[23] == "There's no numerator in this part."
  expect after("\rd{right}")[23] == "There's no next piece. ↑ goes back."
  expect after("\re{down}")[23] == "This has no smaller pieces."
  expect after("\r{left}")[23] == "There's no previous exercise."
  expect after("\rdn{up}") == after("\r")
}

test "each box's letter opens that box" (seed: u64, columns: u8) {
  var window = Window(plain_notation(seed), size: 1, cells: (columns, 12))
  window.send("\r")
  whole = window.app.exercise(0).formula
  for place, name in folding.fold(whole, [], picture.room(columns, 9, 1), window.app.layout).names {
    window.send("{name.lower_ascii()}")
    expect window.app.screen is :reading(reader) and reader.focus == place
    window.send(backspace)
  }
}

test "at size 3, Compound interest is A = box B, and B opens the right side" {
  keys = opening("Compound interest")
  expect sight.read_cells(after(keys, size: 3), 3) == "A=□B"
  expect after("{keys}b", size: 3)[0] == "Compound interest > right side"
}

test "a legend says what each letter opens" {
  expect after("\r", "1/2 + (a + b + c + d)/3")[22]
    .starts_with("A: numerator   N: another numerator")
  expect after("\r", "(a + b + c)(d + e^2 + f)")[22]
    == "A: factor 1 of 2   B: factor 2 of 2   E: exponent"
}

test "W says where she is in block letters, with nothing left out" {
  rows = after("\rnew", size: 1, cells: (80, 40))
  expect rows[1] == "  Quadratic formula" and rows[8] == "> exponent"
  expect shows_in_block_letters(rows, "exponent", 1)
  expect after("\rnew\x1b") == after("\rne")
}

test "a smaller window folds more, and a larger one unfolds it again" {
  var window = Window(cells: (200, 50))
  wide = window.after("\r")
  expect wide[48].starts_with("N: numerator")
  window.session.resize((80, 12))
  expect window.after("")[10].starts_with("A: right side")
  window.session.resize((200, 50))
  expect window.after("") == wide
}

// Reads the block letters, and presses the letter in each box to read what it stands for.
fn Window.read_through(edit self, size: LetterSize) -> Text {
  var seen = with_parentheses(sight.read_cells(@rows, size)).replace("¦", "")
  if not seen.has('{') and seen.cut('/') is (above, some(below)) { seen = "\{{above}}/\{{below}}" }

  parts = seen.split_text("□").list()
  var text: Text = parts[0]
  for turn, part in parts[1..] {
    before = copy @rows
    @send(if turn % 2 == 0 { part[..1].lower_ascii() } else { Text(part[..1]) })
    expect @rows != before
    text.add("{@read_through(size)}{part[1..]}")
    @send(back_keys[turn % 3])
    expect @rows == before
  }

  text
}

fn expect_readable(text: Str, size: LetterSize, width: Int, height: Int, keys: Str = "") {
  var window = open_in_room(text, size, width, height)
  window.send(keys)

  // The folded rest of a sum is added, and has its own sign inside its box.
  copied = window.read_through(size).replace("+−", "−").replace("+±", "±")
  expect copied == with_parentheses(written(typeset.marks(notation.parse(text), [], [])))
}

test "she can copy any formula from the screen, box by box, in letters of her size" (seed: u64) {
  var rng = random.new(seed)
  text = notations(seed, count: 1, max_size: 8)[0]
  (size, width, height) = (rng.between(1, 3), rng.between(27, 60), rng.between(17, 30))

  // Home clears the notice that Tab leaves.
  expect_readable(text, size, width, height, keys: each("", "\t{home}"))
}

test "she can copy a long formula from its lines, with no sign lost or doubled" (seed: u64) {
  var rng = random.new(seed)
  text = any_notation(edit rng, rng.between(4, 12), outer_forms)
  _ = notation.parse(text) catch _ { return }
  expect_readable(text, rng.between(1, 3), rng.between(27, 60), rng.between(17, 60))
}

// All that each box holds, in this view and in those that its boxes open. None may be paged.
fn Window.contents_of_boxes(edit self, size: LetterSize) -> List<Text> {
  expect not @footer().starts_with("Space: more")

  var found = List<Text>()
  seen = sight.read_cells(@rows, size)
  for part in seen.split_text("□").list()[1..] {
    @send(part[..1])
    found.push(@read_through(size))
    found.append(@contents_of_boxes(size))
    @send(up)
  }

  found
}

test "a box that lacks the d/dx doesn't hold both its factor and what follows the dot" {
  // Each of these is 80 by 24 cells.
  (size, width, height) = each((2, 40, 21), (3, 26, 14))
  (text, after_dot) = each(
    ("d/dx(x^2) * sin x", "sin"),
    ("d/dx(x^2) * y", "y"),
    ("d/dx(x^2) * e^x", "e"),
    ("2 d/dx(x^2) * y", "y"),
  )
  expect_readable(text, size, width, height)

  var window = open_in_room(text, size, width, height)
  for held in window.contents_of_boxes(size) {
    expect held.contains(`{d}/{dx}`) or not (held.contains(`x^{2}`) and held.contains(after_dot))
  }
}

test "no box has the letter of a command, or of another box" {
  text = "1/0" + List.filled_by(20, number => " - x/{number}").join("")
  expect_readable(text, size: 1, width: 300, height: 10)

  var window = open_in_room(text, size: 1, width: 300, height: 10)
  expect sight.read_cells(window.rows).count("□") == 16
  window.send("w")
  expect window.rows[0] == "Where you are"
  window.send("\x7fq")
  expect window.session.has_quit()
}

// Reads on from here with only ↓, → and ↑.
fn Window.atoms_reached(edit self) -> List<Text> {
  owner: Text = @rows[0].trim_suffix(" > whole formula")
  @send(down)
  if @footer() == "This has no smaller pieces." { return [sight.read_cells(@rows)] }

  var found = List<Text>()
  while @rows[0].starts_with("{owner} > ") and not @footer().contains("There's no next piece") {
    found.append(@atoms_reached())
    @send(right)
  }

  @send(up)
  found
}

fn atoms(whole: Formula) -> List<Text> {
  all_places(whole)
    .filter_map(place => if whole.at(place) is :atom(atom) { some(atom.spelling()) } else { none })
}

test "the arrows reach every number and name, in order" (seed: u64) {
  text = notations(seed, count: 1, max_size: 5)[0]
  var window = open_in_room(text, size: 1, width: 400, height: 10)
  expect window.atoms_reached() == atoms(notation.parse(text))
}

// Each of these should leave her where she was.
const detours = ["w\x1b", "w{up}\r", "?{down}\x7f", "+-", "tsio/1", " \t\t"]

test "whatever she does in a part, going back shows the screen that she opened it from" (
  seed: u64,
) {
  var rng = random.new(seed), opened_from = List<List<Text>>()
  var window =
    open_in_room(notations(seed, count: 1, max_size: 10)[0], size: 2, width: 30, height: 18)
  whole = window.above_footer()
  for _ in 0..20 {
    before = window.above_footer()
    match rng.below(12) {
      0..=4 => {
        boxes =
          sight.read_cells(window.rows, 2).split_text("□").map(part => Text(part.first_bytes(1)))
        keys = boxes[1..] + [Text(down), "\r", "n", "d", "E", "R"]
        window.send(keys[rng.below(keys.size)])
        if window.footer().starts_with("? help") {
          opened_from.push(before)
        } else {
          expect window.above_footer() == before
        }
      }
      5 | 6 => if opened_from.pop() is some(earlier) {
        window.send(back_keys[rng.below(3)])
        expect window.above_footer() == earlier
      }
      7 | 8 if opened_from.is_empty() => {
        window.send(["{right}{left}", "{left}{right}"][rng.below(2)])
        expect window.above_footer() == whole
      }
      7 | 8 => window.send([left, right][rng.below(2)])
      9 => {
        window.send(home)
        opened_from.clear()
        expect window.above_footer() == whole
      }
      else => {
        window.send(detours[rng.below(detours.size)])
        expect window.above_footer() == before
      }
    }
  }

  for earlier in reverse opened_from {
    window.send(back_keys[rng.below(3)])
    expect window.above_footer() == earlier
  }

  window.send(back_keys[rng.below(3)])
  expect window.rows[0] == "2 of 3: all topics, any shape"
}
