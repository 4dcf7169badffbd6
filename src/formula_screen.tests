import random
import ./helpers { any_notation, notations, outer_forms, shown_tree, with_parentheses, written }
import ./picture { LetterSize }
import ./sight
import ./typeset
import ./window { Window, back_keys, home, open_in_room, up }

test "a smaller window folds more, and a larger one unfolds it again" {
  var window = Window(cells: (200, 50))
  wide = window.after("\r")
  expect wide[48].starts_with("N: numerator")
  window.session.resize((80, 12))
  expect window.after("")[10].starts_with("A: right side")
  window.session.resize((200, 50))
  expect window.after("") == wide
}

// Reads the block letters, and presses the letter in each box to read what it stands for.
fn Window.read_through(edit self, size: LetterSize) -> Text {
  var seen = with_parentheses(sight.read_cells(@rows, size)).replace("¦", "")
  if not seen.has('{') and seen.cut('/') is (above, some(below)) { seen = "\{{above}}/\{{below}}" }

  parts = seen.split_text("□").list()
  var text: Text = parts[0]
  for turn, part in parts[1..] {
    before = copy @rows
    @send(if turn % 2 == 0 { part[..1].lower_ascii() } else { Text(part[..1]) })
    expect @rows != before
    text.add("{@read_through(size)}{part[1..]}")
    @send(back_keys[turn % 3])
    expect @rows == before
  }

  text
}

fn expect_readable(text: Str, size: LetterSize, width: Int, height: Int, keys: Str = "") {
  var window = open_in_room(text, size, width, height)
  window.send(keys)

  // The folded rest of a sum is added, and has its own sign inside its box.
  copied = window.read_through(size).replace("+−", "−").replace("+±", "±")
  expect copied == with_parentheses(written(typeset.marks(shown_tree(text), [], [])))
}

test "she can copy any formula from the screen, box by box, in letters of her size" (seed: u64) {
  var rng = random.new(seed)
  text = notations(seed, count: 1, max_size: 8)[0]
  (size, width, height) = (rng.between(1, 3), rng.between(27, 60), rng.between(17, 30))

  // Home clears the notice that Tab leaves.
  expect_readable(text, size, width, height, keys: each("", "\t{home}"))
}

test "she can copy a long formula from its lines, with no sign lost or doubled" (seed: u64) {
  var rng = random.new(seed)
  text = any_notation(edit rng, rng.between(4, 12), outer_forms)
  _ = shown_tree(text) catch _ { return }
  expect_readable(text, rng.between(1, 3), rng.between(27, 60), rng.between(17, 60))
}

// All that each box holds, in this view and in those that its boxes open. None may be paged.
fn Window.contents_of_boxes(edit self, size: LetterSize) -> List<Text> {
  expect not @footer().starts_with("Space: more")

  var found = List<Text>()
  seen = sight.read_cells(@rows, size)
  for part in seen.split_text("□").list()[1..] {
    @send(part[..1])
    found.push(@read_through(size))
    found.append(@contents_of_boxes(size))
    @send(up)
  }

  found
}

test "a box that lacks the d/dx doesn't hold both its factor and what follows the dot" {
  // Each of these is 80 by 24 cells.
  (size, width, height) = each((2, 40, 21), (3, 26, 14))
  (text, after_dot) = each(
    ("d/dx(x^2) * sin x", "sin"),
    ("d/dx(x^2) * y", "y"),
    ("d/dx(x^2) * e^x", "e"),
    ("2 d/dx(x^2) * y", "y"),
  )
  expect_readable(text, size, width, height)

  var window = open_in_room(text, size, width, height)
  for held in window.contents_of_boxes(size) {
    expect held.contains(`{d}/{dx}`) or not (held.contains(`x^{2}`) and held.contains(after_dot))
  }
}

test "no box has the letter of a command, or of another box" {
  text = "1/0" + List.filled_by(20, number => " - x/{number}").join("")
  expect_readable(text, size: 1, width: 300, height: 10)

  var window = open_in_room(text, size: 1, width: 300, height: 10)
  expect sight.read_cells(window.rows).count("□") == 16
  window.send("w")
  expect window.rows[0] == "Where you are"
  window.send("\x7fq")
  expect window.session.has_quit()
}
