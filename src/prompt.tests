// The screen on which she types a shape, which src/list_screens draws.
import ./dots { Dots }
import ./picture { LetterSize, Room }
import ./typed_shapes
import ./window { Window, after, backspace, down, shows_in_block_letters }

test "a typed shape may hold the letters of commands" {
  expect shows_in_block_letters(after("/q+s"), "q+s", 2)
  expect after("/q^2 - s^2\r\r")[0] == "Two squares > whole formula"
}

test "the prompt has its examples until she types" {
  expect after("/" + each("", "2{backspace}"), size: 6)[2].starts_with("Such as:")
}

test "the prompt gives up its blank row and then its examples, only if her letters need them" {
  (typed, size, height, has_examples, first_letter_row) = each(
    ("2", 2, 24, true, 5),
    ("2", 5, 24, true, 5),
    ("2", 6, 26, true, 4),
    ("2", 6, 25, true, 3),
    ("2", 6, 24, false, 2),
    ("2y", 4, 23, true, 4),
    ("2y", 4, 21, false, 2),
  )
  rows = after("/{typed}", size: size, cells: (80, height))
  expect shows_in_block_letters(rows, typed, size) and rows[height - 1].starts_with("Enter")
  expect rows[2].starts_with("Such as:") == has_examples
  expect rows.find_where(row => row.contains("█")) == first_letter_row
}

test "at size 6, the whole 2 that she types is on the prompt's screen" {
  rows = after("/2", size: 6)
  expect shows_in_block_letters(rows, "2", 6)
  expect rows[0] == "Type a shape" and rows[1].contains("2") and rows[23].starts_with("Enter")
}

test "at size 2, the prompt's letters don't move" {
  expect shows_in_block_letters(after("/2y"), "2y", 2)
  expect after("/2y").find_where(row => row.contains("█")) == 5
}

// The dots of the letters at the prompt, in 80 by 24 cells.
fn prompt_dots(typed: Str, size: LetterSize) -> Dots {
  rows = after("/{typed}", size: size)
  expect rows[0] == "Type a shape" and rows[23].starts_with("Enter")
  dots.on_screen(rows, size)
}

test "at size 5, the last letter that she types is whole, tail included" {
  (typed, last) = each(("y", 'y'), ("2y", 'y'), ("y2", '2'), ("2y ", 'y'))
  expect prompt_dots(typed, size: 5).shows(dots.of_char(last))
}

test "in 80 by 24 cells, each letter at the prompt is whole up to the size that README.md gives" {
  (letters, largest) = each(("jβφ", 4), ("2Aygp", 6), ("x", 8))
  for letter in letters.chars {
    expect prompt_dots("{letter}", largest).shows(dots.of_char(letter))
    expect not prompt_dots("{letter}", largest + 1).shows(dots.of_char(letter))
  }
}

// Shapes that are refused.

test "a mistyped shape stays there to be corrected" {
  expect after("/fractio\r")[..2] == ["Not a shape", "> 'fractio' isn't the name of a shape"]
  expect after("/fractio\r\x1bn\r")[0].ends_with("all topics, fraction")
}

test "the advice for log10 x is in block letters, and Esc returns to the prompt" {
  typed = "/fraction\r/log10 x"
  expect shows_in_block_letters(after("{typed}\r"), each("this", "can be"), 2)
  expect shows_in_block_letters(after("{typed}\r "), "read", 2)
  expect after("{typed}\r\x1b") == after(typed) and after(typed)[1].contains("log10 x")
  expect after("{typed}\r\x1b\x1b") == after("/fraction\r")
}

// One for each reason that a shape can be refused.
const refused_shapes = [
  "fractio", "root with", "x +", "(x", "x)", "2_3", "x2", "$", "n!=6", "root(2)", "1/2x", "log10 x",
  "1/r d/dr u", "sin x/#", "sin f(x)",
]

test "she can read every word of any refusal at her size, and go back to what she typed" {
  (typed, size) = (each(refused_shapes), each(2, 4))
  var advice = ""
  _ = typed_shapes.parse(typed) catch refusal { advice = refusal.message }
  expect not advice.is_empty()

  var window = Window(size: size, cells: (80 * size, 24))
  list = window.after("t{down}{down}\r/power\r")
  prompt = window.after("/{typed}")
  for back in ["\x1b", backspace, "\r"] {
    seen = window.screenfuls("\r").map(rows => dots.on_screen(rows, size))
    for word in advice.words() {
      shape =
        dots.of_cells(picture.word(word).enlarged(2, Room { width: 99, height: 9 }), 2).trimmed()
      expect seen.any(screenful => screenful.shows(shape))
    }

    expect window.after(back) == prompt
  }

  expect window.after("\x1b") == list
}
