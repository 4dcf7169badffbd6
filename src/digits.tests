import random
import ./dots
import ./picture { LetterSize }
import ./window { Window, after, open_in_room, shows_in_block_letters }

test "a number that's too long is paged at full size" {
  expect after("\r", "8888888888")[23].starts_with("Space: more (1 of 2)")
  expect after("\r ", "8888888888")[23].starts_with("Space: more (2 of 2)")
}

test "the line that says where she is counts the digits of a paged number" {
  (text, keys, size, start, first, second) = each(
    ("Light: c = 300000000", "a", 2, "Light > right side", "1 to 6 of 9", "4 to 9 of 9"),
    ("Light: c = 30000000", "a", 2, "Light > right side", "1 to 6 of 8", "3 to 8 of 8"),
    ("Light: c = 300000000000", "a", 2, "Light > right side", "1 to 6 of 12", "7 to 12 of 12"),
    ("T: 0.0000005", "", 2, "T > whole formula", "1 to 6 of 8", "3 to 8 of 8"),
    ("T: 3000000", "", 3, "T > whole formula", "1 to 4 of 7", "4 to 7 of 7"),
  )
  expect after("\r{keys}", text, size: size)[0] == "{start}, digits {first}"
  expect after("\r{keys} ", text, size: size)[0] == "{start}, digits {second}"
}

test "a count may be one digit, or a thousand with no comma" {
  expect after("\r", "T: 7", size: 7)[0] == "T > whole formula, 1 digit"

  thousand = "T: " + "8".repeat(1000)
  expect after("\r", thousand)[0] == "T > whole formula, digits 1 to 6 of 1000"
  expect after("\rw", thousand)[3] == "> 1000 digits"
}

test "the list's preview doesn't count digits, since Enter does" {
  rows = after("", "T: 300000000")
  expect rows[23].starts_with("Space: more (1 of 2)") and not rows.any(row => row.contains("digit"))
  expect after("\r", "T: 300000000")[0] == "T > whole formula, digits 1 to 6 of 9"
}

test "W counts the digits of a paged number in block letters" {
  rows = after("\raw", "Light: c = 300000000")
  expect rows[1..4] == ["  Light", "  right side", "> 9 digits"]
  expect shows_in_block_letters(rows, "9 digits", 2)
}

test "no digits are counted unless the view is one number and is paged" {
  (text, size) = each(("T: 3000000", 1), ("T: 30 + 40", 9), ("T: x", 9))
  expect after("\r", text, size: size)[0] == "T > whole formula"
  expect not after("\rw", text, size: size).any(row => row.contains("digit"))
}

// The digits that are whole among the block letters, from left to right.
fn Window.whole_digits(self, size: LetterSize) -> Text {
  seen = dots.on_screen(@rows, size)
  var found = ""
  for x in 0..seen.width() {
    for digit in "0123456789".chars {
      shape = dots.of_char(digit)
      if seen.part(x, 0, shape.width(), shape.height()) == shape { found.push_char(digit) }
    }
  }

  found
}

// The first line has to name just the digits that are whole. Writes those in their places.
fn Window.copy_digits(self, size: LetterSize, edit copied: List<Char>) {
  (whole, count) = (@whole_digits(size), copied.size)
  if whole.is_empty() {
    expect @rows[0].ends_with(" {count.with_noun("digit")}")
    return
  }

  first = @rows[0].words().filter_map(word => word.to_int()).first() else 0
  named = if whole.size == 1 {
    "digit {first}"
  } else {
    "digits {first} to {first + whole.size - 1}"
  }

  expect @rows[0].ends_with(" {named} of {count}")
  for at, digit in whole.char_list() {
    expect copied[first - 1 + at] == '?' or copied[first - 1 + at] == digit
    copied[first - 1 + at] = digit
  }
}

test "she can copy any paged number exactly, by the line that says where she is" (seed: u64) {
  var rng = random.new(seed), digits = ""
  choices = ["0123456789", "00001"][rng.below(2)]
  for _ in 0..rng.between(1, 20) { digits.push(choices[rng.below(choices.size)]) }
  point = rng.below(2 * digits.size)
  number = if point < digits.size { "{digits[..point]}.{digits[point..]}" } else { digits }

  // The longest count needs 24 columns.
  size: LetterSize = 2 * rng.between(1, 4)
  (width, height) = (rng.between(24 / size, 80 / size), rng.between(5, 12))
  var window = open_in_room(number, size, width, height)
  var copied = List.filled(digits.size, Char('?'))
  if not window.footer().starts_with("Space: more") {
    expect window.whole_digits(size) == digits and not window.rows[0].contains("digit")
    return
  }

  start = copy window.rows
  loop {
    window.copy_digits(size, edit copied)
    window.send(" ")
    if window.rows == start { break }
  }

  // A digit takes 5 by 7 dots.
  expect copied == digits.char_list() or width < 5 or height < 7
}
