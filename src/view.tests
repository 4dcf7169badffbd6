// The keys that work on every screen.
import ./dots { Dots }
import ./exercises
import ./picture { LetterSize }
import ./window { Window, after, backspace, down, shows_in_block_letters, up }

test "any keys work in any window" (choices: List<u8>, columns: u8, rows: u8) {
  var window = Window(cells: (columns, rows % 60))
  window.send(each("", "\r"))
  for choice in choices.first_items(30) {
    events = window.session.active_events()
    (event, size) = (events[choice % events.size], window.app.size)
    window.session.send_event(event)
    window.send("")
    expect window.app.size >= size or event is :key(:char('-'), _)
  }
}

test "only + and - change the letter size" {
  expect shows_in_block_letters(after("\rd"), "2a", 2)
  expect shows_in_block_letters(after("++\rd"), "2a", 4)
  expect shows_in_block_letters(after("\rd---"), "2a", 1)
  expect shows_in_block_letters(after("\rd", cells: (22, 10)), "2a", 2)
}

test "+ and - stop at sizes 99 and 1, and = is a +" {
  expect after("+", size: 99)[23].ends_with("Letter size 99.")
  expect after("-", size: 1)[23].ends_with("Letter size 1.")
  expect after("-=", size: 1)[23].ends_with("Letter size 2.")
}

test "Caps Lock makes no difference" {
  (before, key) = each(("", "t"), ("", "s"), ("/root\r", "a"), ("\r", "w"))
  expect after(before + key.upper_ascii()) == after(before + key)
  expect after(before + key) != after(before)
}

test "the cursor is at the start of the selected line, or of the one that says where she is" {
  (keys, line) = each(
    ("", "> Quadratic formula"),
    (down, "> Factor"),
    ("\r", "Quadratic formula > whole formula"),
    ("\rw", "> whole formula"),
    ("t", "> all topics"),
    ("t{down}", "> Quadratics"),
  )
  var window = Window()
  window.send(keys)
  expect window.cursor is some((0, row)) and window.rows[row].starts_with(line)
}

test "help leaves her where she was" {
  expect after("\rn?")[0] == "Keys" and after("\rn?{down}{backspace}") == after("\rn")
}

test "help gives Tab and --one-line" {
  expect after("?", size: 1, cells: (80, 40))
    .any(row => row.contains("Tab") and row.contains("--one-line"))
}

// Paging with Space.

// The dots of each screenful in 80 by 24 cells, after these keys.
fn dots_after(keys: Str, contents: [u8], size: LetterSize) -> List<Dots> {
  var window = Window(contents, size)
  window.screenfuls(keys).map(rows => dots.on_screen(rows, size))
}

test "at size 6, the 2 and the + of 2 + 3xy are each whole on some screenful" {
  seen = dots_after("\r", "2 + 3xy", size: 6)
  for char in "2+".chars {
    expect seen.any(screenful => screenful.shows(dots.of_char(char)))
  }
}

test "at size 12, no screenful of the first sample is blank" {
  expect dots_after(each("", "\r"), exercises.samples, size: 12).all(seen => not seen.is_blank())
}

test "a character that fits the formula's screen is whole in a menu and in a message too" {
  (size, keys) = (each(4, 6, 8), each("t{down}", "\rw{up}"))
  (room, seen) = (picture.room(80, 21, size), dots_after(keys, "# 2Aaj\n2Aaj: x", size))
  for shape in "2Aaj".char_list().map(char => dots.of_char(char)) {
    expect shape.height() > room.height or seen.any(screenful => screenful.shows(shape))
  }
}
