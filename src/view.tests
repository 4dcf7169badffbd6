import ./dots { Dots }
import ./exercises
import ./helpers
import ./picture { LetterSize, Room }
import ./sight
import ./typeset
import ./window {
  Window, after, backspace, block_letters, down, large, left, opening, right, seen_after,
  shows_in_block_letters, up,
}

test "help leaves her where she was" {
  expect after("\rn?")[0] == "Keys" and after("\rn?{down}{backspace}") == after("\rn")
}

test "only + and - change the letter size" {
  expect shows_in_block_letters(after("\rd"), "2a", 2)
  expect shows_in_block_letters(after("++\rd"), "2a", 4)
  expect shows_in_block_letters(after("\rd---"), "2a", 1)
  expect shows_in_block_letters(after("\rd", cells: (22, 10)), "2a", 2)
}

test "any keys work in any window" (choices: List<u8>, columns: u8, rows: u8) {
  var window = Window(cells: (columns, rows % 60))
  window.send(each("", "\r"))
  for choice in choices.first_items(30) {
    events = window.session.active_events()
    (event, size) = (events[choice % events.size], window.app.size)
    window.session.send_event(event)
    window.send("")
    expect window.app.size >= size or event is :key(:char('-'), _)
  }
}

test "log10(x) is shown with its base" {
  expect block_letters("L: log10(x) + log2(8)") == block_letters("L: log_10(x) + log_2(8)")
}

test "D opens just the dx of a derivative" {
  (text, below) = each(
    ("d/dx (x^2 + 1)", "dx"),
    ("d/dx(x^2+1)", "dx"),
    ("d/dt sin t", "dt"),
    ("d^2/dx^2 (x^3)", "dx^2"),
    ("dy/dx = 2x", "dx"),
    ("-b/2a", "2a"),
    ("P(x)/Q(x)", "Q(x)"),
  )
  expect block_letters(text, keys: "d") == block_letters(below)
}

test "a derivative is one piece before a dot, and otherwise applies to all its factors" {
  text = "A: d/dx(x^2) * sin x"
  expect sight.read_cells(after("\r", text), 2) == "□A·sin␣x"
  expect sight.read_cells(after("\r{down}", text), 2) == `{d}/{dx}(x^{2})`
  expect after("\r{down}{right}", text)[0] == "A > factor 2 of 2"

  product = "A: d/dx (x+1)(x-1)"
  expect sight.read_cells(after("\r", product), 2) == `{d}/{dx}□A`
  expect after("\ra", product)[0] == "A > factors 2 to 3"
}

test "a function's power is drawn and opened where she wrote it" {
  text = "E: sin^2 x + cos^2 x = 1"
  expect block_letters(text) != block_letters("F: sin(x)^2 + cos(x)^2 = 1")
  expect block_letters(text, keys: "e") == block_letters("2")
  expect after("\re", text, cells: (160, 30))[0]
    == "E > left side > term 1 of 2 > function > exponent"

  shown = exercises.read(text).exercises[0].formula
  expect helpers.written(typeset.marks(shown, [], [])) == `sin^{2}␣x+cos^{2}␣x=1`
}

// The dots of each screenful in 80 by 24 cells, after these keys.
fn dots_after(keys: Str, contents: [u8], size: LetterSize) -> List<Dots> {
  var window = Window(contents, size)
  window.screenfuls(keys).map(rows => dots.on_screen(rows, size))
}

test "at size 6, the 2 and the + of 2 + 3xy are each whole on some screenful" {
  seen = dots_after("\r", "2 + 3xy", size: 6)
  for char in "2+".chars {
    expect seen.any(screenful => screenful.shows(dots.of_char(char)))
  }
}

test "at size 12, no screenful of the first sample is blank" {
  expect dots_after(each("", "\r"), exercises.samples, size: 12).all(seen => not seen.is_blank())
}

test "a character that fits the formula's screen is whole in a menu and in a message too" {
  (size, keys) = (each(4, 6, 8), each("t{down}", "\rw{up}"))
  (room, seen) = (picture.room(80, 21, size), dots_after(keys, "# 2Aaj\n2Aaj: x", size))
  for shape in "2Aaj".char_list().map(char => dots.of_char(char)) {
    expect shape.height() > room.height or seen.any(screenful => screenful.shows(shape))
  }
}

test "samples that fit on lines have no box" {
  (title, meant) = each(
    ("Two squares", `p^{2}−q^{2}¦=(p+q)(p−q)`),
    ("Mind the signs", `7a−(3b−2a)¦−4(a−(b−5))¦+9`),
    ("Law of cosines", `c^{2}=a^{2}+b^{2}¦−2ab␣cos␣γ`),
    ("Factor", `x^{2}+5x+6=0`),
  )
  expect seen_after(opening(title)) == meant
}

test "a line breaks before a sign, before a relation or after a comma" {
  expect seen_after("\r", "12a + 34b + 56c + 7 = 9") == "12a+34b¦+56c+7¦=9"
  expect seen_after("\r", "a + b = 5, a - b = 1") == "a+b=5,¦a−b=1"
  expect sight.read_cells(after("\r", "3x + 5 = 2x - 7"), 2) == "3x+5¦=2x−7"
}

test "a product and a fraction stay on one line" {
  expect seen_after("\r", "(12a + 34b)(5c + 6)") == "(12a+□A)(□B)"
  expect seen_after("\r", "(12a + 34b + 56c + 78d)/2") == `{12a+34b+□A}/{2}`
}

test "an opened part has lines too, and they make no new pieces" {
  text = "F: (12a + 34b + 56c + 78d)/2"
  expect seen_after("\rn", text) == "12a+34b¦+56c+78d"
  expect seen_after("\rn{down}", text) == "12a"
  expect after("\rn{down}", text, cells: large)[0] == "F > numerator > term 1 of 4"
  expect after("\rn{down}{up}{up}", text, cells: large) == after("\r", text, cells: large)
}

test "Long polynomial has two lines, and each box on them opens by its letter" {
  keys = opening("Long polynomial")
  expect seen_after(keys) == `3x^{6}−5x^{5}¦+2x^{4}−□A+□B`
  expect seen_after("{keys}a") == `7x^{3}` and seen_after("{keys}b") == `x^{2}−11x+13`
}

test "a view that fits on lines isn't paged" {
  rows = after(opening("Two squares"), size: 4, cells: (80, 60))
  expect sight.read_cells(rows, 4) == "□A¦=□B" and rows[59].starts_with("? help")
}

test "Identity and Combine logs show a function's name wherever they show its parentheses" {
  expect seen_after(opening("Identity")) == `sin^{2}␣θ+□A=1`
  expect seen_after(opening("Combine logs")) == `log_{2}(x+3)¦+□A¦=4`
}

test "after Tab, a view that needs lines is on one line and paged" {
  rows = after(opening("Two squares") + "\t", size: 4, cells: (80, 60))
  expect rows[59] == "Space: more (1 of 2)  One line."
}

test "Tab in the list gives the preview one line, and the choice lasts" {
  keys = down.repeat(3) + "\t"
  expect seen_after(keys) == `p^{2}−q^{2}=□`
  expect seen_after(keys + each("\r", "\r{left}{right}", "t\x1ba?\x1b\r")) == `p^{2}−q^{2}=□A`
}

test "Tab keeps her place, and the last row says which she has" {
  keys = down.repeat(3) + "\t\ra\t"
  rows = after(keys, cells: large)
  expect rows[0] == "Two squares > right side" and rows[34] == "Several lines."
  expect seen_after(keys + up) == `p^{2}−q^{2}¦=(p+q)(p−q)`
  expect after("\t")[23] == "One line." and after("\t\t")[23] == "Several lines."
}

test "Tab does nothing in a menu, a message or the prompt" {
  keys = down.repeat(3) + each("t", "?", "/x")
  expect after("{keys}\t") == after(keys)
  expect after("{keys}\t\x1b", cells: large) == after(down.repeat(3), cells: large)
}

test "on one line, Identity and Combine logs box a whole call" {
  expect seen_after("\t" + opening("Identity")) == `sin^{2}␣θ+□A=1`
  expect seen_after("\t" + opening("Combine logs")) == "□A+□B=4"
}

test "help gives Tab and --one-line" {
  expect after("?", size: 1, cells: (80, 40))
    .any(row => row.contains("Tab") and row.contains("--one-line"))
}

test "at size 3, sin x has no box, and the arrows reach its function and its argument" {
  text = "A: " + each("sin x", "sin(x)")
  expect sight.read_cells(after("\r", text, size: 3), 3) == "sin␣x"
  expect after("\r{down}", text, size: 3)[0] == "A > function"
  expect after("\r{down}{right}", text, size: 3)[0] == "A > argument"
  expect after("\r{down}{right}{up}", text, size: 3) == after("\r", "A: sin x", size: 3)
}

test "a function is drawn as in a textbook, in the preview and once it's opened" {
  (text, meant) = each(
    ("sin x", "sin␣x"),
    ("sin(x)", "sin␣x"),
    ("2 sin x cos x", "2␣sin␣x␣cos␣x"),
    ("sin x + cos x", "sin␣x+cos␣x"),
    ("log_2(8) = 3", `log_{2}␣8=3`),
    ("ln(100)", "ln␣100"),
    ("cos pi", "cos␣π"),
    ("ab sin C", "ab␣sin␣C"),
    ("2 sin(x + 1)", "2␣sin(x+1)"),
    ("2 * sin x", "2·sin␣x"),
  )
  expect seen_after(each("", "\r", "\t\r"), "A: {text}") == meant
  expect seen_after("\rn", "A: ({text})/2") == meant
}

test "before a dot, an argument keeps its parentheses unless a function or a derivative follows" {
  (text, meant) = each(
    ("ln(2) * 3", "ln(2)·3"),
    ("ln 2 * 3", "ln(2)·3"),
    ("sin(x) * y", "sin(x)·y"),
    ("cos(x) * 2x", "cos(x)·2x"),
    ("sin x * (1 + cos x)", "sin(x)·(1+cos␣x)"),
    ("sin x * cos x", "sin␣x·cos␣x"),
    ("cos y * dy/dx", `cos␣y·{dy}/{dx}`),
  )
  expect sight.read_cells(after("\r", text, size: 1)) == meant
}

test "before a power or a factorial, f and g are shown like any other letter" {
  (text, meant) = each(
    ("mg(h - 1)^2", `mg(h−1)^{2}`),
    ("f(x)^2", `f(x)^{2}`),
    ("(f(x))^2", `(f(x))^{2}`),
    ("g(n - 1)!", "g(n−1)!"),
    ("2f(x)", "2f(x)"),
  )
  expect sight.read_cells(after("\r", text, size: 1)) == meant
  expect after("/function\r", text)[0].starts_with("1 of 1:")
}

test "the g of gravity is a factor, and stays out of the box that's squared" {
  text = "A: mg(h - 1)^2"
  expect after("\r{down}", text, size: 1)[0] == "A > factor 1 of 3"
  expect sight.read_cells(after("\r", text), 2) == `mg(□A)^{2}`
  expect sight.read_cells(after("\ra", text), 2) == "h−1"
  expect after("\r{down}{right}{down}", "A: 2f(x)")[0] == "A > factor 2 of 2 > function"
}

test "at size 1, Identity is whole on one line" {
  expect sight.read_cells(after(opening("Identity"), size: 1)) == `sin^{2}␣θ+cos^{2}␣θ=1`
}

test "in 22 rows, sin x/cos x is stacked and has no box" {
  expect sight.read_cells(after("\r", "sin x/cos x", cells: (80, 22)), 2) == `{sin␣x}/{cos␣x}`
}
