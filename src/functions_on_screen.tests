// What she sees of functions and derivatives, and which pieces they have.
import ./exercises
import ./helpers
import ./sight
import ./typeset
import ./window { after, block_letters, down, opening, right, seen_after, up }

// Named functions.

test "a function is drawn as in a textbook, in the preview and once it's opened" {
  (text, meant) = each(
    ("sin x", "sin␣x"),
    ("sin(x)", "sin␣x"),
    ("2 sin x cos x", "2␣sin␣x␣cos␣x"),
    ("sin x + cos x", "sin␣x+cos␣x"),
    ("log_2(8) = 3", `log_{2}␣8=3`),
    ("ln(100)", "ln␣100"),
    ("cos pi", "cos␣π"),
    ("ab sin C", "ab␣sin␣C"),
    ("2 sin(x + 1)", "2␣sin(x+1)"),
    ("2 * sin x", "2·sin␣x"),
  )
  expect seen_after(each("", "\r", "\t\r"), "A: {text}") == meant
  expect seen_after("\rn", "A: ({text})/2") == meant
}

test "at size 3, sin x has no box, and the arrows reach its function and its argument" {
  text = "A: " + each("sin x", "sin(x)")
  expect sight.read_cells(after("\r", text, size: 3), 3) == "sin␣x"
  expect after("\r{down}", text, size: 3)[0] == "A > function"
  expect after("\r{down}{right}", text, size: 3)[0] == "A > argument"
  expect after("\r{down}{right}{up}", text, size: 3) == after("\r", "A: sin x", size: 3)
}

test "before a dot, an argument keeps its parentheses unless a function or a derivative follows" {
  (text, meant) = each(
    ("ln(2) * 3", "ln(2)·3"),
    ("ln 2 * 3", "ln(2)·3"),
    ("sin(x) * y", "sin(x)·y"),
    ("cos(x) * 2x", "cos(x)·2x"),
    ("sin x * (1 + cos x)", "sin(x)·(1+cos␣x)"),
    ("sin x * cos x", "sin␣x·cos␣x"),
    ("cos y * dy/dx", `cos␣y·{dy}/{dx}`),
  )
  expect sight.read_cells(after("\r", text, size: 1)) == meant
}

test "log10(x) is shown with its base" {
  expect block_letters("L: log10(x) + log2(8)") == block_letters("L: log_10(x) + log_2(8)")
}

test "a function's power is drawn and opened where she wrote it" {
  text = "E: sin^2 x + cos^2 x = 1"
  expect block_letters(text) != block_letters("F: sin(x)^2 + cos(x)^2 = 1")
  expect block_letters(text, keys: "e") == block_letters("2")
  expect after("\re", text, cells: (160, 30))[0]
    == "E > left side > term 1 of 2 > function > exponent"

  shown = exercises.read(text).exercises[0].trees.shown
  expect helpers.written(typeset.marks(shown, [], [])) == `sin^{2}␣x+cos^{2}␣x=1`
}

test "at size 1, Identity is whole on one line" {
  expect sight.read_cells(after(opening("Identity"), size: 1)) == `sin^{2}␣θ+cos^{2}␣θ=1`
}

test "in 22 rows, sin x/cos x is stacked and has no box" {
  expect sight.read_cells(after("\r", "sin x/cos x", cells: (80, 22)), 2) == `{sin␣x}/{cos␣x}`
}

test "Identity and Combine logs show a function's name wherever they show its parentheses" {
  expect seen_after(opening("Identity")) == `sin^{2}␣θ+□A=1`
  expect seen_after(opening("Combine logs")) == `log_{2}(x+3)¦+□A¦=4`
}

test "on one line, Identity and Combine logs box a whole call" {
  expect seen_after("\t" + opening("Identity")) == `sin^{2}␣θ+□A=1`
  expect seen_after("\t" + opening("Combine logs")) == "□A+□B=4"
}

// The letters f and g.

test "before a power or a factorial, f and g are shown like any other letter" {
  (text, meant) = each(
    ("mg(h - 1)^2", `mg(h−1)^{2}`),
    ("f(x)^2", `f(x)^{2}`),
    ("(f(x))^2", `(f(x))^{2}`),
    ("g(n - 1)!", "g(n−1)!"),
    ("2f(x)", "2f(x)"),
  )
  expect sight.read_cells(after("\r", text, size: 1)) == meant
  expect after("/function\r", text)[0].starts_with("1 of 1:")
}

test "the g of gravity is a factor, and stays out of the box that's squared" {
  text = "A: mg(h - 1)^2"
  expect after("\r{down}", text, size: 1)[0] == "A > factor 1 of 3"
  expect sight.read_cells(after("\r", text), 2) == `mg(□A)^{2}`
  expect sight.read_cells(after("\ra", text), 2) == "h−1"
  expect after("\r{down}{right}{down}", "A: 2f(x)")[0] == "A > factor 2 of 2 > function"
}

// Derivatives.

test "D opens just the dx of a derivative" {
  (text, below) = each(
    ("d/dx (x^2 + 1)", "dx"),
    ("d/dx(x^2+1)", "dx"),
    ("d/dt sin t", "dt"),
    ("d^2/dx^2 (x^3)", "dx^2"),
    ("dy/dx = 2x", "dx"),
    ("-b/2a", "2a"),
    ("P(x)/Q(x)", "Q(x)"),
  )
  expect block_letters(text, keys: "d") == block_letters(below)
}

test "a derivative is one piece before a dot, and otherwise applies to all its factors" {
  text = "A: d/dx(x^2) * sin x"
  expect sight.read_cells(after("\r", text), 2) == "□A·sin␣x"
  expect sight.read_cells(after("\r{down}", text), 2) == `{d}/{dx}(x^{2})`
  expect after("\r{down}{right}", text)[0] == "A > factor 2 of 2"

  product = "A: d/dx (x+1)(x-1)"
  expect sight.read_cells(after("\r", product), 2) == `{d}/{dx}□A`
  expect after("\ra", product)[0] == "A > factors 2 to 3"
}
