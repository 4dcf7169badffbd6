import ./helpers
import ./sight
import ./window {
  Window, after, block_letters, down, home, right, seen_after, shows_in_block_letters, up,
}

// The list and its preview.

test "the list shows the selected formula in block letters" {
  rows = after(down, "One: 1\nFactor: 2x + 6")
  expect rows[2].starts_with("> Factor:  2x + 6")
  expect shows_in_block_letters(rows, "2x+6", 2)
}

test "an exercise with no title has its formula for one, and shows it only once" {
  expect after("", "x + 1")[1] == "> x + 1"
  expect after("\r", "x + 1")[0] == "x + 1 > whole formula"
}

test "the first sample's preview has a box with no letter, and after Enter each box has one" {
  expect sight.read_cells(after(""), 2) == "x=□"
  expect sight.read_cells(after("\r"), 2) == `x={□N}/{2a}`
}

test "any preview is the opened formula's view in that room, but offers no key" (
  seed: u64,
  extra: u8,
) {
  text = helpers.notations(seed, count: 1, max_size: 10)[0]
  columns = 27 + extra % 40

  // Each of these has 14 rows for block letters.
  opened = sight.read_cells(after("\r", "A: {text}", size: 1, cells: (columns, 17)))
  preview = sight.read_cells(after("", "A: {text}", size: 1, cells: (columns, 24)))
  parts = opened.split_text("□").list()
  expect preview == parts[0] + parts[1..].map(part => "□{part[1..]}").join("")
}

test "the preview has lines too" {
  expect seen_after(down.repeat(3)) == `p^{2}−q^{2}¦=(p+q)(p−q)`
}

// Filtering the list.

test "the example at the top of README.md runs as it's shown" {
  var window = Window()
  list = window.after("/fraction containing a square root\r")
  expect list[0] == "1 of 4: all topics, fraction containing a square root"
  expect window.after("\r")[0] == "Quadratic formula > whole formula"
  expect window.after("n")[0] == "Quadratic formula > right side > numerator"
  expect window.after(up)[0] == "Quadratic formula > whole formula"
  expect window.after(up) == list
}

test "menus filter by shape and by topic, and A lists everything again" {
  by_shape = "s{down}{down}\r"
  expect after(by_shape)[0] == "1 of 4: all topics, fraction containing square root"
  expect after("{by_shape}t{down}{down}{down}").any(row => row.starts_with("> Roots (2)"))

  by_both = "{by_shape}t{down}{down}{down}\r"
  expect after("{by_both}\r{right}")[0] == "Golden ratio > whole formula"
  expect after("{by_both}a")[0] == "9 of 24: all topics, any shape"
  expect after("t{down}\x1b") == after("")
}

test "the topic menu counts what the search finds, and has a topic with nothing too" {
  (contents, keys) = ("# Sums\nA: x + 1\n# Roots\nB: sqrt x", "/root\rt")
  expect after(keys, contents)[1..4] == ["> all topics (1)", "  Sums (0)", "  Roots (1)"]
  expect after("{keys}{down}\r", contents)[0] == "None: Sums, root"
  expect after("{keys}{down}\ra", contents)[1..3] == ["> A:  x + 1", "  B:  sqrt x"]
}

test "a filtered list shows and opens the selected exercise, as she wrote it" {
  kept = "B: sin^2 x\nD: g(y)^3"
  contents = "A: 1\n" + kept.replace("\n", "\nC: 2\n")
  keys = each("", down, "\r", "{down}\r", "\r{right}", "\r{right}e{home}")
  expect after("/power\r{keys}", contents, size: 1)[1..] == after(keys, kept, size: 1)[1..]
  expect after("", "sin^2 x", size: 1)[2..] != after("", "sin(x)^2", size: 1)[2..]
}

test "a search that finds nothing says so" {
  rows = after("/factorial\r\r{down}")
  expect rows[0] == "None: all topics, factorial" and shows_in_block_letters(rows, "match", 2)
  expect after("/factorial\r/\r") == after("")
}

test "a number that's found by its value is drawn as she wrote it" {
  expect shows_in_block_letters(after("/0.5x\r" + each("", "\r"), "A: 5x\nB: .5x"), ".5x", 2)
}

test "a search finds sin x and sin(x) alike, and no parentheses in either" {
  contents = "A: sin x\nB: sin(x)"
  shape = each("sin x", "sin(x)", "function containing variable")
  expect after("/{shape}\r", contents)[0].starts_with("1 of 2:")
  expect after("/parentheses\r", contents)[0].starts_with("None:")
}

// The report of lines that couldn't be read.

test "lines that couldn't be read are shown first" {
  contents = "Good: x\nBad: (x"
  rows = after("", contents)
  expect rows[..2]
    == ["1 line couldn't be read. The rest are loaded.", "> line 2, column 8: a ) is missing here"]
  expect after("\r\r", contents)[0] == "Good > whole formula"
}

test "a number after log that may be a base is reported" {
  rows = after("", "A: log10 x\nB: log 2(x + 1)\nC: log 2x\nD: log 100", cells: (120, 24))
  expect rows[0] == "2 lines couldn't be read. The rest are loaded."
  expect rows[1].starts_with("> line 1,") and rows[1].contains("log_10(x)")
  expect rows[2].starts_with("  line 2,") and rows[2].contains("log_2(x)")
  expect block_letters("C: log 2x") == block_letters("C: log(2x)")
  expect block_letters("D: log 100") == block_letters("D: log(100)")
}

test "a letter after log, or a number with any power, is reported if it may be a base" {
  rows = after("", "x\nloga(xy)\nloge x\nlog10^-1(x)\nlog2^(2)(x)")
  expect rows[0] == "4 lines couldn't be read. The rest are loaded."
}
