import random
import ./helpers { any_notation, outer_forms, shown_tree, written }
import ./sight
import ./typeset

fn row_of(text: Str) -> Row { typeset.marks(shown_tree(text), [], []) }

fn broken(text: Str, width: Int, height: Int = 99) -> Text? {
  lines = try into_lines(row_of(text), Map(), Room { width, height })
  lines.map(line => written(line)).join("¦")
}

test "a relation or a sign starts the new line, and a comma ends the old one" {
  expect broken("a + b - c +- d = e, f", 14) == "a¦+b¦−c¦±d¦=e,¦f"
}

test "a sign that isn't between two terms stays where it is" {
  expect broken("x = -y", 17) == "x¦=−y" and broken("x = -y", 16) is none
}

test "nothing breaks in a product, or below the outer level" {
  text = each(
    "abc * def",
    "(a + b)",
    "[a = b]",
    "|a + b|",
    "(a + b + c)/2",
    "√(a + b)",
    "x^(a + b)",
    "x_(a + b)",
    "f(a, b)",
  )
  expect broken(text, 20) is none
}

test "a line that starts inside a side or an item ends with it" {
  expect broken("12a + 34b + 56c + 7 = 9", 60) == "12a+34b¦+56c+7¦=9"
  expect broken("12345 = 6, b = 1", 36) == "12345¦=6,¦b=1"
  expect broken("12345 = 6 < 7", 30) == "12345¦=6<7"
}

test "the fewest lines come first, then the fewest breaks at signs, and then at relations" {
  expect broken("a = b + 1234", 29) == "a=b¦+1234"
  expect broken("3x + 5 = 2x - 7", 40) == "3x+5¦=2x−7"
  expect broken("a = b + c", 23) == "a¦=b+c"
  expect broken("a, b = 5", 20) == "a,¦b=5"
  expect broken("a + b + c + d", 30) == "a+b+c¦+d"
}

test "tall terms share a line if the room is too low for the fuller choice" {
  text = "a + 1/2 + 3/4"
  expect broken(text, 35, height: 36) == `a+{1}/{2}¦+{3}/{4}`
  expect broken(text, 35, height: 35) == `a¦+{1}/{2}+{3}/{4}`
  expect broken(text, 35, height: 25) is none
}

test "lines start at the left, with two blank dots between them" {
  drawn = drawing.stacked([row_of("10"), row_of("7")], Map())
  expect drawn.dots()[6..10].map(dots => dots.map(dot => if dot { "#" } else { "." }).join(""))
    == ["###..###.", ".........", ".........", "#####...."]
}

// The rest of this file is a slow model of the rules under "Several lines" in NOTES.md. It tries
// every set of breaks.

fn is_relation(mark: Mark) -> Bool {
  mark is :link(:equal | :about | :unequal | :less | :at_most | :greater | :at_least)
}

fn is_sign(mark: Mark) -> Bool { mark is :link(:plus) | :sign(_) }

fn may_break(before: Mark, after: Mark) -> Bool {
  before is :link(:comma) or is_relation(after) or (is_sign(after) and not is_relation(before))
}

fn all_cuts(row: [Mark]) -> List<List<Row>> {
  var found: List<List<Row>> = [[copy row]]
  for at in 1..row.size {
    if not may_break(row[at - 1], row[at]) { continue }
    for rest in all_cuts(row[at..]) { found.push([copy row[..at]] + rest) }
  }

  found
}

// The lines that don't start the view or an item of its list.
fn continuations(lines: [Row]) -> List<Row> {
  var found = List<Row>()
  for at in 1..lines.size {
    if lines[at - 1].last() is not :link(:comma) { found.push(lines[at]) }
  }

  found
}

fn runs_on(line: [Mark]) -> Bool {
  line[..line.size - 1].has(:link(:comma)) or (is_sign(line[0]) and line.any(is_relation))
}

fn best_cut(row: [Mark], room: Room) -> List<Row>? {
  all_cuts(row)
    .filter(lines => not continuations(lines).any(line => runs_on(line)))
    .filter(lines => drawing.stacked(lines, Map()).fits(room))
    .min_by(
      lines => (
        lines.size,
        continuations(lines).count(line => is_sign(line[0])),
        continuations(lines).count(line => is_relation(line[0])),
        lines.map(line => -line.size),
      )
    )
}

test "the lines are the best of all that the rules allow and the room holds" (seed: u64) {
  var rng = random.new(seed)
  row = row_of(any_notation(edit rng, rng.between(1, 6), outer_forms)) catch _ { return }
  cuts = all_cuts(row)
  for _ in 0..4 {
    // A dot more or less than some cut needs is where the choice changes.
    sample = drawing.stacked(cuts[rng.below(cuts.size)], Map())
    room = Room {
      width: sample.width + rng.between(-1, 2),
      height: sample.height + rng.between(-1, 2),
    }

    expect into_lines(row, Map(), room) == best_cut(row, room)
  }
}

test "any lines can be read back from their cells" (seed: u64) {
  var rng = random.new(seed)
  row = row_of(any_notation(edit rng, rng.between(1, 7), outer_forms)) catch _ { return }
  cuts = all_cuts(row)
  lines = cuts[rng.below(cuts.size)]
  cells = drawing.stacked(lines, Map()).enlarged(1, Room { width: 999, height: 999 })
  expect sight.read_cells(cells) == lines.map(line => written(line)).join("¦")
}
