fn listed(contents: [u8]) -> List<Text> {
  read(contents).exercises.map(found => "{found.topic}/{found.title}/{found.notation}")
}

test "headings give topics, and a bare formula is its own title" {
  expect listed("x + 1\n\n## Roots\n// later\n Easy : sqrt 4 \n#3: y\n")
    == ["No topic/x + 1/x + 1", "Roots/Easy/sqrt 4", "Roots/#3/y"]
}

expect listed("#2D shapes\nA: pi r^2") == ["2D shapes/A/pi r^2"]

test "line endings and a byte-order mark don't matter" {
  end = each("\n", "\r\n", "\r")
  expect listed("\u{feff}# Sums{end}A: 1 + 1{end}B: 2") == ["Sums/A/1 + 1", "Sums/B/2"]
}

test "a bad line is reported, and the others are kept" {
  sheet = read("One: 1\nÉté: (x + 1\nThree: 3")
  expect sheet.exercises.map(found => found.title) == ["One", "Three"]
  expect sheet.problems.map(problem => problem.text()) == ["line 2, column 12: a ) is missing here"]
}

test "a byte that isn't UTF-8 spoils only a formula that it's in" {
  sheet = read(concat(["caf", [0xe9], ": 1\n2 ", [0xd7], " 3"]))
  expect sheet.exercises.size == 1 and sheet.problems is [Problem { line: 2, column: 3, .. }]
}

expect read(samples).problems.is_empty() and read(samples).exercises.size == 24
