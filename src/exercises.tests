fn listed(contents: [u8]) -> List<Text> {
  read(contents).exercises.map(found => "{found.topic}/{found.title}/{found.notation}")
}

test "headings give topics, and a bare formula is its own title" {
  expect listed("x + 1\n\n## Roots\n// later\n Easy : sqrt 4 \n#3: y\n")
    == ["No topic/x + 1/x + 1", "Roots/Easy/sqrt 4", "Roots/#3/y"]
}

test "# and a digit with no colon is reported, and isn't a topic" {
  contents = "# Algebra\n#3 x + 1\n#4: x + 2\n#2D shapes\nA: y\n# 2D shapes\nB: pi r^2"
  expect listed(contents) == ["Algebra/#4/x + 2", "Algebra/A/y", "2D shapes/B/pi r^2"]

  problems = read(contents).problems
  expect problems.map(problem => problem.line) == [2, 4]
  expect problems.all(
    problem => problem.message.contains("#3:") and problem.message.contains("# 3")
  )
}

test "line endings and a byte-order mark don't matter" {
  end = each("\n", "\r\n", "\r")
  expect listed("\u{feff}# Sums{end}A: 1 + 1{end}B: 2") == ["Sums/A/1 + 1", "Sums/B/2"]
}

test "a bad line is reported, and the others are kept" {
  sheet = read("One: 1\nÉté: (x + 1\nThree: 3")
  expect sheet.exercises.map(found => found.title) == ["One", "Three"]
  expect sheet.problems.map(problem => problem.text()) == ["line 2, column 12: a ) is missing here"]
}

test "a byte that isn't UTF-8 spoils only a formula that it's in" {
  sheet = read(concat(["caf", [0xe9], ": 1\n2 ", [0xd7], " 3"]))
  expect sheet.exercises.size == 1 and sheet.problems is [Problem { line: 2, column: 3, .. }]
}

expect read(samples).problems.is_empty() and read(samples).exercises.size == 24

// What becomes of a line. A loaded one has its title and its notation, as `listed` writes them.
type Fate = skipped | topic(Text) | loaded(Text) | reported

const fates: List<(Text, Fate)> = [
  ("", :skipped),
  (" \t\u{a0}", :skipped),
  ("//", :skipped),
  (" // A: x + 1", :skipped),
  ("# Roots", :topic("Roots")),
  (" ## Week 2: sums ##", :topic("Week 2: sums")),
  ("# 3: x", :topic("3: x")),
  ("# 2D shapes", :topic("2D shapes")),
  ("##2D shapes", :topic("2D shapes")),
  ("#", :topic("No topic")),
  ("x", :loaded("x/x")),
  ("\u{a0}2 + # ", :loaded("2 + #/2 + #")),
  (": y", :loaded("y/y")),
  (" #10b: x^2", :loaded("#10b/x^2")),
  ("No. #4 // hard: z", :loaded("No. #4 // hard/z")),
  ("/ 2", :reported),
  ("x // later", :reported),
  ("#3:", :reported),
  ("#0", :reported),
  ("#2D shapes", :reported),
  (" \t#19. x + 1", :reported),
  ("Ratio: 1:2", :reported),
]

const line_ends = ["\n", "\r\n", "\r", "\u{b}", "\u{2028}", "\u{2029}"]

test "each line of a file is loaded under its topic, reported by its number, or meant to be skipped" (
  choices: List<u8>,
  has_final_line_end: Bool,
) {
  var lines = List<Text>(), topic = "No topic", loaded = List<Text>(), reported = List<Int>()
  for (line, fate) in choices.first_items(20).map(choice => fates[choice % fates.size]) + fates {
    lines.push(line)
    match fate {
      :skipped => {}
      :topic(name) => topic = name
      :loaded(exercise) => loaded.push("{topic}/{exercise}")
      :reported => reported.push(lines.size)
    }
  }

  if has_final_line_end { lines.push("") }
  for end in line_ends {
    expect listed(lines.join(end)) == loaded
    expect read(lines.join(end)).problems.map(problem => problem.line) == reported
  }
}

test "a word processor's line break doesn't hide an exercise in the line before it" {
  end = each("\u{b}", "\u{2028}", "\u{2029}")
  expect listed("# Sums{end}A: 1 + 1\n// later{end}x{end}y")
    == ["Sums/A/1 + 1", "Sums/x/x", "Sums/y/y"]
}

test "24 ÷ 4(3) is reported, as 24/4(3) is" {
  expect read("24/4(3)\n24 ÷ 4(3)").problems.map(problem => problem.line) == [1, 2]
}

test "a page break doesn't hide an exercise in the heading before it" {
  expect listed("# Sums\u{c}A: 1 + 1") == ["Sums/A/1 + 1"]
}

test "all of Unicode's white space ends a line, except for tabs and spaces" {
  for code in 0..=0x3000 {
    char = Char.of(u32(code)) else panic("these are below the surrogates")
    if not unicode.trim("{char}").is_empty() { continue }

    stays_on_line = char == '\t' or unicode.category(char).label == "Zs"
    expect read("// later{char}x").exercises.is_empty() == stays_on_line
  }
}

test "a function's argument that may go on is reported, and not cut short" {
  text = each(
    "sin pi/6",
    "cos 2pi / 3",
    "ln x ÷ 2",
    "sin^2 x/2",
    "y = 3cos 2(x - 30°)",
    "ln h(x)",
    "ln f(x)",
    "log_2 x [x + 1]",
    "sin x (1 + cos x)",
  )
  expect read("A: x\nB: {text}").problems is [Problem { line: 2, message, .. }]
    and message.starts_with("this can be read two ways")
}
