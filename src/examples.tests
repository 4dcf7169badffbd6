import random { Rng }
import ./helpers { any_notation }
import ./notation
import ./searches { finds, listed }
import ./shape_model
import ./typed_shapes

test "an example finds the same structure under other names" {
  expect finds("a^2 - b^2", each("x^2-y^2", "1/(θ² − (z)²)", "1 + p^2 - q^2 + 5"))
  expect not finds("a^2 - b^2", each("x^2 + y^2", "x^2 - y^3", "x^2 - 9^2", "x^2 - y^2 z"))
  expect finds("2ab", "2 * x y") and finds("f(x)", "g(t)")
  expect not finds("sqrt(a + b)", "sqrt(a + b + c)") and not finds("x", "pi")
}

test "an example's order counts, but not whether a letter is repeated" {
  expect finds("x + x", "a + b") and finds("x < 1", "0 < y < 1")
  expect not finds("x^2 + 1", "1 + x^2")
}

test "? stands for any part, and # for any number" {
  expect finds("?/sqrt(?)", "(a + 1)/sqrt(b - 2)") and finds("sqrt(a + ?)", "sqrt(x + 1 + 2)")
  expect finds("x^2 + #x + #", "t^2 + 5t + 6 = 0") and not finds("x^2 + #x + #", "t^2 + bt + c")
  expect finds("sin", "2 sin(x + 1)") and not finds("sin", "cos x")
  expect finds("cosine", "cos(2x)") and finds("square roots", "sqrt 2")
}

// Numbers.

test "a number finds the same value, however it's written" {
  lines = "A: 0.5x\nB: .5x\nC: 0.50x\nD: 5x\nE: 50x"
  expect listed(each("0.5x", ".5x"), lines) == "A B C" and listed("5.0x", lines) == "D"
}

test "an example's digits go by value, but no other spelling of a value is found" {
  expect finds("x^2", "x^2.0") and not finds("square", "x^2.0")
  expect not finds("sqrt", "x^(1/2)") and not finds("exp", "e^x") and not finds("0.5", "1/2")
}

// Ways to write the digits with this many of them after the point.
fn number_spellings(digits: Str, places: Size) -> List<Text> {
  padded = digits.pad_start(places, '0')
  (whole, part) = (padded[..padded.size - places], padded[padded.size - places..])
  ["", "0", "00"].flat_map(before => ["", "0", "00"].map(after => {
    "{before}{whole}.{part}{after}".trim_suffix(".")
  }))
}

test "a number finds exactly the numbers of its value" {
  // The long ones are too close together for a float to tell apart.
  long = "9".repeat(30)
  values: List<(Text, Size)> = [
    ("0", 0),
    ("1", 0),
    ("10", 0),
    ("100", 0),
    ("1", 1),
    ("1", 2),
    ("11", 1),
    ("101", 2),
    ("101", 1),
    ("{long}1", 0),
    ("{long}2", 0),
    (long, 30),
    ("{long}1", 31),
  ]
  (sought, around) = (each(0..values.size), each("@", "y^@ + 1"))
  for typed in number_spellings(values[sought].0, values[sought].1) {
    shape = typed_shapes.parse(around.replace("@", typed))
    for position, (digits, places) in values {
      for text in number_spellings(digits, places) {
        found = shape.is_in(notation.parse(around.replace("@", text)).searched)
        expect (typed, text, found) == (typed, text, position == sought)
      }
    }
  }
}

// How far a match goes along a chain.

test "neighbors are found across parentheses around the last terms or factors" {
  expect finds("a + (b + c)", "x + y + z + 1") and finds("a + (b + c)", "x + (y + z) + 1")
  expect finds("a + 1", "x + (1 + y)") and finds("#a", "2(xy)")
  expect not finds("sqrt(a + 1)", "sqrt(x + (1 + y))") and not finds("a(2b)", "x(2yz)")
}

test "only the whole of an example may match part of a longer chain" {
  around =
    each("(@)/2", "2/(@)", "(@)^2", "e^(@)", "-(@)", "|@|", "sin(@)", "(@)=1", "1=(@)", "h(@)")
  (short, long) = each(("x + 1", "x + 1 + y"), ("2x", "2xy"))
  expect finds(short, around.replace("@", long))
  expect finds(around.replace("@", short), around.replace("@", short))
  expect not finds(around.replace("@", short), around.replace("@", long))
}

test "parentheses around earlier terms make them one term" {
  expect finds("? + 1", "(x + y) + 1") and not finds("a + b + 1", "(x + y) + 1")
  expect not finds("(a + b) + 1", "x + y + 1") and finds("(a + b) + c", "(x + y) + z")
  expect not finds("abc", "(xy)z") and finds("(ab)c", "(xy)z")
}

test "an example contains only what it matches" {
  expect not finds("f(?) with root", each("sqrt h(t)", "h(t) sqrt t", "h(t)^sqrt 2"))
  expect finds("f(?) with root", each("h(sqrt t)^2", "h(t) k(sqrt t) y", "h(t)^k(sqrt t)"))
  expect not finds("?^2 + ?^2 with trig", each("x^2 + y^2 + sin z", "sin z + x^2 + y^2"))
  expect finds("?^2 + ?^2 with trig", "x^2 + y^2 + sin^2 z + 1")
  expect finds("1 + ? with root", "1 + y + sqrt z")
}

test "a last ? stands for all the rest of a sum, if that begins with the sign before it" {
  lines = "A: x^2 - 5x + 6 = 0\nB: x^2 - 9 = 0\nC: x^2 + 5x - 6 = 0\nD: x^2 +- 3x + 1 = 0"
  expect listed("x^2 - ? = 0", lines) == "A B"
  expect listed("x^2 +- ? = 0", lines) == "D"
  expect listed("x^2 + ? = 0", lines) == "A B C D"

  roots = "A: sqrt(1 - x^2 - y^2)\nB: sqrt(1 - x^2)\nC: sqrt(1 + x^2 - y^2)"
  expect listed("sqrt(1 - ?)", roots) == "A B"
}

test "an example that ends in - ? contains all the rest of the sum" {
  expect listed("x^2 - ? containing root", "A: x^2 - 5x + sqrt 2\nB: x^2 - 5x + 2") == "A"
}

test "-? by itself isn't the rest of a sum" {
  expect finds("-? = 0", "-x = 0") and not finds("-? = 0", "-x + 1 = 0")
}

// Comparisons with the model.

// With few forms and ends, an example often nearly matches.
const chain_forms =
  "@+@ @+@ @-@ @+@+@ @+(@) (@)+@ @*@ @@ @(@) @[@] (@) @<@ @=@ @,@ √(@) (@)^2 x(@)^2 e^x'(@)"

const chain_ends = "x y 1 2"

const edits =
  "? ? ? # # z 2 2.0 01 0.50 + - * < (?) ?+? ?? z+? (z+?) (z?) -? z-? (z-?) (-?)".words().list()

// Some of the exercise's words in a row, with a few of them changed or left out.
fn example_from(edit rng: Rng, text: Str) -> Text {
  words = text.words().list()
  start = rng.below(words.size)
  var kept = copy words[start..rng.between(start + 1, words.size)]
  for _ in 0..rng.below(3) {
    at = rng.below(kept.size)
    if rng.chance(0.4) { kept.remove_range(at, rng.between(at, kept.size - 1)) }
    kept[at] = edits[rng.below(edits.size)]
  }

  kept.join(" ")
}

// Returns what the two agreed on, for each example.
fn compare_with_model(seed: u64) -> List<Bool> {
  var rng = random.new(seed), answers = List<Bool>(), disputed = List<Text>()
  for text in [any_notation(edit rng, 5), any_notation(edit rng, 6, chain_forms, chain_ends)] {
    exercise = notation.parse(text).searched catch _ { continue }
    for turn in 0..30 {
      typed = if turn < 20 {
        example_from(edit rng, text)
      } else {
        any_notation(edit rng, 1 + turn % 2, chain_forms, "x ? ? #")
      }

      example = notation.parse(typed).searched catch _ { continue }
      expected = shape_model.finds(example, exercise)
      if typed_shapes.parse(typed).is_in(exercise) != expected {
        disputed.push("{typed} in {text} should be {expected}")
      }

      contents = shape_model.contents(example, exercise)
      for number in ["1", "2"] {
        if typed_shapes.parse("{typed} containing {number}").is_in(exercise)
            != contents.has(number) {
          disputed.push("{typed} containing {number} in {text} should be {contents.has(number)}")
        }
      }

      answers.push(expected)
    }
  }

  expect disputed == []
  answers
}

test "an example finds just what the model does" (seed: u64) { _ = compare_with_model(seed) }

test "the comparison with the model has many of each answer" {
  var answers = List<Bool>()
  for seed in 0..200 { answers.append(compare_with_model(u64(seed))) }
  expect answers.count(found => found) > 1000 and answers.count(found => not found) > 1000
}

// Every chain of this many ends, with parentheses around any runs of them.
fn chains(count: Int, ends: [Str], link: Str) -> List<Text> {
  if count == 1 { return ends.map(end => Text(end)) }

  var found = List<Text>()
  for taken in 1..count {
    for first in chains(taken, ends, link) {
      start = if taken == 1 { "{first}{link}" } else { "({first}){link}" }
      for rest in chains(count - taken, ends, link) {
        found.push("{start}{rest}")
        if count - taken > 1 { found.push("{start}({rest})") }
      }
    }
  }

  found
}

// Each way to put a sign for each $.
fn with_each_sign(text: Str) -> List<Text> {
  (before, some(after)) = text.cut('$') else return [text]
  with_each_sign(after).flat_map(rest => ["+", "-", "±"].map(sign => "{before}{sign}{rest}"))
}

fn with_last_as_7(sum: Str) -> Text {
  (before, after) = sum.cut_last('y')
  "{before}7{after else ""}"
}

test "each grouping of a short chain finds just the groupings that the model does" {
  (link, around) = (each("+", " ", "<"), each("@", "√(@)"))
  texts = [2, 3, 4, 5].flat_map(count => chains(count, ["y"], link))
  exercises = texts.map(text => notation.parse(around.replace("@", text)).searched)
  for chain in chains(each(2, 3, 4), ["x", "?"], link) {
    typed = around.replace("@", chain)
    (shape, example) = (typed_shapes.parse(typed), notation.parse(typed).searched)
    disputed = exercises.find_where(
      exercise => shape.is_in(exercise) != shape_model.finds(example, exercise)
    )
    expect disputed.map(at => "{chain} in {texts[at]}") == none
  }
}

test "each grouping of a short chain contains just the pieces that the model says" {
  (link, count) = (each("+", "*", "<"), each(3, 4, 5))
  examples = [2, 3].flat_map(size => chains(size, ["#", "1", "?"], link))
  for chain in chains(count, ["@"], link) {
    var text = ""
    for position, part in chain.split('@').list() {
      text.add(if position == 0 { "{part}" } else { "{position}{part}" })
    }

    exercise = notation.parse(text).searched
    for typed in examples {
      contents = shape_model.contents(notation.parse(typed).searched, exercise)
      for number in 1..=count {
        found = typed_shapes.parse("{typed} containing {number}").is_in(exercise)
        expect (typed, text, number, found) == (typed, text, number, contents.has("{number}"))
      }
    }
  }
}

test "with any signs, each grouping of a short sum finds and contains what the model says" {
  around = each("@", "√(@)", "@ = 0")
  sums = [2, 3, 4].flat_map(count => chains(count, ["y"], " $ ")).map(sum => with_last_as_7(sum))
  texts = sums.flat_map(sum => with_each_sign(sum)).map(sum => around.replace("@", sum))
  for example in with_each_sign(
    each("x $ ?", "x $ (?)", "? $ ?", "x $ x $ ?", "x $ (x $ ?)", "x $ ? $ ?", "$ ?", "x = $ ?")
  ) {
    typed = around.replace("@", example)
    (shape, container) = (typed_shapes.parse(typed), typed_shapes.parse("{typed} containing 7"))
    sought = notation.parse(typed).searched
    for text in texts {
      exercise = notation.parse(text).searched
      expect (typed, text, shape.is_in(exercise))
        == (typed, text, shape_model.finds(sought, exercise))
      expect (typed, text, container.is_in(exercise))
        == (typed, text, shape_model.contents(sought, exercise).has("7"))
    }
  }
}
