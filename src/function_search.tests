// Searches for named functions, however they're written.
import ./exercises
import ./filters { Filter }
import ./kinds { Kind }
import ./searches { finds, listed, titles }
import ./typed_shapes

// A name alone.

test "a name finds the samples that give its function a base or a power" {
  expect titles(Filter {}.with_shape("log")) == ["Combine logs"]
  expect titles(Filter {}.with_shape("sin")) == ["Identity", "Half angle"]
  expect titles(Filter {}.with_shape("cos")) == ["Identity", "Law of cosines", "Half angle"]
}

test "log finds any base, unless it's typed with an argument" {
  lines = "A: log_2(x + 3) = 4\nB: log10(x/4)\nC: log x\nD: ln x"
  expect listed("log", lines) == "A B C"
  expect listed("log containing fraction", lines) == "B"
  expect listed("equation containing log", lines) == "A"
  expect listed("log(x)", lines) == "C" and listed("log(?)", lines) == "C"
  expect listed("logarithm", lines) == "A B C D"
}

test "log10(x) is found as log_10(x) is" {
  lines = "L: log10(x) + log2(8)\nU: log_10(x)\nT: log(10)(x)"
  expect listed(each("log_10(x)", "log10(y)"), lines) == "L U"
}

expect finds("log#(?)", "log_2(x + 1)") and not finds("log#(?)", "log(2)(x)")

const sines = """
  E: sin^2 x + cos^2 x = 1
  F: sin(x)^2 + cos(x)^2 = 1
  G: sin 2x
  H: sinh x + arcsin x
  I: sin^-1(x/2)
  """

test "sin finds any power, and no other function" {
  expect listed(each("sin", "sine"), sines) == "E F G I"
  expect listed("sin and cos", sines) == "E F"
  expect listed("sin containing fraction", sines) == "I"
}

test "coth, arcsec and arcsinh aren't cot, sec and arcsin" {
  lines = "A: coth x\nB: arcsec x\nC: arcsinh x\nD: 1 - sech^2 x"
  expect listed(each("cot", "sec", "arcsin", "product"), lines) == ""
}

test "secant and arcsine find their functions" {
  lines = "A: sec x\nB: arcsin(2x)"
  expect listed("secant", lines) == "A" and listed("arcsine", lines) == "B"
}

test "absinC is ab times a sine" {
  lines = "Area: A = (1/2)absinC"
  expect listed("sin", lines) == "Area" and listed("abs", lines) == ""
}

// Each row has the names of one function.
const named_functions = """
  sin sine
  cos cosine
  tan tangent
  csc cosec cosecant
  sec secant
  cot cotangent
  sinh
  cosh
  tanh
  csch cosech
  sech
  coth
  arcsin arcsine
  arccos arccosine
  arctan arctangent
  arccsc arccosec arccosecant
  arcsec arcsecant
  arccot arccotangent
  arcsinh arsinh
  arccosh arcosh
  arctanh artanh
  arccsch arccosech arcsch arcosech
  arcsech arsech
  arccoth arcoth
  log
  ln
  exp
  min
  max
  gcd
  lcm
  sqrt √
  cbrt ∛
  abs
  """

// The ways to write a use of a function, with @ for its argument.
fn uses_of(name: Str) -> List<Text> {
  forms = match name {
    "sqrt" | "√" => "$(@) $(@)^2 root(2,@)"
    "cbrt" | "∛" => "$(@) $(@)^2 root(3,@)"
    "abs" => "$(@) $(@)^2 |(@)|"
    _ if ["sine", "secant", "tangent"].any(full => name.ends_with(full)) => ""
    else => "$(@) $[@] $2(@) $(@)^2 $^2(@) $²(@) $^-1(@) $^n(@) $_2(@) $_b^(n+1)(@)"
  }

  // Only after log does a number give a base.
  forms.words()
    .filter(form => name == "log" or form != "$2(@)")
    .map(form => form.replace("$", name))
}

test "each name finds every use of its function, and of no other" {
  rows = named_functions.lines()
  var lines = "", expected = List.filled(rows.size, List<Text>())
  for position, row in rows {
    for use in row.words().list().flat_map(name => uses_of(name)) {
      for text in [use.replace("@", "x"), "1 + e^({use.replace("@", "y/2")})"] {
        lines.add("{text}\n")
        expected[position].push(text)
      }
    }
  }

  loaded = exercises.read(lines).exercises
  for position, row in rows {
    for name in row.words() {
      found = Filter {}.with_shape(name).apply(loaded).map(each => loaded[each].title)
      expect found == expected[position]
    }
  }
}

test "trig finds the six functions with their inverse and hyperbolic forms, and no other" {
  name = each(named_functions.words().list())
  is_trig = ["sin", "cos", "tan", "sec", "csc", "cot"].any(stem => name.contains(stem))
  for use in uses_of(name) { expect finds("trig", use.replace("@", "x")) == is_trig }
}

test "names find functions inside each other, with 'containing' and 'and'" (calls: List<(u8, u8)>) {
  rows = named_functions.lines()
  var text = "@", outermost_first = List<Str>()
  for (row_choice, use_choice) in calls.first_items(4) {
    name = rows[row_choice % rows.size].cut(' ').0
    uses = uses_of(name)
    text = text.replace("@", "1 + {uses[use_choice % uses.size]}")
    outermost_first.push(name)
  }

  line = "A: {text.replace("@", "x")}"
  for outer in outermost_first + ["log", "sin"] {
    for inner in outermost_first + ["ln", "cos"] {
      depth = outermost_first.find(outer)
      has_both = depth is not none and outermost_first.has(inner)
      is_inside = depth is some(at) and outermost_first[at + 1..].has(inner)
      expect (listed("{outer} and {inner}", line) == "A") == has_both
      expect (listed("{outer} containing {inner}", line) == "A") == is_inside
    }
  }
}

// Capitals.

test "a capital doesn't turn a function's name into letters" {
  lines = "C: log x\nR: sqrt(x)\nJ: x y z"
  expect listed(each("Log", "LOG"), lines) == "C"
  expect listed("Sqrt", lines) == "R"
  expect listed("a b c", lines) == "J"
}

test "in an exercise or a longer example, a name with a capital is still letters" {
  lines = "C: log x\nL: Log(x)\nJ: x y z"
  expect listed("log", lines) == "C" and listed("Log(x)", lines) == "L"
  expect listed("L o g", lines) == "L J" and listed("Log x", lines) == "L"
}

// Each bit of `capitals` stands for one letter.
fn capitalized(word: Str, capitals: u8) -> Text {
  var text = ""
  for position, char in word.char_list() {
    letter = "{char}"
    text.add(if (capitals >> (position % 8)) & 1 == 1 { letter.upper_ascii() } else { letter })
  }

  text
}

test "any word or name is the same shape with any capitals, or after an article" (capitals: u8) {
  kinds = Kind.all.map(kind => kind.name.replace("_", " "))
  for word in kinds + named_functions.words().map(name => Text(name)) {
    for around in ["@", "@ containing x", "fraction with @", "@ and @"] {
      meant = typed_shapes.parse(around.replace("@", word))
      for article in ["", "a ", "The "] {
        typed = "{article}{capitalized(word, capitals)}"
        expect typed_shapes.parse(around.replace("@", typed)) == meant
      }
    }
  }
}

// A function's power.

test "sin^2 x is found as a power of sin x" {
  expect titles(Filter {}.with_shape("power containing trig")) == ["Identity"]
  expect titles(Filter {}.with_shape("?^2 + ?^2")).has("Identity")

  shape = each("?^2 + ?^2", "square containing trig", "sin^2 x", "sin(x)^2", "sin x")
  expect listed(shape, sines) == "E F"
}

test "a function's power needs no parentheses, and may be an inverse" {
  expect listed("parentheses", sines) == ""
  expect listed(each("sin(?)^-1", "sin^-1 ?"), sines) == "I"
}

// Each @ takes a function with a power.
const power_places = "@ @+@=1 @-@ -@ 2@ @·@ @@ @(y) @(y+1) @[y] @/@ 1/@(y) e^@ e^@(y) √@ ln@ ln(@)(y) (@)^2 |@+1| h(@) d/dx@ log_(@)(y)"
const powers = "2 3 -1 0.5 n f -n n_1 n' pi (n) (n+1) (1/2) 2^k"
const powered_functions = "sin cos arctan ln log log_2 log_b"
const bare_arguments: List<Text> = ["x", "2x", "f", "x_1", "x^2", "pi"]

// There, an argument without parentheses is refused.
fn is_before_group(place: Str) -> Bool { place.contains("@(") or place.contains("@[") }

// Returns the spelling sin(x)^2, and then those with the power on the name.
fn power_spellings(
  function: Str,
  power: Str,
  argument: Str,
  may_be_bare: Bool = true,
) -> List<Text> {
  enclosed: List<Text> = ["{function}({argument})^{power}", "{function}^{power}({argument})"]
  if not may_be_bare or not bare_arguments.has(argument) { return enclosed }
  enclosed + [Text("{function}^{power} {argument}")]
}

test "where a function's power is written never changes what's found" (
  argument_choice: u8,
  calls: List<(u8, u8, u8, u8)>,
  outer: Kind,
) {
  places = power_places.words().list()
  (functions, exponents) = (powered_functions.words().list(), powers.words().list())
  var usual: Text = bare_arguments[argument_choice % bare_arguments.size]
  var respelled = usual
  for (place_choice, function_choice, power_choice, spelling_choice) in calls.first_items(3) {
    place = places[place_choice % places.size]
    function = functions[function_choice % functions.size]
    power = exponents[power_choice % exponents.size]
    spellings = power_spellings(function, power, respelled, may_be_bare: not is_before_group(place))
    usual = place.replace("@", " {power_spellings(function, power, usual)[0]} ")
    respelled = place.replace("@", " {spellings[spelling_choice % spellings.size]} ")
  }

  lines = "A: {usual}\nB: {respelled}"
  expect listed(usual, lines) == "A B" and listed(respelled, lines) == "A B"
  for inner in Kind.all {
    for words in [inner.name, "{outer.name} with {inner.name}", "sin with {inner.name}"] {
      expect listed(words, lines) is "A B" | ""
    }
  }
}

test "each spelling of each power is one shape, wherever it stands" {
  place = each(power_places.words().list())
  for power in powers.words() {
    texts = power_spellings("sin", power, "x").map(text => place.replace("@", " {text} "))
    lines = "A: {texts[0]}\nB: {texts[1]}\nC: {texts[2]}"
    (loaded, titles) = if is_before_group(place) {
      (texts[..2], "A B")
    } else {
      (texts[..], "A B C")
    }

    expect exercises.read(lines).problems.size == texts.size - loaded.size
    for shape in loaded + [Text("power with sin"), "base with trig", "(sin ?)^?"] {
      expect listed(shape, lines) == titles
    }

    // The n of sin(x)^n (y) stands before parentheses, and so does that of sin^n(x) (y).
    for shape in ["f(?)", "f'(?)", "function with sum", "sin with number", "parentheses"] {
      expect [titles, ""].has(listed(shape, lines))
    }

    without_parentheses = "D: {texts[0].replace("(y)", " y")}"
    expect loaded.all(
      shape => listed(shape, without_parentheses) == listed(texts[0], without_parentheses)
    )
  }
}
