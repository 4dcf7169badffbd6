fn samples() -> List<Exercise> { exercises.read(exercises.samples).exercises }

fn titles(filter: Filter) -> List<Text> {
  loaded = samples()
  filter.apply(loaded).map(position => loaded[position].title)
}

test "a topic and a shape both have to hold" {
  by_shape = Filter {}.with_shape("fraction containing square root")
  expect titles(by_shape) == ["Quadratic formula", "Rationalize", "Golden ratio", "Bell curve"]
  expect titles(Filter { ..by_shape, topic: "Roots" }) == ["Rationalize", "Golden ratio"]
  expect titles(Filter {}).size == 24
}

test "each choice's count is what choosing it lists" {
  filter = Filter { topic: "Roots" }.with_shape("power")
  loaded = samples()
  for choice in filter.topic_choices(loaded) + filter.shape_choices(loaded) {
    expect choice.count == choice.filter.apply(loaded).size
  }
}

test "the samples have something for each usual shape" {
  expect Filter {}.shape_choices(samples()).all(choice => choice.count > 0)
}

// Loads the lines as a file, and returns the titles that the shape lists.
fn listed(shape: Str, lines: Str) -> Text {
  loaded = exercises.read(lines).exercises
  Filter {}.with_shape(shape).apply(loaded).map(position => loaded[position].title).join(" ")
}

test "a letter before parentheses is one shape, whichever letter it is" {
  lines = "F: f(x) = x^2 + 1\nH: h(t) = t^2 + 1\nG: m g(h + 1)\nK: m k(h + 1)\nM: mgh"
  expect listed(each("f(x)", "h(t)"), lines) == "F H"
  expect listed(each("a(b + 1)", "g(b + 1)"), lines) == "G K"
  expect listed("function", lines) == "F H G K"
}

test "a power after the parentheses is one shape too" {
  expect listed(each("a(x + 1)^2", "f(x + 1)^2"), "A: a(t + 1)^2\nG: g(t + 1)^2") == "A G"
}

// Notation in which each $ takes a letter. The forms put one before parentheses wherever a letter
// can stand, and each @ takes another form.
const lettered_forms = "$(@) $'(@) $_1(@) $_$(@) $(@)^2 $(@)! $^$(@) $^-$(@) sqrt$(@) sin$(@) sin2$(@)$ sin($(@)) sin(2$(@)$) sin^$(@) log_$(@) log_$'(@) $[@] $*(@) @+@ @-2 2$(@)$(@) (@)/$(@) abs(@) $$$$"
const letters: List<Char> = "fgfgakxFθ".char_list()

// With no `names`, every letter is x.
fn lettered_notation(choices: [u8], names: [u8]) -> Text {
  forms = lettered_forms.words().list()
  var text = "@"
  for choice in choices.first_items(4) {
    (before, some(after)) = text.cut('@') else break
    text = "{before}{forms[choice % forms.size]}{after}"
  }

  var named = ""
  for position, char in text.char_list() {
    letter = if names.is_empty() {
      'x'
    } else {
      letters[names[position % names.size] % letters.size]
    }

    named.push_char(if char is '$' | '@' { letter } else { char })
  }

  named
}

// Returns none if the shape is refused.
fn search_result(shape: Str, text: Str) -> Text? {
  listed(shape, "A: {text}") catch _ { none }
}

test "other letters never change what's loaded or found" (
  choices: List<u8>,
  sought: List<u8>,
  names: List<u8>,
  outer: shapes.Kind,
) {
  (plain, renamed) = (lettered_notation(choices, []), lettered_notation(choices, names))
  expect listed("?", "A: {renamed}") == listed("?", "A: {plain}")
  for inner in shapes.Kind.all {
    for words in [inner.name, "{outer.name} with {inner.name}"] {
      expect listed(words, "A: {renamed}") == listed(words, "A: {plain}")
    }
  }

  for example in [choices[..], choices[min(1, choices.size)..], sought.first_items(1)] {
    expected = search_result(lettered_notation(example, []), plain)
    expect search_result(lettered_notation(example, []), renamed) == expected
    expect search_result(lettered_notation(example, names), plain) == expected
  }
}

test "each form is loaded and found under any letter, in an exercise or in a shape" {
  form = each(lettered_forms.words().list())
  letter = each("f", "g", "a", "θ")
  (plain, renamed) = (form.replace("$", "x"), form.replace("$", letter))
  lines = "A: {plain}\nB: {renamed}".replace("@", "y")
  expect listed("?", lines) == if form is "sin$(@)" | "sin2$(@)$" { "" } else { "A B" }

  expected = search_result(plain.replace("@", "?"), plain.replace("@", "y"))
  expect search_result(renamed.replace("@", "?"), plain.replace("@", "y")) == expected
  expect search_result(plain.replace("@", "?"), renamed.replace("@", "y")) == expected
}

test "log10(x) is found as log_10(x) is" {
  lines = "L: log10(x) + log2(8)\nU: log_10(x)\nT: log(10)(x)"
  expect listed(each("log_10(x)", "log10(y)"), lines) == "L U"
}

test "what follows d/dx isn't in its denominator" {
  lines = "A: d/dx (x^2 + 1)\nB: d/dx(x^2+1)\nC: d/(dx(x^2 + 1))"
  expect listed("denominator containing sum", lines) == "C"
  expect listed("d/dt (t^2 + 1)", lines) == "A B"
}

test "a derivative before a dot is searched as neighboring factors" {
  line = "A: d/dx(x^2) * sin x"
  expect listed(each("d/dx (x^2)", "product containing sin", "x^2 sin x"), line) == "A"
}

test "a name finds the samples that give its function a base or a power" {
  expect titles(Filter {}.with_shape("log")) == ["Combine logs"]
  expect titles(Filter {}.with_shape("sin")) == ["Identity", "Half angle"]
  expect titles(Filter {}.with_shape("cos")) == ["Identity", "Law of cosines", "Half angle"]
}

test "log finds any base, unless it's typed with an argument" {
  lines = "A: log_2(x + 3) = 4\nB: log10(x/4)\nC: log x\nD: ln x"
  expect listed("log", lines) == "A B C"
  expect listed("log containing fraction", lines) == "B"
  expect listed("equation containing log", lines) == "A"
  expect listed("log(x)", lines) == "C" and listed("log(?)", lines) == "C"
  expect listed("logarithm", lines) == "A B C D"
}

const sines = """
  E: sin^2 x + cos^2 x = 1
  F: sin(x)^2 + cos(x)^2 = 1
  G: sin 2x
  H: sinh x + arcsin x
  I: sin^-1(x/2)
  """

test "sin finds any power, and no other function" {
  expect listed(each("sin", "sine"), sines) == "E F G I"
  expect listed("sin and cos", sines) == "E F"
  expect listed("sin containing fraction", sines) == "I"
}

// Each row has the names of one function.
const named_functions = """
  sin sine
  cos cosine
  tan tangent
  csc cosec cosecant
  sec secant
  cot cotangent
  sinh
  cosh
  tanh
  csch cosech
  sech
  coth
  arcsin arcsine
  arccos arccosine
  arctan arctangent
  arccsc arccosec arccosecant
  arcsec arcsecant
  arccot arccotangent
  arcsinh arsinh
  arccosh arcosh
  arctanh artanh
  arccsch arccosech arcsch arcosech
  arcsech arsech
  arccoth arcoth
  log
  ln
  exp
  min
  max
  gcd
  lcm
  sqrt √
  cbrt ∛
  abs
  """

// The ways to write a use of a function, with @ for its argument.
fn uses_of(name: Str) -> List<Text> {
  forms = match name {
    "sqrt" | "√" => "$(@) $(@)^2 root(2,@)"
    "cbrt" | "∛" => "$(@) $(@)^2 root(3,@)"
    "abs" => "$(@) $(@)^2 |(@)|"
    _ if ["sine", "secant", "tangent"].any(full => name.ends_with(full)) => ""
    else => "$(@) $[@] $2(@) $(@)^2 $^2(@) $²(@) $^-1(@) $^n(@) $_2(@) $_b^(n+1)(@)"
  }

  // Only after log does a number give a base.
  forms.words()
    .filter(form => name == "log" or form != "$2(@)")
    .map(form => form.replace("$", name))
}

test "each name finds every use of its function, and of no other" {
  rows = named_functions.lines()
  var lines = "", expected = List.filled(rows.size, List<Text>())
  for position, row in rows {
    for use in row.words().list().flat_map(name => uses_of(name)) {
      for text in [use.replace("@", "x"), "1 + e^({use.replace("@", "y/2")})"] {
        lines.add("{text}\n")
        expected[position].push(text)
      }
    }
  }

  loaded = exercises.read(lines).exercises
  for position, row in rows {
    for name in row.words() {
      found = Filter {}.with_shape(name).apply(loaded).map(each => loaded[each].title)
      expect found == expected[position]
    }
  }
}

test "names find functions inside each other, with 'containing' and 'and'" (calls: List<(u8, u8)>) {
  rows = named_functions.lines()
  var text = "@", outermost_first = List<Str>()
  for (row_choice, use_choice) in calls.first_items(4) {
    name = rows[row_choice % rows.size].cut(' ').0
    uses = uses_of(name)
    text = text.replace("@", "1 + {uses[use_choice % uses.size]}")
    outermost_first.push(name)
  }

  line = "A: {text.replace("@", "x")}"
  for outer in outermost_first + ["log", "sin"] {
    for inner in outermost_first + ["ln", "cos"] {
      depth = outermost_first.find(outer)
      has_both = depth is not none and outermost_first.has(inner)
      is_inside = depth is some(at) and outermost_first[at + 1..].has(inner)
      expect (listed("{outer} and {inner}", line) == "A") == has_both
      expect (listed("{outer} containing {inner}", line) == "A") == is_inside
    }
  }
}

test "sin^2 x is found as a power of sin x" {
  expect titles(Filter {}.with_shape("power containing trig")) == ["Identity"]
  expect titles(Filter {}.with_shape("?^2 + ?^2")).has("Identity")

  shape = each("?^2 + ?^2", "square containing trig", "sin^2 x", "sin(x)^2", "sin x")
  expect listed(shape, sines) == "E F"
}

test "a function's power needs no parentheses, and may be an inverse" {
  expect listed("parentheses", sines) == ""
  expect listed(each("sin(?)^-1", "sin^-1 ?"), sines) == "I"
}

// Each @ takes a function with a power.
const power_places = "@ @+@=1 @-@ -@ 2@ @·@ @@ @(y) @(y+1) @[y] @/@ 1/@(y) e^@ e^@(y) √@ ln@ ln(@)(y) (@)^2 |@+1| h(@) d/dx@ log_(@)(y)"
const powers = "2 3 -1 0.5 n f -n n_1 n' pi (n) (n+1) (1/2) 2^k"
const powered_functions = "sin cos arctan ln log log_2 log_b"
const bare_arguments: List<Text> = ["x", "2x", "f", "x_1", "x^2", "pi"]

// There, an argument without parentheses is refused.
fn is_before_group(place: Str) -> Bool { place.contains("@(") or place.contains("@[") }

// Returns the spelling sin(x)^2, and then those with the power on the name.
fn power_spellings(
  function: Str,
  power: Str,
  argument: Str,
  may_be_bare: Bool = true,
) -> List<Text> {
  enclosed: List<Text> = ["{function}({argument})^{power}", "{function}^{power}({argument})"]
  if not may_be_bare or not bare_arguments.has(argument) { return enclosed }
  enclosed + [Text("{function}^{power} {argument}")]
}

test "where a function's power is written never changes what's found" (
  argument_choice: u8,
  calls: List<(u8, u8, u8, u8)>,
  outer: shapes.Kind,
) {
  places = power_places.words().list()
  (functions, exponents) = (powered_functions.words().list(), powers.words().list())
  var usual: Text = bare_arguments[argument_choice % bare_arguments.size]
  var respelled = usual
  for (place_choice, function_choice, power_choice, spelling_choice) in calls.first_items(3) {
    place = places[place_choice % places.size]
    function = functions[function_choice % functions.size]
    power = exponents[power_choice % exponents.size]
    spellings = power_spellings(function, power, respelled, may_be_bare: not is_before_group(place))
    usual = place.replace("@", " {power_spellings(function, power, usual)[0]} ")
    respelled = place.replace("@", " {spellings[spelling_choice % spellings.size]} ")
  }

  lines = "A: {usual}\nB: {respelled}"
  expect listed(usual, lines) == "A B" and listed(respelled, lines) == "A B"
  for inner in shapes.Kind.all {
    for words in [inner.name, "{outer.name} with {inner.name}", "sin with {inner.name}"] {
      expect listed(words, lines) is "A B" | ""
    }
  }
}

test "each spelling of each power is one shape, wherever it stands" {
  place = each(power_places.words().list())
  for power in powers.words() {
    texts = power_spellings("sin", power, "x").map(text => place.replace("@", " {text} "))
    lines = "A: {texts[0]}\nB: {texts[1]}\nC: {texts[2]}"
    (loaded, titles) = if is_before_group(place) {
      (texts[..2], "A B")
    } else {
      (texts[..], "A B C")
    }

    expect exercises.read(lines).problems.size == texts.size - loaded.size
    for shape in loaded + [Text("power with sin"), "base with trig", "(sin ?)^?"] {
      expect listed(shape, lines) == titles
    }

    // The n of sin(x)^n (y) stands before parentheses, and so does that of sin^n(x) (y).
    for shape in ["f(?)", "f'(?)", "function with sum", "sin with number", "parentheses"] {
      expect [titles, ""].has(listed(shape, lines))
    }

    without_parentheses = "D: {texts[0].replace("(y)", " y")}"
    expect loaded.all(
      shape => listed(shape, without_parentheses) == listed(texts[0], without_parentheses)
    )
  }
}

test "a capital doesn't turn a function's name into letters" {
  lines = "C: log x\nR: sqrt(x)\nJ: x y z"
  expect listed(each("Log", "LOG"), lines) == "C"
  expect listed("Sqrt", lines) == "R"
  expect listed("a b c", lines) == "J"
}

test "in an exercise or a longer example, a name with a capital is still letters" {
  lines = "C: log x\nL: Log(x)\nJ: x y z"
  expect listed("log", lines) == "C" and listed("Log(x)", lines) == "L"
  expect listed("L o g", lines) == "L J" and listed("Log x", lines) == "L"
}

// Each bit of `capitals` stands for one letter.
fn capitalized(word: Str, capitals: u8) -> Text {
  var text = ""
  for position, char in word.char_list() {
    letter = "{char}"
    text.add(if (capitals >> (position % 8)) & 1 == 1 { letter.upper_ascii() } else { letter })
  }

  text
}

test "any word or name is the same shape with any capitals, or after an article" (capitals: u8) {
  kinds = shapes.Kind.all.map(kind => kind.name.replace("_", " "))
  for word in kinds + named_functions.words().map(name => Text(name)) {
    for around in ["@", "@ containing x", "fraction with @", "@ and @"] {
      meant = shapes.parse(around.replace("@", word))
      for article in ["", "a ", "The "] {
        typed = "{article}{capitalized(word, capitals)}"
        expect shapes.parse(around.replace("@", typed)) == meant
      }
    }
  }
}

test "coth, arcsec and arcsinh aren't cot, sec and arcsin" {
  lines = "A: coth x\nB: arcsec x\nC: arcsinh x\nD: 1 - sech^2 x"
  expect listed(each("cot", "sec", "arcsin", "product"), lines) == ""
}

test "secant and arcsine find their functions" {
  lines = "A: sec x\nB: arcsin(2x)"
  expect listed("secant", lines) == "A" and listed("arcsine", lines) == "B"
}

test "absinC is ab times a sine" {
  lines = "Area: A = (1/2)absinC"
  expect listed("sin", lines) == "Area" and listed("abs", lines) == ""
}

test "a number finds the same value, however it's written" {
  lines = "A: 0.5x\nB: .5x\nC: 0.50x\nD: 5x\nE: 50x"
  expect listed(each("0.5x", ".5x"), lines) == "A B C" and listed("5.0x", lines) == "D"
}

test "an equation or an inequality contains the sides before its sign in a mixed chain" {
  lines = "G: sqrt x < y = 1\nH: y = 1 < sqrt x\nI: sqrt x = y < 1\nJ: sqrt x < 1"
  expect listed("equation containing root", lines) == "G H I"
  expect listed("inequality containing root", lines) == "G H I J"
}

test "a last ? stands for all the rest of a sum, if that begins with the sign before it" {
  lines = "A: x^2 - 5x + 6 = 0\nB: x^2 - 9 = 0\nC: x^2 + 5x - 6 = 0\nD: x^2 +- 3x + 1 = 0"
  expect listed("x^2 - ? = 0", lines) == "A B"
  expect listed("x^2 +- ? = 0", lines) == "D"
  expect listed("x^2 + ? = 0", lines) == "A B C D"

  roots = "A: sqrt(1 - x^2 - y^2)\nB: sqrt(1 - x^2)\nC: sqrt(1 + x^2 - y^2)"
  expect listed("sqrt(1 - ?)", roots) == "A B"
}

test "an example that ends in - ? contains all the rest of the sum" {
  expect listed("x^2 - ? containing root", "A: x^2 - 5x + sqrt 2\nB: x^2 - 5x + 2") == "A"
}
