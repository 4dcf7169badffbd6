import random
import ./helpers { all_places, any_notation, nested_forms, notations, shown_tree }

fn outline(part: Formula) -> Text {
  match part {
    :atom(atom) => atom.spelling()
    :signed(sign, operand) => "{sign.name}({outline(operand)})"
    :chain(link, first, rest) => "{link.name}({outline(first)} {outline(rest)})"
    :wrapped(wrapper, inner) => "{wrapper.name}({outline(inner)})"
    :pair(pairing, first, second) => "{pairing.name}({outline(first)} {outline(second)})"
  }
}

fn tree(text: Str) -> Text { outline(shown_tree(text)) }

test "a subtracted term carries its own sign" {
  expect tree("a - b - c") == "plus(a plus(minus(b) minus(c)))"
  expect tree("a - (b - c)") == "plus(a minus(parentheses(plus(b minus(c)))))"
  expect tree("5 + -3") == tree("5 + (-3)")
}

test "powers bind tightest, and group to the right" {
  expect tree("-2x^2") == "minus(beside(2 power(x 2)))"
  expect tree("a^b^c") == "power(a power(b c))"
  expect tree("e^-x y") == "beside(power(e minus(x)) y)"
  expect tree("x_1^2") == "power(subscript(x 1) 2)"
  expect tree("sqrt(x)^2") == "power(square_root(x) 2)"
}

test "a product is one chain, with or without its dots" {
  expect tree("2x * 3y") == "beside(2 times(x beside(3 y)))"
  expect tree("2 * -x * -y") == tree("2 * (-x) * (-y)")
}

test "a slash takes the factors that stand side by side" {
  expect tree("-b/2a") == "minus(fraction(b beside(2 a)))"
  expect tree("dy/dx") == "fraction(beside(d y) beside(d x))"
  expect tree("1/2*3/4") == "times(fraction(1 2) fraction(3 4))"
  expect tree("a/b/c") == "fraction(fraction(a b) c)"
  expect tree("3/4 ÷ 1/2") == "fraction(fraction(3 4) fraction(1 2))"
  expect tree("8 ÷ 2 × 4") == "times(fraction(8 2) 4)"
}

test "functions, roots and absolute values" {
  expect tree("sin 2x cos x") == "beside(call(sin beside(2 x)) call(cos x))"
  expect tree("sin^2(x)") == "call(power(sin 2) x)"
  expect tree("log_2 8") == "call(subscript(log 2) 8)"
  expect tree("f'(x, y)") == "call(prime(f) comma(x y))"
  expect tree("2cbrt(x)") == "times(2 root(3 x))"
  expect tree("root(n, x + 1)") == "root(n plus(x 1))"
  expect tree("||a| - 1||b|") == tree("abs(abs(a) - 1) abs(b)")
}

test "her own parentheses are kept, unless the layout takes over their job" {
  expect tree("2 + (3 + 4)") == "plus(2 parentheses(plus(3 4)))"
  expect tree("(a + b)/(c)^(d + 1)") == "fraction(plus(a b) power(parentheses(c) plus(d 1)))"
}

test "what could be read two ways is refused" {
  expect shown_tree(
    each("1/2x", "4/3 pi r^3", "2*-1/2x", "6/2(1+2)", "n/2(a+b)^2", "2 1/2", "x2")
  ) fails Mistake { .. }
}

test "one division of factors is read or refused alike, with either sign" {
  (above, around) = (each("6", "n", "12x", "(a + b)", "x^2"), each(surroundings))
  for first in ["2", "x", "(2)", "2^3"] {
    for rest in ["", "y", "(1 + 2)", "(y)^2", "[y]", "sin y", "* y"] {
      text = around.replace("@", "+ {above} / {first} {rest}")
      expect outline_or_refusal(tokens.split(text.replace(" / ", " ÷ ")), is_for_search: false)
        == outline_or_refusal(tokens.split(text), is_for_search: false)
    }
  }
}

test "a mistake says what's wrong, and where" {
  expect shown_tree("(x + 1") fails Mistake { message: "a ) is missing here", offset: 6 }
  expect shown_tree("x + 1)") fails Mistake { message: "this closes nothing", offset: 5 }
  expect shown_tree("x + * 1") fails Mistake { offset: 4, .. }
  expect shown_tree(
    each("", "sin", "x^", "[x)", "|x", "root(2)", "root(2, x, y)", "2_3")
  ) fails Mistake { .. }
}

test "the deepest formulas are read, and a longer one is refused" {
  _ = shown_tree("(".repeat(999) + "-x" + ")".repeat(999))
  _ = shown_tree(each("sqrt ", "sin ", "-", "x").repeat(1999) + "x")
  expect shown_tree("(".repeat(2000)) fails Mistake { offset: 2000, .. }
  expect shown_tree("x".repeat(2001)) fails Mistake { offset: 2000, .. }
}

const spellings = [
  "x", "f", "2", "(", ")", "[", "]", "|", "+", "-", "*", "/", "^", "_", ",", "=", "!", "'", "sin",
  "sqrt", "root", "÷", "log", "log2", "log2(", "d", "d^", "/d", "d/dx",
]

test "any symbols are read or refused, without a panic" (choices: List<u8>) {
  text = choices.map(choice => spellings[choice % spellings.size]).join(" ")
  _ = shown_tree(text) catch mistake { expect mistake.offset <= text.char_count() }
}

fn value(part: Formula) -> F64 {
  match part {
    :atom(:number(digits)) => digits.to_float() else panic("a number is digits")
    :signed(:minus, operand) => -value(operand)
    :chain(:plus, first, rest) => value(first) + value(rest)
    :chain(:times, first, rest) => value(first) * value(rest)
    :wrapped(:parentheses, inner) => value(inner)
    :pair(:fraction, above, below) => value(above) / value(below)
    else => panic("the test writes only arithmetic")
  }
}

// Powers of two keep all of this arithmetic exact.
test "arithmetic has the value that a calculator gives it" (keys: List<(u8, u8)>) {
  var text = "1", total = 0.0, term = 1.0
  for (operator_choice, number_choice) in keys.first_items(12) {
    operator = ["+", "-", "*", "/"][operator_choice % 4]
    number = [2.0, 4.0, 0.5, -2.0, -1.0][number_choice % 5]
    text.add(" {operator} {number}")
    match operator {
      "+" => (total, term) = (total + term, number)
      "-" => (total, term) = (total + term, -number)
      "*" => term *= number
      else => term /= number
    }
  }

  expect value(shown_tree(text)) == total + term
}

// Each has a place for a product.
const surroundings = ["@", "1 + 2@ = y", "y/(@)", "|@ |", "e^(@)", "sqrt(3 - @)"]

type NumberRole = base | doubtful | argument | first_factor

// What the number is in a text that has log, a gap, a number, another gap and the rest.
table role_of_number(first_gap: Str, second_gap: Str, rest: Str) -> NumberRole {
  "" | ""  | "(x + 1)" or "(x)^2"              => :base
  _  | _   | "(x + 1)" or "(x)^2" or "[x]"     => :doubtful
  "" | _   | "sin x" or "^2 x"                 => :doubtful
  "" | " " | "x" or "pi" or "sqrt x"           => :doubtful
  _  | _   | "x" or "pi" or "sqrt x" or "^2 x" => :first_factor
  _  | _   | _                                 => :argument
}

test "a number after log is read as it was meant, or else refused with advice" {
  (first_gap, second_gap, number) = (each("", " "), each("", " "), each("2", "10", "0.5"))
  rest =
    each("(x + 1)", "(x)^2", "[x]", "sin x", "^2 x", "x", "pi", "sqrt x", "", "+ x", "* x", "/x")
  for around in surroundings {
    text = around.replace("@", "log{first_gap}{number}{second_gap}{rest}")
    meant = match role_of_number(first_gap, second_gap, rest) {
      :base => "log_{number}{rest}"
      :argument => "log({number}){rest}"
      :first_factor => "log({number} {rest})"
      :doubtful => {
        message = "this can be read two ways: write it like log_{number}(x) or like log({number}x)"
        expect parse(text) fails Mistake { message: (message), .. }
        continue
      }
    }

    expect parse(text) == parse(around.replace("@", meant))
  }
}

test "a bar after log2 may open its argument, or close an absolute value" {
  expect shown_tree(each("log2|x|", "log2\u{a0}x", "log2²(x)")) fails Mistake { offset: 3, .. }
  expect tree("|log2|") == "bars(call(log 2))" and tree("log 2|x|") == tree("log(2|x|)")
}

test "a base that has lost its underscore is read as a base, or else refused with advice" {
  base = each("2", "10", "a", "e", "f", "θ", "pi")
  power = each("", "^2", "²", "^n", "^-1", "^(2)", "^(-1)", "^-(n + 1)", "^n_1", "^2^k")
  for argument in ["(x + 1)", " (x)", "[x]", "|x|", " x", " sqrt x"] {
    for around in surroundings.filter(around => not around.has('|')) {
      found = parse(around.replace("@", "log{base}{power}{argument}")) catch mistake {
        expect mistake.message.starts_with("this can be read two ways: write it like log_")
        continue
      }

      expect found == parse(around.replace("@", "log_{base}{power}{argument}"))
    }
  }
}

test "a letter after log is its argument if a space comes before it, or no other argument follows" {
  (text, meant) = each(
    ("logx + logy", "log(x) + log(y)"),
    ("logxy", "log(xy)"),
    ("logx^-2", "log(x^-2)"),
    ("logx_1", "log(x_1)"),
    ("logx logy", "log(x) log(y)"),
    ("logx^2 logy", "log(x^2) log(y)"),
    ("|logx|", "|log(x)|"),
    ("log x y", "log(xy)"),
    ("log x * (y)", "log(x) * (y)"),
  )
  expect in_common(shown_tree(text)) == shown_tree(meant)
}

test "only log takes a base" {
  expect tree("sin2 x") == tree("sin(2x)") and tree("log_2 3 x") == tree("log_2(3x)")
  expect shown_tree(each("ln2(x)", "log_2 3(x)", "log x (y)")) fails Mistake { message, .. }
    and message.ends_with("(a) * (x + 1)")
}

const operands = [
  "(x^2 + 1)", "[x]", "x", "3x^2", "sin x", "f(x)g(x)", "h(x)", "|x|", "sqrt x", "1/x",
  "(x + 1)/(x - 1)", "sin(x)/x", "d/dy y",
]

test "a derivative is a fraction by itself, and what follows stands beside it" {
  letter = each("x", "f", "d", "θ", "theta", "x_1")
  order = each("", "^2", "²", "^12", "^n", "^g", "^(n + 1)")
  (above, below) = ("d{order}", "d{letter}{order}")
  meant = parse("({above})/({below})").shown
  for slash in ["/", " / "] {
    derivative = "{above}{slash}{below}"
    expect shown_tree(derivative) == meant
    for operand in operands {
      beside = parse(operand)

      // A digit that touches the order would be part of it.
      for gap in if operand[0].is_digit() { [" ", "  "] } else { [" ", ""] } {
        found = parse("{derivative}{gap}{operand}")
        expect found.shown == :chain(:beside, meant, beside.shown)
        expect found.searched == :chain(:beside, meant, beside.searched)
      }
    }
  }
}

test "a derivative stays whole, whatever is around it" {
  around = each(surroundings)
  before = each("", "y", "y^2 ", "sin y ", "(y)", "y/2 * ", "-")
  found = tree(around.replace("@", " {before}d/dx (x + 1)"))
  expect found.contains("beside(fraction(d beside(d x)) parentheses(plus(x 1)))")
    and not found.contains("call(sin beside(")
}

test "a derivative isn't put under another bar without parentheses" {
  text = each("1/r d/dr (r u)", "d/dx f(x) / d/dx g(x)", "a/-d/dx y", "1/sin x d^2/dx^2 y")
  expect shown_tree(text) fails Mistake { .. }
}

test "any other slash takes the factors after it" {
  (above, below) = each(
    ("dy", "dx (x + 1)"),
    ("d^2y", "dx^2"),
    ("dd", "dt"),
    ("dv_d", "dt"),
    ("d", "2x y"),
    ("d", "d pi y"),
    ("a", "ax (y)"),
    ("d^2", "dx^3 (y)"),
    ("d", "dx^2 (y)"),
  )
  expect shown_tree("{above}/{below}") == shown_tree("({above})/({below})")
}

test "with its *, the chain rule is a product of two fractions" {
  expect shown_tree("dy/du * du/dx") == :chain(:times, shown_tree("dy/du"), shown_tree("du/dx"))
}

test "an unfinished derivative is refused" {
  expect shown_tree(each("d/", "d^", "d^(", "d/dx_", "d/dx^(", "d^2/dx^")) fails Mistake { .. }
}

// Takes out the differences that the two trees are meant to have without f and g: where a
// function's power stands, and so which parentheses follow a letter, and whether a derivative
// before a dot is one factor.
fn in_common(part: Formula) -> Formula {
  match part {
    :atom(_) => part
    :signed(sign, operand) => :signed(sign, in_common(operand))
    :chain(:times, :chain(link, first, middle), rest) if link.level == :product =>
      :chain(link, in_common(first), in_common(:chain(:times, middle, rest)))
    :chain(link, first, rest) => :chain(link, in_common(first), in_common(rest))
    :wrapped(:after_letter, inner) => :wrapped(:parentheses, in_common(inner))
    :wrapped(wrapper, inner) => :wrapped(wrapper, in_common(inner))
    :pair(:call, :pair(:power, function, exponent), argument) =>
      in_common(:pair(:power, :pair(:call, function, argument), exponent))
    :pair(pairing, first, second) => :pair(pairing, in_common(first), in_common(second))
  }
}

// Runs one of the two parses by itself. Returns an outline, or else why the line is refused.
fn outline_or_refusal(found: [Token], is_for_search: Bool) -> Text {
  outline(in_common(parse_tokens(found, is_for_search))) catch mistake {
    "refused at {mistake.offset}: {mistake.message}"
  }
}

// No outline has a capital F or G of its own.
fn without_f_and_g(found: [Token]) -> List<Token> {
  found.map(token => match token.symbol {
    :atom(:variable('f')) => Token { ..token, symbol: :atom(:variable('F')) }
    :atom(:variable('g')) => Token { ..token, symbol: :atom(:variable('G')) }
    else => token
  })
}

fn expect_one_formula(found: [Token]) {
  (shown, searched) = (
    outline_or_refusal(found, is_for_search: false),
    outline_or_refusal(found, is_for_search: true),
  )

  // The search's parse alone refuses sin f(x), which is enough to refuse the line.
  expect shown.starts_with("refused") == searched.starts_with("refused")
    or searched.ends_with("(a) * (x + 1)")

  with_other_letters = outline_or_refusal(without_f_and_g(found), is_for_search: false)
  expect searched == with_other_letters.replace("F", "f").replace("G", "g")
}

test "each form inside each other is searched as it would be shown with other letters" {
  for text in nested_forms() { expect_one_formula(tokens.split(text)) }
}

test "any line, even with slips, is searched as it would be shown with other letters" (seed: u64) {
  var rng = random.new(seed)
  var words = any_notation(edit rng, 1 + Int(seed % 8)).words().map(word => Text(word))
  for _ in 0..5 {
    expect_one_formula(tokens.split(words.join(" ")))
    at = rng.below(words.size)
    if rng.chance(0.5) { _ = words.remove(at) }
    words.insert(at, spellings[rng.below(spellings.size)])
  }
}

test "whatever stands around f(x), it's searched as h(x) is shown" {
  (before, call) = (each(spellings), each("f(x)", "g'(x)", "f_1(x)"))
  for start in ["", "x", "sin", "1/2", "d/"] {
    for after in spellings {
      for end in ["", "2"] {
        expect_one_formula(tokens.split("{start} {before} {call} {after} {end}"))
      }
    }
  }
}

// Says whether a power or a factorial follows the parentheses that the text starts with.
fn has_power_or_factorial(text: Str) -> Bool {
  var depth = 0
  for at, byte in text.bytes {
    if byte == '(' { depth += 1 }
    if byte == ')' { depth -= 1 }
    if depth == 0 { return text[at + 1..].trim_start().get(0) is '^' | '!' }
  }

  panic("the parentheses aren't closed")
}

// A subscript holds to its letter as a call does, so it says how a formula with calls should look.
test "f or g is a call unless a power or a factorial follows, and all else is as it's searched" (
  seed: u64,
) {
  letter = ["f", "g"][seed % 2]
  for text in notations(seed, count: 5, max_size: 8) {
    marked = text
      .replace(" f ", " $(x) ")
      .replace(" g ", " $(1, y) ")
      .replace("f(", "$(")
      .replace("g'(", "$(")
      .replace("f_1(", "$(")
    shown = outline_or_refusal(tokens.split(marked.replace("$", letter)), is_for_search: false)
    var modeled = marked
    while modeled.cut('$') is (before, some(after)) {
      modeled = "{before}{if has_power_or_factorial(after) { letter } else { "F_" }}{after}"
    }

    searched = outline_or_refusal(tokens.split(modeled), is_for_search: true)
    expect shown == searched.replace("subscript(F ", "call({letter} ")
  }
}

test "under a power or a factorial, f and g have the pieces that any other letter has" {
  (before, name) = (each(spellings), each("$", "$'", "$_1"))
  for start in ["", "x", "1/2", "e^"] {
    for group in ["(x)", " (x - 1) ", "([x](y))"] {
      for sequel in ["^2", "²", "**-1", "^(n + 1) y", "!", "!^2"] {
        text = "{start} {before} {name}{group}{sequel}"
        meant = shown_tree(text.replace("$", "H")) catch _ { continue }
        for letter in ["f", "g"] {
          expect tree(text.replace("$", letter)) == outline(meant).replace("H", letter)
        }
      }
    }
  }
}

test "a subscript of one number or name needs no parentheses, whatever follows it" {
  (letter, subscript) = (each("y", "f"), each("1", "p", "f", "g", "θ", "pi", "?", "i_j", "i_f"))
  for after in spellings {
    for end in ["", "x", "x)", "(x)"] {
      bare = tokens.split("{letter}_{subscript} {after} {end}")
      enclosed = tokens.split("{letter}_({subscript}) {after} {end}")
      for is_for_search in [false, true] {
        meant = outline_or_refusal(enclosed, is_for_search)
        expect meant.starts_with("refused") or outline_or_refusal(bare, is_for_search) == meant
      }
    }
  }
}

test "a function's name in a subscript is only a label, whatever follows it" {
  (name, after) = (each("max", "min", "exp", "log"), each(spellings))
  for end in ["", "x", "x)", "(x)"] {
    meant = tree("y_7 {after} {end}") catch _ { continue }
    expect tree("y_{name} {after} {end}") == meant.replace("7", name)
  }
}

test "raised digits are a whole exponent, whatever follows them" {
  (base, after) = (each("x", "2", "(x)", "x!", "e^x", "sin", "sin(x)", "log_2"), each(spellings))
  for end in ["", "2", "x)", "(x)", "2 x"] {
    both = parse("{base}⁷ {after} {end}") catch _ { continue }
    for whole in [both.shown, both.searched] {
      expect all_places(whole)
        .any(place => whole.at(place) is :pair(:power, _, :atom(:number("7"))))
    }
  }
}

const function_heads = ["sin", "ln", "exp", "sin^2", "cos²", "tan^-1", "log_2", "log_g^f"]

const bare_arguments =
  "x f g' f_1 ? 2 2pi 2f -x x^2 x² e^f x^(n+1) 30° -(x) |x|y |x|^2 √x sqrt(x) abs(x) cos(x)"

// What may be more of an argument that has no parentheses, and what can't be.
const doubtful_sequels = ["/2", "/ .5", "÷ 2", "/#", "/2y", "/-2", "/2^n", "(y)", "[y]", "(y)^2"]

const clear_sequels = [
  "", "/y", "÷ pi", "/(2)", "/-y", "/cos y", "/sqrt 2", "* (y)", "+ 2", "= (y)", "cos(y)", "d/dy y",
]

// Each way that the advice shows has to load, and to mean something else than the other.
fn expect_two_ways(text: Str) {
  advice = outline(shown_tree(text)) catch mistake { mistake.message }
  expect advice.starts_with("this can be read two ways: write it like ")

  ways = advice.split_text("like ").map(way => Text(way.trim_suffix(" or ")))
  expect ways.size == 3 and shown_tree(ways[1]) != shown_tree(ways[2])
}

test "an argument without parentheses ends where it clearly does, or else is refused with advice" {
  (head, gap) = (each(function_heads), each("", " "))
  for index, argument in bare_arguments.words().list() {
    around = surroundings[index % surroundings.size]
    for sequel in doubtful_sequels {
      expect_two_ways(around.replace("@", "{head} {argument}{gap}{sequel}"))
    }

    for sequel in clear_sequels {
      expect parse(around.replace("@", "{head} {argument}{gap}{sequel}"))
        == parse(around.replace("@", "{head}({argument}){gap}{sequel}"))
    }
  }
}

test "an argument in parentheses, brackets or bars ends with them, whatever follows" {
  (head, around) = (each(function_heads), each(surroundings))
  for argument in ["(x + 1)", "[x]", "|x|"] {
    call = shown_tree("{head}{argument}")
    for sequel in doubtful_sequels[..] + clear_sequels {
      whole = shown_tree(around.replace("@", "{head} {argument} {sequel}"))
      expect all_places(whole).any(place => whole.at(place) == call)
    }
  }
}

test "a root or abs takes one factor, whatever follows" {
  (name, sequel) = (each("sqrt", "cbrt", "abs"), each(doubtful_sequels))
  expect tree("{name} 3 {sequel}") == tree("{name}(3) {sequel}")
}

test "what has only one reading is read that way" {
  (text, meant) = each(
    ("sin(pi/6)", "call(sin fraction(π 6))"),
    ("sin(pi)/6", "fraction(call(sin π) 6)"),
    ("(1 - cos x)/2", "fraction(plus(1 minus(call(cos x))) 2)"),
    ("sin x/x", "fraction(call(sin x) x)"),
    ("sin x/cos x", "fraction(call(sin x) call(cos x))"),
    ("log 8/log 2", "fraction(call(log 8) call(log 2))"),
    ("ln|x|/2", "fraction(call(ln bars(x)) 2)"),
    ("sqrt 3/2", "fraction(square_root(3) 2)"),
    ("cos(2(x - 30°))", "call(cos beside(2 parentheses(plus(x minus(degrees(30))))))"),
    ("sin x * (1 + cos x)", "times(call(sin x) parentheses(plus(1 call(cos x))))"),
    ("sin x cos(x)", "beside(call(sin x) call(cos x))"),
    ("ln x^(n + 1)", "call(ln power(x plus(n 1)))"),
  )
  expect tree(text) == meant
}

test "the limits in README.md are read as it says, and so is what to write instead" {
  (text, meant) = each(
    ("|3|x| - 2|", "abs(3) x abs(-2)"),
    ("|3 abs(x) - 2|", "abs(3 abs(x) - 2)"),
    ("asin(x) + acos(x) + atan(x)", "a sin(x) + a cos(x) + a tan(x)"),
    ("cos y dy/dx", "(cos(y dy))/(dx)"),
    ("cos y * dy/dx", "cos(y) * (dy)/(dx)"),
    ("sin x/pi", "(sin(x))/pi"),
    ("sin x/(2)", "(sin(x))/2"),
    ("log^n_2(x)", "log^(n_2)(x)"),
    ("log_2^n(x)", "log_(2)^(n)(x)"),
    ("sin 1/x + sin 2*x", "(sin(1))/x + sin(2) * x"),
    ("e^2x + a_ij", "e^(2) x + a_(i) j"),
    ("sqrt(3)/2 i", "sqrt(3)/(2i)"),
    ("mv - mu", "mv - μ"),
  )
  expect shown_tree(text) == shown_tree(meant)
}

test "a root or an exponent needs parentheses to hold all of f(x)^2" {
  expect tree("sqrt f(x)^2") == "beside(square_root(f) power(after_letter(x) 2))"
  expect tree("sqrt(f(x)^2)") == "square_root(beside(f power(after_letter(x) 2)))"
  expect tree("e^f(x)^2") == "beside(power(e f) power(after_letter(x) 2))"
  expect tree("e^(f(x)^2)") == "power(e beside(f power(after_letter(x) 2)))"
}

test "abs without bars doesn't enclose an argument" { expect_two_ways("ln abs(x)/2") }
