// For a search, no letter differs from another, even before parentheses.
import ./kinds { Kind }
import ./searches { finds, listed }

test "a letter before parentheses is one shape, whichever letter it is" {
  lines = "F: f(x) = x^2 + 1\nH: h(t) = t^2 + 1\nG: m g(h + 1)\nK: m k(h + 1)\nM: mgh"
  expect listed(each("f(x)", "h(t)"), lines) == "F H"
  expect listed(each("a(b + 1)", "g(b + 1)"), lines) == "G K"
  expect listed("function", lines) == "F H G K"
}

test "a power after the parentheses is one shape too" {
  expect listed(each("a(x + 1)^2", "f(x + 1)^2"), "A: a(t + 1)^2\nG: g(t + 1)^2") == "A G"
}

test "a letter before parentheses is found wherever it stands" {
  text = each("$(t)", "$ (t)", "2$(t)y", "$(t)^2", "$(t)!", "e^$(t)", "sqrt $(t)", "ln(2$(t) y)")
    .replace("$", each("f", "k"))
  expect finds("function", text) and finds("f(x)", text) and finds("a(?)", text)
  expect not finds("f(x + 1)", text) and not finds("f'(x)", text)
}

test "a letter keeps its primes and its subscript" {
  expect finds("function", each("y'(0)", "a_1(x + 1)")) and finds("f'(x)", "h'(t)^2")
  expect not finds("f(x)", each("h'(t)", "h_1(t)"))
}

test "other parentheses don't make a function" {
  text = each("2(x)", "pi(x)", "a*(x)", "a[x]", "(a)(x)", "sqrt(a)(x)", "e^(a)(x)", "a^2(x)", "mgh")
  expect not finds("function", text)
  expect not finds("f(x)", each("log_b(x)", "sin^n(x)"))
}

test "a typed letter before parentheses needs them to be there" {
  expect not finds(each("f(x)", "a(?)", "a(bc)"), "mgh") and not finds("a(x)^2", "ax^2")
  expect finds("a(b + 1)", each("x * (y + 1)", "x[y + 1]"))
}

test "a letter before parentheses is still a factor" {
  text = each("a(t + 1)^2", "g(t + 1)^2")
  expect finds(each("product", "parentheses with sum", "base with sum", "(x + 1)^2"), text)
  expect finds("e^x", "e^t(t + 1)") and not finds("exponent with sum", "e^t(t + 1)")
}

test "a function contains what's between its parentheses" {
  expect finds("function with root", "h(sqrt t)") and not finds("function with root", "h(t) sqrt t")
}

// Derivatives.

expect not finds(each("function", "f(?)"), each("d/dx(x + 1)", "d/df(f + 1)", "d^n/dx^n(y)"))

test "what follows d/dx isn't in its denominator" {
  lines = "A: d/dx (x^2 + 1)\nB: d/dx(x^2+1)\nC: d/(dx(x^2 + 1))"
  expect listed("denominator containing sum", lines) == "C"
  expect listed("d/dt (t^2 + 1)", lines) == "A B"
}

test "a derivative before a dot is searched as neighboring factors" {
  line = "A: d/dx(x^2) * sin x"
  expect listed(each("d/dx (x^2)", "product containing sin", "x^2 sin x"), line) == "A"
}

// Any letters in any forms.

// Notation in which each $ takes a letter. The forms put one before parentheses wherever a letter
// can stand, and each @ takes another form.
const lettered_forms = "$(@) $'(@) $_1(@) $_$(@) $(@)^2 $(@)! $^$(@) $^-$(@) sqrt$(@) sin$(@) sin2$(@)$ sin($(@)) sin(2$(@)$) sin^$(@) log_$(@) log_$'(@) $[@] $*(@) @+@ @-2 2$(@)$(@) (@)/$(@) abs(@) $$$$"
const letters: List<Char> = "fgfgakxFθ".char_list()

// With no `names`, every letter is x.
fn lettered_notation(choices: [u8], names: [u8]) -> Text {
  forms = lettered_forms.words().list()
  var text = "@"
  for choice in choices.first_items(4) {
    (before, some(after)) = text.cut('@') else break
    text = "{before}{forms[choice % forms.size]}{after}"
  }

  var named = ""
  for position, char in text.char_list() {
    letter = if names.is_empty() {
      'x'
    } else {
      letters[names[position % names.size] % letters.size]
    }

    named.push_char(if char is '$' | '@' { letter } else { char })
  }

  named
}

// Returns none if the shape is refused.
fn search_result(shape: Str, text: Str) -> Text? {
  listed(shape, "A: {text}") catch _ { none }
}

test "other letters never change what's loaded or found" (
  choices: List<u8>,
  sought: List<u8>,
  names: List<u8>,
  outer: Kind,
) {
  (plain, renamed) = (lettered_notation(choices, []), lettered_notation(choices, names))
  expect listed("?", "A: {renamed}") == listed("?", "A: {plain}")
  for inner in Kind.all {
    for words in [inner.name, "{outer.name} with {inner.name}"] {
      expect listed(words, "A: {renamed}") == listed(words, "A: {plain}")
    }
  }

  for example in [choices[..], choices[min(1, choices.size)..], sought.first_items(1)] {
    expected = search_result(lettered_notation(example, []), plain)
    expect search_result(lettered_notation(example, []), renamed) == expected
    expect search_result(lettered_notation(example, names), plain) == expected
  }
}

test "each form is loaded and found under any letter, in an exercise or in a shape" {
  form = each(lettered_forms.words().list())
  letter = each("f", "g", "a", "θ")
  (plain, renamed) = (form.replace("$", "x"), form.replace("$", letter))
  lines = "A: {plain}\nB: {renamed}".replace("@", "y")
  expect listed("?", lines) == if form is "sin$(@)" | "sin2$(@)$" { "" } else { "A B" }

  expected = search_result(plain.replace("@", "?"), plain.replace("@", "y"))
  expect search_result(renamed.replace("@", "?"), plain.replace("@", "y")) == expected
  expect search_result(plain.replace("@", "?"), renamed.replace("@", "y")) == expected
}
