fn symbols(text: Str) -> List<Symbol> { split(text).map(token => token.symbol) }

test "letters are split into known names and single variables" {
  expect symbols("2pir")
    == [:atom(:number("2")), :atom(:constant('π')), :atom(:variable('r')), :end]
  expect symbols("sinhx") == [:atom(:function("sinh")), :atom(:variable('x')), :end]
  expect symbols("acostheta") == symbols("a cos θ")
}

test "each name is one symbol" {
  for name in usual_spellings.keys() { expect symbols(name) == [:atom(:function(name)), :end] }
  for (name, letter) in greek_letters { expect symbols(name) == [:atom(:variable(letter)), :end] }
}

test "each trig function's inverse and hyperbolic forms are one symbol too" {
  stem = each("sin", "cos", "tan", "sec", "csc", "cosec", "cot")
  name = each("@", "@h", "arc@", "arc@h", "ar@h").replace("@", stem)
  expect symbols(name) == [:atom(:function(name)), :end]
}

test "the usual coefficients need no space before a name" {
  letters = "abcdhkmnpqxyz".char_list()
  name = each(
    usual_spellings.keys() + "abs sqrt cbrt root pi theta sigma".words().map(word => Text(word))
  )
  for first in letters {
    for second in letters {
      expect symbols("{first}{second}{name}") == symbols("{first} {second} {name}")
    }
  }
}

expect symbols("absx") == symbols("abs x") and symbols("abssinx") == symbols("abs sin x")

test "a number keeps its digits as they were written" {
  number = each("007", "2.50", ".5", "123456789012345678901234567890")
  expect symbols(number) == [:atom(:number(number)), :end]
}

test "a word processor's symbols mean the same as plain ones" {
  expect symbols("√x²³ − 3×y\u{a0}≤ ±π") == symbols("sqrt x^23 - 3*y <= +-pi")
}

test "!= is refused where it could be a factorial" {
  expect split("n!=6") fails Mistake { offset: 1, .. }
  expect symbols("n != 6") == symbols("n≠6")
  expect symbols("n! = 6").has(:suffix(:factorial))
}

expect split("π + $") fails Mistake { message: "'$' isn't a known symbol", offset: 4 }
