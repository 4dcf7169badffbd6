import ./searches { finds, listed }

table instance(kind: Kind) -> Str {
  :fraction or :numerator or :denominator => "1/2"
  :square_root                            => "root(2, x)"
  :root                                   => "cbrt x"
  :power or :base or :exponent or :square => "x²"
  :cube                                   => "x^3"
  :sum or :difference                     => "a + b - c"
  :product or :variable or :number        => "2x"
  :equation                               => "0 < x = 1"
  :inequality                             => "x >= 1"
  :absolute_value                         => "abs(x)"
  :factorial                              => "n!"
  :parentheses                            => "2[x]"
  :function                               => "f(x)"
  :trig                                   => "cos^2 x"
  :logarithm or :subscript                => "log_2 x"
}

test "each word finds its own kind" {
  kind = each(Kind.all)
  words = kind.name.replace("_", " ")
  expect finds(words, instance(kind)) and not finds(words, "-pi")
}

test "an equation or an inequality contains the sides before its sign in a mixed chain" {
  lines = "G: sqrt x < y = 1\nH: y = 1 < sqrt x\nI: sqrt x = y < 1\nJ: sqrt x < 1"
  expect listed("equation containing root", lines) == "G H I"
  expect listed("inequality containing root", lines) == "G H I J"
}

test "a chain is an equation or an inequality by any of its signs, and contains just its own sides" {
  relations = ["=", "~", "!=", "<", "<=", ">", ">="]
  signs = [each(relations), each(relations), each(relations)][..each(1..=3)].map(sign => Text(sign))
  var chain = "0"
  for position, sign in signs { chain.add(" {sign} {position + 1}") }

  for (word, is_one) in [
    ("equation", signs.has("=")),
    ("inequality", signs.any(sign => sign is not "=" | "~")),
  ] {
    for around in ["@", "9, @, 9", "9 ~ (@)", "9 + [@]"] {
      text = around.replace("@", chain)
      expect finds(word, text) == is_one
      for side in 0..=signs.size { expect finds("{word} containing {side}", text) == is_one }
      for other in ["9", "equation", "inequality"] {
        expect not finds("{word} containing {other}", text)
      }
    }
  }
}
