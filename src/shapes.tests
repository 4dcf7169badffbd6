import ./helpers { plain_notation }
import ./searches { finds }

test "containing goes by what's inside what" {
  shape = "A fraction containing a square root"
  expect finds(shape, each("1/sqrt(2)", "x = (1 + 3^sqrt y)/2"))
  expect not finds(shape, each("sqrt(1/2)", "1/2 + sqrt(2)", "1/cbrt(2)"))
  expect finds("fraction and square root", "1/2 + sqrt(2)")
  expect not finds("fraction and square root", "1/2")
}

test "a numerator, a denominator, a base and an exponent are each one side" {
  expect finds("denominator with root", "1/(1 + sqrt x)")
    and not finds("denominator with root", "sqrt(x)/2")
  expect finds("numerator with root", "sqrt(x)/2") and not finds("numerator with root", "2/sqrt(x)")
  expect finds("exponent with variable", "2^x") and not finds("exponent with variable", "x^2")
  expect finds("base with fraction with sum", "(1/(x + 1))^2")
  expect not finds("base with fraction with sum", "(1/x + 1)^2")
}

test "parentheses contain all that's between them" {
  expect finds("parentheses with sum", "2(a + b)") and not finds("parentheses with sum", "(2) + b")
}

test "a container is sought past others that lack what's wanted" {
  expect finds("numerator with root", "1/(sqrt(2)/3)")
    and finds("fraction with root", "1/2 + 1/sqrt 2")
  expect not finds("root with ".repeat(9) + "trig", "sqrt ".repeat(500) + "x")
}

test "nothing contains itself" {
  expect not finds("fraction with fraction", "1/2 + 3/4")
    and finds("fraction with fraction", "1/(1/2)")
  expect not finds("sum with sum", "a + b - c") and finds("sum with sum", "a + b - (c + d)")
  expect not finds("?/? with fraction", "(1/2)")
}

test "names and spacing never change what's found" (
  example_seed: u64,
  seed: u64,
  outer: Kind,
  inner: Kind,
) {
  text = plain_notation(seed)
  respelled = text.replace("x", " θ ").replace("y", "x").replace("z", "x").replace("(", " (  ")
  example = plain_notation(example_seed, max_size: 2)
  words = "{outer.name} containing {inner.name}".replace("_", " ")
  expect finds(words, text) == finds(words, respelled)
  expect finds(example, text) == finds(example, respelled)
  expect finds(text, respelled) and finds(respelled, "1 + sqrt({text})")
}

test "the searches among README.md's limits miss as it says, and what to do instead works" {
  (shape, text, better_shape, better_text) = each(
    ("sum containing a^2 + b^2", "a^2 + b^2 - c", "a^2 + b^2", "a^2 + b^2 - c"),
    ("product containing f(x)", "2f(x)", "f(x)", "2f(x)"),
    ("n(n+1)/2", "n*(n+1)/2", "n(n+1)/2", "n(n+1)/2"),
    ("fraction containing root", "sqrt(3)*x/2", "fraction containing root", "sqrt(3)x/2"),
    ("?^2 - ?^2", "f(x)^2 - g(x)^2", "?^2 - ?^2", "(f(x))^2 - (g(x))^2"),
    ("exponent containing function", "e^f(x)", "exponent containing function", "e^(f(x))"),
    ("a^2 + b^2", "x_1^2 + x_2^2", "?^2 + ?^2", "x_1^2 + x_2^2"),
    ("arcsin", "sin^-1 x", "sin^-1 ?", "sin^-1 x"),
    ("function", "f^-1(x)", "f^-1(?)", "f^-1(x)"),
    ("base containing number", "log_2(x)", "log_#(?)", "log_2(x)"),
  )
  expect not finds(shape, text) and finds(better_shape, better_text)
}
