import ./helpers { place_of, written }
import ./notation

fn shown(text: Str, boxes: Str = "") -> Text {
  written(marks(notation.parse(text), [], boxes.words().map(place_of)))
}

test "a sign takes the place of a plus" { expect shown("a - b +- c + d") == "a−b±c+d" }

test "the folded rest of a sum is added, and keeps its minus inside" {
  expect shown("a - b + c", "2") == "a+□"
  expect written(marks(notation.parse("a - b + c"), [:second], [])) == "−b+c"
  expect shown("a - b + c", "211") == "a−□+c"
}

test "parentheses stay around a box" {
  expect shown("a - (b + c)", "211") == "a−(□)"
  expect shown("(a + b)^2", "11") == `(□)^{2}`
  expect shown("sqrt(x)^2", "1") == `(□)^{2}`
}

test "parentheses are added where the marks would mislead without them" {
  expect shown("2 * -3") == "2·(−3)"
  expect shown("2 - -3") == "2−(−3)"
  expect shown("sqrt(x)^2") == `(√{x})^{2}`
  expect shown("sin(x)^2") == `(sin(x))^{2}`
}

test "no others are added" {
  expect shown("x = (-b +- sqrt(b^2 - 4ac))/(2a)") == `x={−b±√{b^{2}−4ac}}/{2a}`
  expect shown("x_1^2 + n!! - sin^2 x") == `x_{1}^{2}+n!!−sin^{2}(x)`
}

test "f and g are shown as functions, and other letters as factors" {
  expect shown("g(t + 1)^2") == `(g(t+1))^{2}` and shown("a(t + 1)^2") == `a(t+1)^{2}`
  expect shown("e^f(x)") == `e^{f(x)}` and shown("e^x(x)") == `e^{x}(x)`
}

test "a logarithm's base may be f or g" {
  expect shown("log_g(x) + 1") == `log_{g}(x)+1`
  expect shown("log_(f(x)^2)(y)") == `log_{(f(x))^{2}}(y)`
}

test "a subscript doesn't take in what follows it" {
  expect shown("y_p'' + y_p") == `y_{p}''+y_{p}`
  expect shown("v_f(t - 1)") == `v_{f}(t−1)`
  expect shown("y_max - 1") == `y_{max}−1`
}

test "what follows raised digits isn't raised with them" {
  expect shown("n²!") == `(n^{2})!` and shown("x²^3") == `(x^{2})^{3}`
}
