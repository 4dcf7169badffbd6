import ./helpers { place_of, shown_tree, written }

fn shown(text: Str, boxes: Str = "") -> Text {
  written(marks(shown_tree(text), [], boxes.words().map(place_of)))
}

test "a sign takes the place of a plus" { expect shown("a - b +- c + d") == "a−b±c+d" }

test "the folded rest of a sum is added, and keeps its minus inside" {
  expect shown("a - b + c", "2") == "a+□"
  expect written(marks(shown_tree("a - b + c"), [:second], [])) == "−b+c"
  expect shown("a - b + c", "211") == "a−□+c"
}

test "parentheses stay around a box" {
  expect shown("a - (b + c)", "211") == "a−(□)"
  expect shown("(a + b)^2", "11") == `(□)^{2}`
  expect shown("sqrt(x)^2", "1") == `(□)^{2}`
}

test "parentheses are added where the marks would mislead without them" {
  expect shown("2 * -3") == "2·(−3)"
  expect shown("2 - -3") == "2−(−3)"
  expect shown("sqrt(x)^2") == `(√{x})^{2}`
  expect shown("sin(x)^2") == `(sin␣x)^{2}`
}

test "no others are added" {
  expect shown("x = (-b +- sqrt(b^2 - 4ac))/(2a)") == `x={−b±√{b^{2}−4ac}}/{2a}`
  expect shown("x_1^2 + n!! - sin^2 x") == `x_{1}^{2}+n!!−sin^{2}␣x`
}

test "f and g are shown as functions, and other letters as factors" {
  expect shown("g(t + 1)'") == "(g(t+1))'" and shown("a(t + 1)'") == "a(t+1)'"
  expect shown("e^f(x)") == `e^{f(x)}` and shown("e^x(x)") == `e^{x}(x)`
}

test "a logarithm's base may be f or g" {
  expect shown("log_g(x) + 1") == `log_{g}␣x+1`
  expect shown("log_(f(x)^2)(y)") == `log_{f(x)^{2}}␣y`
    and shown("log_(e^f(x))(y)") == `log_{e^{f(x)}}␣y`
}

test "a subscript doesn't take in what follows it" {
  expect shown("y_p'' + y_p") == `y_{p}''+y_{p}`
  expect shown("v_f(t - 1)") == `v_{f}(t−1)`
  expect shown("y_max - 1") == `y_{max}−1`
}

test "what follows raised digits isn't raised with them" {
  expect shown("n²!") == `(n^{2})!` and shown("x²^3") == `(x^{2})^{3}`
}

test "a named function's one letter or number has no parentheses, whether or not she typed them" {
  (name, head) = each(("sin", "sin"), ("cos^-1", `cos^{−1}`), ("log_b^2", `log_{b}^{2}`))
  (argument, meant) = each(("x", "x"), ("C", "C"), ("theta", "θ"), ("pi", "π"), ("12.5", "12.5"))
  expect shown(each("{name} {argument}", "{name}({argument})")) == "{head}␣{meant}"
}

test "any other argument keeps its parentheses, and so do f and g" {
  (text, meant) = each(
    ("sin 2x", "sin(2x)"),
    ("sin(-x)", "sin(−x)"),
    ("sin 30°", "sin(30°)"),
    ("sin x_1", `sin(x_{1})`),
    ("sin x^2", `sin(x^{2})`),
    ("ln|x|", `ln(|{x}|)`),
    ("ln ln x", "ln(ln␣x)"),
    ("arctan inf", "arctan(∞)"),
    ("sin((x))", "sin((x))"),
    ("f(x)", "f(x)"),
    ("2g_max(1)", `2g_{max}(1)`),
  )
  expect shown(text) == meant
}

test "a box for the argument or the name brings the parentheses back" {
  expect shown("ln 100", "2") == "ln(□)" and shown("ln 100", "1") == "□(100)"
  expect shown("sin^2 x", "11") == `□^{2}(x)` and shown("sin^2 x", "12") == `sin^{□}␣x`
}

test "parentheses stay before a factor that would be taken for more of the argument" {
  factor = each("y", "pi", "e^x", "(x + 1)", "[y]", "|y|", "sqrt(y)", "f(y)", "cos(y)^2", "(1/2)")
  expect shown("ln(2) {factor}") == "ln(2){shown(factor)}"
  expect shown("2 sin x cos x", "22") == "2␣sin(x)□"
  expect shown("sin x d/dx y", "212") == `sin(x){d}/{□}y`
}

test "they stay before a dot too, even at the end of a derivative" {
  factor = each("3", "y", "e^x", "(x + 1)", "f(y)", "1/2", "d_1/d_2", "(d + 1)/(d - 1)", "2d/d")
  expect shown("ln(2) * {factor}") == "ln(2)·{shown(factor)}"
  expect shown("sin x * cos x", "2") == "sin(x)·□"
  expect shown("d/dx sin x * y") == `{d}/{dx}␣sin(x)·y`
  expect shown("d/dx sin x * d/dx y * z") == `{d}/{dx}␣sin␣x·{d}/{dx}y·z`
}

test "a function, a derivative or a sign ends an argument without them" {
  expect shown("sin x cos 2x tan y") == "sin␣x␣cos(2x)␣tan␣y"
  expect shown("sin x d^2/dx^2 y") == `sin␣x{d^{2}}/{dx^{2}}y`
  expect shown("sin x * tan y - cos x + 1") == "sin␣x·tan␣y−cos␣x+1"
  expect shown("e^(sin x) sqrt(ln 2) y") == `e^{sin␣x}√{ln␣2}y`
}

test "a derivative has no parentheses before a dot, folded or not" {
  expect shown("2 d/dx u v * w") == `2{d}/{dx}uv·w`
  expect shown("d/dx u v * w", "12") == `{d}/{dx}□·w` and shown("d/dx u v * w", "1") == "□·w"
}

test "the dot that a root's index needs doesn't end a derivative" {
  expect shown("d/dx 2cbrt(x) * y") == `{d}/{dx}(2·{3}√{x})·y`
  expect shown("d/dx cbrt(x)") == `{d}/{dx}({3}√{x})`
}
