test "what isn't a shape is refused" {
  expect parse("fracton") fails NotAShape { message: "'fracton' isn't the name of a shape" }
  expect parse(each("fraction containing", "and", "x +", "(", "$")) fails NotAShape { .. }
}

test "a function's argument isn't cut short in a typed shape" {
  expect parse(each("sin x/2", "sin x/#", "sin f(x)", "root with sin ?/2")) fails NotAShape { .. }
}
