import ./window { after, down, right, shows_in_block_letters }

test "a legend says what each letter opens" {
  expect after("\r", "1/2 + (a + b + c + d)/3")[22]
    .starts_with("A: numerator   N: another numerator")
  expect after("\r", "(a + b + c)(d + e^2 + f)")[22]
    == "A: factor 1 of 2   B: factor 2 of 2   E: exponent"
}

test "W says where she is in block letters, with nothing left out" {
  rows = after("\rnew", size: 1, cells: (80, 40))
  expect rows[1] == "  Quadratic formula" and rows[8] == "> exponent"
  expect shows_in_block_letters(rows, "exponent", 1)
  expect after("\rnew\x1b") == after("\rne")
}

test "the count of digits may name one or none, and outlasts the start of the line" {
  (keys, size, cells, meant) = each(
    ("    ", 12, (80, 48), "Light > right side, digit 3 of 9"),
    ("", 7, (80, 24), "Light > right side, 9 digits"),
    ("", 1, (37, 24), "… > right side, digits 1 to 6 of 9"),
    ("", 1, (30, 24), "right side, digits 1 to 5 of 9"),
    ("", 1, (29, 24), "… side, digits 1 to 5 of 9"),
    ("", 1, (14, 24), "… 1 to 2 of 9"),
  )
  expect after("\r{down}{right}{keys}", "Light: c = 300000000", size, cells)[0] == meant
}
