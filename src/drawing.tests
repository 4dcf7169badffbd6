import ./helpers { nested_forms, notations, shown_tree, written }
import ./sight

fn drawn(text: Str) -> Text {
  sketch = draw(typeset.marks(shown_tree(text), [], []), Map())
  sketch.enlarged(1, picture.Room { width: 999, height: 999 }).map(row => row.trim_end()).join("\n")
}

test "a fraction is stacked, and a root's bar covers what's under it" {
  expect drawn("sqrt(x)/2") == """
          █▀▀▀▀▀▀▀
          █
      ▄  ▄▀ ▀▄ ▄▀
       █ █   ▄▀▄
        ▀   ▀   ▀
     ▀▀▀▀▀▀▀▀▀▀▀▀▀▀
         ▄▀▀▀▄
            ▄▀
          ▄▀
         ▀▀▀▀▀
    """
}

test "parentheses grow with what they hold, and an exponent sits above them" {
  expect drawn("(1/x)^2") == """
                      ▄▀▀▀▄
                         ▄▀
     ▄▀    ▄█     ▀▄   ▄▀
    █       █       █ ▀▀▀▀▀
    █       █       █
    █      ▀▀▀      █
    █    ▀▀▀▀▀▀▀    █
    █               █
    █     ▀▄ ▄▀     █
    ▀▄     ▄▀▄     ▄▀
      ▀   ▀   ▀   ▀
    """
}

test "formulas that differ only in their structure look different" {
  texts = "x^2 x_2 x*2 x/2 2/x x^y+1 x^(y+1) sqrt(x)y sqrt(xy) a/b/c a/(b/c) a^b^c (a^b)^c a^(bc) (x) [x] |x| 3sqrt(x) cbrt(x) x! x' x° x% -1/2 (-1)/2".words()
    .list()
  expect Set.of(texts.map(drawn)).size == texts.size
}

test "the font has every character that a formula can hold" {
  missing = font.glyph('□')
  for link in formula.Link.all {
    expect link.symbol.char_list().all(char => font.glyph(char) != missing)
  }

  for sign in formula.Sign.all { expect font.glyph(sign.symbol) != missing }
  for code in 0..0x2300 {
    char = try Char.of(u32(code))
    part = shown_tree("{char}") catch _ { continue }
    if part is :atom(_) { expect font.glyph(char) != missing }
  }
}

test "the index of a root in a subscript isn't taken for the subscript" {
  expect drawn("x_(cbrt y)") != drawn("root(x_3, y)")
  expect drawn("log_(cbrt(2) + 1)(x)") == drawn("log_((cbrt(2) + 1))(x)")
}

test "nested bars are told apart by their heights" {
  expect drawn("abs(a abs(b) c)") == """
    █        ▄         ▄       █
    █        █  █      █       █
    █   ▀▀▀▄ █  █▀▀▀▄  █ ▄▀▀▀  █
    █  ▄▀▀▀█ █  █   █  █ █     █
    █   ▀▀▀▀ █  ▀▀▀▀   █  ▀▀▀  █
    ▀                          ▀
    """
}

fn seen(text: Str) -> Text {
  sight.read_cells(drawn(text).lines().map(line => Text(line)))
}

fn width_of(text: Str) -> Int { draw(typeset.marks(shown_tree(text), [], []), Map()).width }

test "three blank dots stand between a factor and a function's name" {
  (text, meant) = each(
    ("2 sin(x + 1)", "2␣sin(x+1)"),
    ("(a + b) log_2(3x) cos^2(2x)", `(a+b)␣log_{2}(3x)␣cos^{2}(2x)`),
    ("e^(x ln 2x)", `e^{x␣ln(2x)}`),
    ("d/dx sin 2x", `{d}/{dx}␣sin(2x)`),
    ("x^(1/2) sin 2x", `x^{{1}/{2}}␣sin(2x)`),
  )
  expect seen(text) == meant
}

test "three blank dots stand between a name, with any power or base, and its one letter" {
  expect drawn(each("sin x", "sin(x)")) == """
           ▀
    ▄▀▀▀▀ ▀█  █▀▀▀▄   ▀▄ ▄▀
     ▀▀▀▄  █  █   █    ▄▀▄
    ▀▀▀▀  ▀▀▀ ▀   ▀   ▀   ▀
    """
  expect width_of("sin x") == 23
  expect seen("log_(1/2) 8 + sin^2 x") == `log_{{1}/{2}}␣8+sin^{2}␣x`
}

test "after a dot, a sign or a relation, and before f or g, there's one blank dot" {
  (before, after) = each(("2 *", "sin 2x"), ("2 -", "sin 2x"), ("2 =", "sin 2x"), ("2", "f(x)"))
  expect width_of("{before} {after}") == width_of("{before} x") - width_of("x") + width_of(after)
}

fn expect_readable(text: Str) {
  expect seen(text) == written(typeset.marks(shown_tree(text), [], []))
}

test "each form inside each other can be read back from its cells" {
  texts = nested_forms()
  expect texts.size > 3000
  for text in texts { expect_readable(text) }
}

test "any formula can be read back from its cells" (seed: u64) {
  for text in notations(seed, count: 5, max_size: 8) { expect_readable(text) }
}
