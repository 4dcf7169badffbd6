# Large Print Formula Browser

A terminal program for a mathematics teacher with low vision. It finds exercises by topic or by
shape, and shows each formula in large block letters. A long formula goes on in further lines, which
break before a relation, before the sign between two terms, or after a list's comma. Parts that still
don't fit are folded into lettered boxes, and pressing a box's letter opens it. In the list's preview,
the boxes have no letters.

    stet build
    tmp/main                              # some sample exercises
    tmp/main src/samples.txt --size 3     # a file of your own, in larger letters
    tmp/main --one-line                   # start with each formula on one line

## Keys

| Where | Key | What it does |
|-|-|-|
| The list | ↑ ↓, Enter | Choose an exercise, and read it |
| | T, S | Filter by topic, or by a usual shape |
| | / | Type a shape |
| | A | List all exercises again |
| A formula | A box's letter | Open that box |
| | N, D, E, R | Open a numerator, a denominator, an exponent or a root |
| | ↓ or Enter | Open the first piece |
| | ← → | The previous or next piece, or from the whole formula, exercise |
| | ↑, Backspace or Esc | Go back |
| | Home | Return to the whole formula |
| | W | Read where you are, and what each letter opens, in block letters |
| Both of those | Tab | Switch between several lines and one, until you quit |
| Anywhere | + − | Larger or smaller letters |
| | Space | The next screenful, when the last line says that there's more |
| | ?, Q | Help, and quit |

A number that's too large for the window is paged. The line that says where you are then ends with the
digits that are whole on this screenful, counted from the left, and how many the number has:
`digits 4 to 9 of 9`, `digit 3 of 9`, or `9 digits` if none is whole. W gives that count in block
letters.

## Writing exercises

    # Quadratics
    Quadratic formula: x = (-b +- sqrt(b^2 - 4ac))/(2a)
    // A line that starts with # names a topic. A title is optional.
    |2x - 5| <= 9

A line that starts with `#` and then directly a digit is never a topic. `#3: x + 1` is an exercise,
and `# 2D shapes` is a topic, while `#3 x + 1` and `#2D shapes` are reported with advice.

The notation has `+ - +- * / ^ _ ! ' %`, the relations `= != < <= > >= ~`, commas, `( ) [ ] | |`,
`sqrt(x)`, `cbrt(x)`, `root(n, x)`, `abs(x)`, the usual functions as in `sin^2 x` and `log_2(x)`,
`pi`, `inf`, `deg`, and common Greek letters such as `theta`. Symbols such as `√ × ÷ ± ≤ π ²` work
too. Each of the six trig functions has its inverse and hyperbolic forms, as in `arcsec`, `coth`,
and `arcsinh` or `arsinh`. NOTES.md says how doubtful cases are read.

`log10(x)`, with no spaces, means `log_10(x)`, and so for any other number. `log10 x`,
`log 2(x + 1)` and `loga(x)` can each be read two ways, so they're refused with advice.

A function's argument needs parentheses, brackets or bars if it's followed by a division by a
number, or by a factor in parentheses or brackets. So `sin pi/6`, `cos 2(x - 30°)`, `ln f(x)` and
`sin x (1 + cos x)` are refused with advice, in a typed shape too. Write `sin(pi/6)` or `sin(pi)/6`,
`cos(2(x - 30°))`, `ln(f(x))` and `sin x * (1 + cos x)`. A root or `abs` takes one factor, so
`sqrt 3/2` is half of √3.

`d/dx`, with any letter in place of x, is a fixed spelling, and so are `d^2/dx^2` and higher orders.
It's a fraction by itself, and what follows stands beside it, as in `d/dx (x^2 + 1)`. After any other
slash, factors that stand side by side all go under the bar, as in `-b/2a`, `dy/dx` and `P(x)/Q(x)`.
So write the chain rule as `dy/du * du/dx`. Without the `*`, the second fraction is misread.

`d/dx` applies to the factors after it, up to the next multiplication dot that you write, so
`d/dx(x^2) * sin x` is 2x sin x. No box holds both one of those factors and something after that dot,
unless it holds the `d/dx` too. Without the `*`, `d/dx(x^2) sin x` is the derivative of the product.

These load with no warning, but may not be read as you mean them:
- A bar closes as soon as it can, so `|3|x| - 2|` is |3| times x times |−2|. Write `|3 abs(x) - 2|`.
- `asin`, `acos` and `atan` are a times a function, as in `y = asin(bx)`. For the inverses, write
  `arcsin`, `arccos` and `arctan`.
- `cos y dy/dx` is cos(y dy) over dx. Write `cos y * dy/dx`.
- `sin x/pi` and `sin x/(2)` divide the sine, as `sin x/x` does. To divide x, write `sin(x/pi)` or
  `sin(x/2)`.

## How functions are drawn

A named function such as sin or log has no parentheses around a single letter or number, whether or
not you typed them: sin x, ln 2, cos π, log₂ 8. Three blank dots stand between the name, with any
power or base, and that argument. They also stand between the name and a factor before it that has
no multiplication dot, as in ab sin C and 2 sin(x + 1).

Any other argument has parentheses, as in sin(2x), sin(30°) and ln(|x|). So does one that's in a
box, and so do f and g. They also stay wherever the formula would be misread without them:
- before another factor, with a dot or without, since `sin(x) y` isn't sin xy and `ln(2) * 3` isn't
  ln 6. Another named function or a derivative ends the argument by itself, as in sin x cos x and
  cos y·dy/dx, unless a box hides that name or one of the d's.
- after a function's name that's in a box, which would otherwise look like a factor.

f and g before parentheses are functions, unless a power or a factorial follows those parentheses.
Plain notation can't tell the function in `g(x)^2` from gravity in `mg(h - 1)^2`, so there they're
shown like any other letter, and nothing is added. Write `(f(x))^2` to keep a function's value
together under a power.

## Typing a shape

    fraction containing a square root
    denominator containing variable and equation
    a^2 - b^2
    x^2 + #x + #
    root containing ?^2 + ?^2

In an example, a letter stands for any variable, `#` for any number and `?` for any part. A number
finds any number of exactly the same value, so `0.5x` finds `.5x` and `0.50x`.

A `?` at the end of a sum stands for all the rest. After a minus or a ±, that rest has to begin with
the same sign, so `x^2 - ? = 0` finds `x^2 - 5x + 6 = 0` and not `x^2 + 5x - 6 = 0`. `x^2 + ? = 0`
finds both.

The words are fraction, numerator, denominator, root, square root, power, square, cube, base,
exponent, sum, difference, product, equation, inequality, absolute value, factorial, parentheses,
function, trig, logarithm, subscript, variable and number. A mixed chain such as `sqrt x < y = 1` is
both an equation and an inequality, and each contains every side of it.

Parentheses around earlier terms make them one term. So `a + b + c` doesn't find `(x + y) + z`, which
needs `(a + b) + c`, and that doesn't find `x + y + z`. Products are alike: `(xy)z` needs `(ab)c`.

If a shape is refused, the advice is shown in block letters. Esc, Backspace or Enter then returns to
what you typed, and the filter is unchanged.

What you type is shown in block letters too. If they're too tall for the window, they move up just
enough for the last one to be whole, so the others may lose their tops. A letter that's taller than
the room stays cut off at the bottom. In 80 by 24 cells, j, β and φ are whole up to size 4, digits,
capitals and letters such as y, g and p up to size 6, and low letters such as x up to size 8.

A function's name alone, such as `log`, `sin` or `sqrt`, works too, and so do full names such as
sine, secant and arctangent. It finds that function with any base, power or argument, and no other
function: `sin` doesn't find sinh or arcsin, and `log` doesn't find ln. In an example with an
argument the base counts, so `log(x)` doesn't find `log_2(x)`.

The words, and a name alone, may have any capitals, as in `Log` or `SQRT`. In an exercise or a longer
example, a name has to be in small letters, since `Log x` is a product of four letters.

For a search, a named function with a power, as in `sin^2 x`, is the same shape as `sin(x)^2`, both
in exercises and in what you type. That goes for every power, so a search doesn't tell the inverse
in `sin^-1 x` from a power.

Plain notation can't tell the function in `h(t)` from the product in `a(x + 1)`. So for a search, a
letter directly before parentheses is the same shape whichever letter it is, f and g included.
- `function` finds the named functions, such as sin and log, and any letter directly before
  parentheses, even in `a(x + 1)`. `product` and `parentheses` find `f(x)`, too.
- A typed shape of that form needs the parentheses to be there, so `f(x)` doesn't find `mgh`.
- Otherwise the letter is searched as a factor. `?^2 - ?^2` doesn't find `f(x)^2 - g(x)^2`, and
  `exponent containing function` doesn't find `e^f(x)`, unless the exercises say `(f(x))^2` and
  `e^(f(x))`.

## What's proved

These rules are about a formula as the program has read it, and the symbols that it chooses to show.
That it reads your notation as you meant it, draws those symbols correctly (parentheses included) and
gets each key from the terminal is only tested. So is what a search finds. No proof rules out a crash
or a hang.

A *view* is the whole formula or an opened part, with its boxes.

- **Meaning.** However a view is folded, it means just what that part of the formula does, if you
  read it by the order of operations, with each box standing for its part. So no parenthesis that the
  order of operations needs is missing. src/reading.stet defines that reading.
- **A function's argument.** It goes without parentheses only if it's one number or symbol and the
  function's name is in view. Any next factor, with a dot or without, then shows a function's name or
  both d's of a derivative. That the parentheses really are left out of sin x is only tested.
- **A derivative.** Read as applying up to the next dot, `d/dx` takes in just the factors that it does
  in the formula, and no box after it hides that dot. Recognizing a `d/dx`, and finding a dot among the
  factors after it, are only tested.
- **Line breaks.** From top to bottom, a view's lines have each of its symbols once and in order, so
  no sign is lost, doubled or changed at a break. Where the lines break is only tested.
- **A fraction with a slash.** If a fraction is drawn on one line, its numerator comes first, and
  each side of the slash is just one number, name or box.
- **Several lines hide no more.** If a view fits on one line, it fits with several too, and they put
  nothing in a box that one line shows.
- **Fit.** A view fits if it would with each side of its main operation in a box. Unfolding more to
  fill spare room never makes it stop fitting. For this rule and the one before, it's only tested that
  the parts chosen for folding do become boxes, and that the view and the window are measured
  correctly.
- **Paging.** If a piece of a paged view was found to fit the window, some screenful is planned to
  take in all its columns, and some screenful all its rows. Finding those pieces, and that Space then
  shows each one whole, are only tested.
- **Going back.** After ↓, Enter or a letter opens a part, and any number of ← and →, one ↑,
  Backspace or Esc returns to the same place in the same exercise. None of these keys changes the
  letter size. Switching between several lines and one keeps your place and your letter size.
- **Letters.** A letter opens only a part that was given that letter. That a box shows the letter
  that opens it is only tested.
- **The right exercise.** Under any filter, opening the selected row gives that exercise's formula.
  That the row's text and its preview show the same exercise is only tested.
- **No missing exercise.** Each line that isn't blank, a `//` comment or a topic is either loaded or
  reported by its number. Any line that starts with `#` counts as a topic, even `# 3: x + 1`, unless a
  digit comes directly after the `#`. The opening message has each report, and the first list has each
  loaded exercise. Cutting the file into lines, which lines are readable, the titles and topics that
  exercises get, and wording and showing the message are only tested.

## What's only tested

On generated formulas or files:
- The cells of a drawn formula can be read back as its symbols, by a reader that goes by the shapes
  and positions of the ink (src/sight.tests). That includes the three blank dots beside a function's
  name. It reads letters and not words, so it can't tell sin from the product `s i n`.
- A formula can be copied from the screen by pressing each box's letter, at letter sizes 1 to 3, with
  every dot at full size, on one line or several.
- A short formula's breaks are those that a separate model picks by trying every set of breaks
  (src/breaks.tests). It's paged only if no choice of boxes fits on lines.
- With several lines, a sum, a relation or a list keeps no box whose contents the lines could hold.
- No box hides a function's name before its argument's parentheses, unless that call is the opened
  part and only that makes it fit.
- However a product is folded, each `d/dx` in it seems to apply to just the factors up to your next `*`.
- f and g have any other letter's pieces wherever a power or a factorial follows their parentheses.
- The list's preview is the same view as an opened formula in that room, with no letters in its boxes.
- A short formula, and each opened part of it, fits in any room in which some choice of boxes would.
  Any part but a long number or name fits in 27 by 17 dots.
- Each character of a text or a formula that fits the room is whole on some screenful, and no
  screenful is blank.
- On each screenful of a paged number, the first line names just the digits that are whole, so the
  number can be copied exactly wherever a digit fits.
- The arrows reach every number and name, no two places have the same description, and going back
  shows the earlier screen, even after help, W or a change of size and back.
- An example finds and contains just what a separate model says (src/shape_model.tests). A function's
  name finds all its uses, and variables' names, spacing and where a function's power is written make
  no difference.
- The formula that's searched is the one that's shown, apart from where a function's power stands,
  what f and g take as their argument, and whether a derivative before a dot is one factor.

Mostly on chosen cases: reading plain notation, including bases, derivatives and where a function's
argument ends; which arguments are drawn without parentheses; the words of a shape and what they
contain; the filters; the advice on a refused shape; the prompt's rows, and how far its letters move
up; the boxes' letters; what N, D, E and R open; and the words that say where you are.

## What's checked at run time

That a place belongs to the formula that's being read, and that each box has a letter. Either failing
would be a bug, and panics.
