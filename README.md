# Large Print Formula Browser

This is a terminal program for a mathematics teacher with low vision. It finds your exercises by topic
or by shape, and shows each formula in large block letters. It never shrinks those letters. Parts that
don't fit are folded into lettered boxes, which you open one at a time, and the first line of the
screen says where you are.

## Try it

Build the program, and start it with its sample exercises:

    stet build
    tmp/main

Then find a fraction that contains a square root, open it, open its numerator, and come back.

| Do this | The first line then says |
|-|-|
| Press `/`, type `fraction containing a square root`, and press Enter. | `1 of 4: all topics, fraction containing a square root` |
| Press Enter to open the selected exercise. | `Quadratic formula > whole formula` |
| Press N to open its numerator. | `Quadratic formula > right side > numerator` |
| Press ↑ to come back. | `Quadratic formula > whole formula` |

Another ↑ returns to the list, and Q quits. You can also start the program in these ways:

    tmp/main src/samples.txt --size 3     # a file of your own, in larger letters
    tmp/main --one-line                   # each formula on one line, until you press Tab

## Keys

| Where | Key | What it does |
|-|-|-|
| The list | ↑ ↓, Enter | Choose an exercise, and read it |
| | T, S | Filter by topic, or by a usual shape |
| | / | Type a shape |
| | A | List all exercises again |
| A formula | A box's letter | Open that box |
| | N, D, E, R | Open a numerator, a denominator, an exponent or a root |
| | ↓ or Enter | Open the first piece |
| | ← → | Go to the previous or next piece, or from the whole formula, exercise |
| | ↑, Backspace or Esc | Go back |
| | Home | Return to the whole formula |
| | W | Read where you are, and what each letter opens, in block letters |
| Both of those | Tab | Switch between several lines and one, until you quit |
| Anywhere but in a shape that you're typing | + − | Make the letters larger or smaller |
| | Space | Show the next screenful, when the last line says that there's more |
| | ?, Q | Open help, and quit |

## Searching by shape

After `/`, you can type words, a function's name or an example. `containing` and `and` join them.

    fraction containing a square root
    denominator containing variable and equation
    log
    x^2 + #x + #
    root containing ?^2 + ?^2

**The words** are fraction, numerator, denominator, root, square root, power, square, cube, base,
exponent, sum, difference, product, equation, inequality, absolute value, factorial, parentheses,
function, trig, logarithm, subscript, variable and number. They may have any capitals.

**A function's name** alone, such as `log`, `Sqrt` or `arctangent`, finds that function with any base,
power or argument. It finds no other function, so `sin` doesn't find sinh or arcsin, and `log` doesn't
find ln. In an example the base counts, so `log(x)` doesn't find `log_2(x)`.

**In an example,** a letter stands for any variable, `#` for any number and `?` for any part. A number
finds any number of exactly the same value, so `0.5x` finds `.5x` and `0.50x`. An example may match
neighboring terms of a longer sum, or factors of a longer product, with or without their dots.

A `?` at the end of a sum stands for all the rest. After a minus or a ±, that rest has to begin with
the same sign, so `x^2 - ? = 0` finds `x^2 - 5x + 6 = 0` and not `x^2 + 5x - 6 = 0`. `x^2 + ? = 0`
finds both.

If a shape is refused, the advice is shown in block letters. Esc, Backspace or Enter then returns to
what you typed, and the filter is unchanged.

## Writing exercises

A file has one exercise on each line. The program first reports any lines that it can't read, by line
and column, and it loads the rest.

    # Quadratics
    Quadratic formula: x = (-b +- sqrt(b^2 - 4ac))/(2a)
    // A line that starts with # names a topic. A title is optional.
    |2x - 5| <= 9

A line that starts with `#` and then directly a digit is never a topic. `#3: x + 1` is an exercise,
and `# 2D shapes` is a topic, while `#3 x + 1` and `#2D shapes` are reported with advice.

The notation has `+ - +- * / ^ _ ! ' %`, the relations `= != < <= > >= ~`, commas, `( ) [ ] | |`,
`sqrt(x)`, `cbrt(x)`, `root(n, x)`, `abs(x)`, the usual functions as in `sin^2 x` and `log_2(x)`,
`pi`, `inf`, `deg`, and common Greek letters such as `theta`. Symbols such as `√ × ÷ ± ≤ π ²` work
too. Each of the six trig functions has its inverse and hyperbolic forms, as in `arcsec`, `coth`,
and `arcsinh` or `arsinh`. `log10(x)`, with no spaces, means `log_10(x)`, and so for any other number.

After a slash, factors that stand side by side all go under the bar, as in `-b/2a`, `dy/dx` and
`P(x)/Q(x)`. The exception is `d/dx`, with any letter in place of x, or a higher order such as
`d^2/dx^2`. That's a fraction by itself, and it applies to the factors after it, up to the next `*`
that you write. So `d/dx(x^2) * sin x` is 2x sin x, and `d/dx(x^2) sin x` is the derivative of the
product.

Spellings that people use with two meanings, such as `1/2x`, `sin pi/6` and `log10 x`, are refused
with advice, in a typed shape too. NOTES.md lists them, and has the finer rules for reading, drawing
and searching.

## What you see

A long formula goes on in further lines, which break before a relation, before the sign between two
terms, or after a list's comma. Parts that still don't fit become boxes. In the list's preview, the
boxes have no letters.

A named function has no parentheses around a single letter or number, whether or not you typed them,
as in sin x, cos π and log₂ 8. They stay wherever the formula would be misread without them, as in
`sin(x) y` and `ln(2) * 3`.

A number that's too large for the window is paged. The first line then ends with the digits that are
whole on this screenful, counted from the left, and how many the number has. It says
`digits 4 to 9 of 9`, `digit 3 of 9`, or `9 digits` if none is whole. W gives that count in block
letters.

## Limits

These lines load with no warning, but may not be read as you mean them.

| This | Is read as | Write instead |
|-|-|-|
| `log^n_2(x)` | the power n₂, and loses its base | `log_2^n(x)` |
| `log 2 x`, `log10x` | log(2x), log(10x) | `log_2(x)`, `log_10(x)` |
| `sqrt f(x)^2`, `e^f(x)^2` | only the f under the root or in the exponent | `sqrt(f(x)^2)`, `e^(f(x)^2)` |
| `e^2x`, `a_ij` | e² times x, aᵢ times j | `e^(2x)`, `a_(ij)` |
| `sin 1/x`, `sin x/pi`, `sin x/(2)`, `sin 2*x` | a sine that's then divided or multiplied | `sin(1/x)`, `sin(2x)` and so on |
| `sin(2x + 30)°`, `ln(x+1)^2` | the degrees or the square of the whole function | `sin((2x + 30)°)`, `ln((x+1)^2)` |
| `asin(x)`, `acos(x)`, `atan(x)`, `Log x`, `lg(x)` | products of letters, such as a times sin x | `arcsin(x)`, `log x` and so on |
| `sqrt(3)/2 i`, `x^2/2 ln x`, `dy/du du/dx` | fractions with the next factor under the bar | `sqrt(3)/2 * i`, `dy/du * du/dx` and so on |
| `d/(dx) (x^3)`, `d^2/dx (x^3)` | ordinary fractions, with x³ under the bar | `d/dx (x^3)`, `d^2/dx^2 (x^3)` |
| `cos y dy/dx` | cos(y dy) over dx | `cos y * dy/dx` |
| `y^(4)`, `(3, 4)/5` | a power and a fraction, without those parentheses | `y^((4))`, `((3, 4))/5` |
| `\|3\|x\| - 2\|` | \|3\| times x times \|−2\|, as a bar closes as soon as it can | `\|3 abs(x) - 2\|` |
| `mv - mu`, `1,000`, `a -+ b` | mv − μ, two items, a − (+b) | `mv - m u`, `1000`; there's no ∓ |
| `x:4 = 2` | the formula 4 = 2 with the title x | `x/4 = 2` |
| `# 3: x + 1`, `##4: z`, `#a: y` | topics, which aren't reported | `#3: x + 1`, `a: y` and so on |
| `y = x^2 # easy` | five more factors | the remark in the title, or on a `//` line |

These searches miss with no warning.

| This shape | Misses | Do this instead |
|-|-|-|
| `sum containing a^2 + b^2`, `product containing f(x)` | `a^2 + b^2 - c`, `2f(x)` | Type the example alone. |
| `n(n+1)/2`, `fraction containing root` | `n*(n+1)/2`, `sqrt(3)*x/2`, where the `*` ends the numerator | Leave the `*` out of the exercise. |
| `?^2 - ?^2`, `exponent containing function` | `f(x)^2 - g(x)^2`, `e^f(x)` | Write `(f(x))^2` and `e^(f(x))` in the exercise. |
| `a^2 + b^2` | `x_1^2 + x_2^2` | Type `?^2 + ?^2`. |
| `arcsin`, `function`, `base containing number` | `sin^-1 x`, `f^-1(x)`, `log_2(x)` | Type `sin^-1 ?`, `f^-1(?)` or `log_#(?)`. |
| `sqr`, `fraction?`, `sin x or cos x` | what you meant, since they're searched as formulas | Correct the word, or search twice. |

The screen and the keys have these limits.
- `?` doesn't open help from a message, such as W's or the report of unreadable lines. Press Esc first.
- Backspace doesn't go back if your terminal sends it as Ctrl-H. Press Esc instead.
- In `|ln|x||` and `|f(|x|)|`, the outer bars are no taller than the inner ones. Press ↓ to see what
  the outer ones hold.
- In `sqrt(1/x) + a/b`, N opens the 1 and not the a. Use ↓ and → to reach the second term first.
- The advice on a refused shape may blame a word that's right, as it blames `fraction` in
  `fraction containg root`. Check the other words too. For `cube root`, type `cbrt`.
- In a title or at the prompt, the block letters for `√ ² × ~ ’ –` are empty frames. Write
  `sqrt ^2 * ≈ ' -` instead.
- The prompt's block letters show only the end of what you type, so correct it from the end. In 80 by
  24 cells, j, β and φ are whole there up to size 4, digits, capitals and letters such as y, g and p up
  to size 6, and low letters such as x up to size 8.
- At a size such as 50, a formula's screen may have no block letters, and doesn't say why. Press −.
- After a search with no match, the cursor that a magnifier follows is hidden. The first line starts
  with `None`, and A lists everything again.

## What's proved

These rules are about a formula as the program has read it, and the symbols that it chooses to show.
That it reads your notation as you meant it, draws those symbols correctly (parentheses included) and
gets each key from the terminal is only tested. So is what a search finds. No proof rules out a crash
or a hang.

A *view* is the whole formula or an opened part, with its boxes.

- **Meaning.** However a view is folded, it means just what that part of the formula does, if you
  read it by the order of operations, with each box standing for its part. So no parenthesis that the
  order of operations needs is missing. src/reading.stet defines that reading.
- **A function's argument.** It goes without parentheses only if it's one number or symbol and the
  function's name is in view. Any next factor, with a dot or without, then shows a function's name or
  both d's of a derivative. That the parentheses really are left out of sin x is only tested.
- **A derivative.** Read as applying up to the next dot, `d/dx` takes in just the factors that it does
  in the formula, and no box after it hides that dot. Recognizing a `d/dx`, and finding a dot among the
  factors after it, are only tested.
- **Line breaks.** From top to bottom, a view's lines have each of its symbols once and in order, so
  no sign is lost, doubled or changed at a break. Where the lines break is only tested.
- **A fraction with a slash.** If a fraction is drawn on one line, its numerator comes first, and
  each side of the slash is just one number, name or box.
- **Several lines hide no more.** If a view fits on one line, it fits with several too, and they put
  nothing in a box that one line shows.
- **Fit.** A view fits if it would with each side of its main operation in a box. Unfolding more to
  fill spare room never makes it stop fitting. For this rule and the one before, it's only tested that
  the parts chosen for folding do become boxes, and that the view and the window are measured
  correctly.
- **Paging.** If a piece of a paged view was found to fit the window, some screenful is planned to
  take in all its columns, and some screenful all its rows. Finding those pieces, and that Space then
  shows each one whole, are only tested.
- **Going back.** After ↓, Enter or a letter opens a part, and any number of ← and →, one ↑,
  Backspace or Esc returns to the same place in the same exercise. None of these keys changes the
  letter size. Switching between several lines and one keeps your place and your letter size.
- **Letters.** A letter opens only a part that was given that letter. That a box shows the letter
  that opens it is only tested.
- **The right exercise.** Under any filter, opening the selected row gives that exercise's formula.
  That the row's text and its preview show the same exercise is only tested.
- **No missing exercise.** Each line that isn't blank, a `//` comment or a topic is either loaded or
  reported by its number. Any line that starts with `#` counts as a topic, even `# 3: x + 1`, unless a
  digit comes directly after the `#`. The opening message has each report, and the first list has each
  loaded exercise. Cutting the file into lines, which lines are readable, the titles and topics that
  exercises get, and wording and showing the message are only tested.

## What's only tested

These rules are tested on generated formulas or files.
- The cells of a drawn formula can be read back as its symbols, by a reader that goes by the shapes
  and positions of the ink (src/sight.tests). That includes the three blank dots beside a function's
  name. It reads letters and not words, so it can't tell sin from the product `s i n`.
- A formula can be copied from the screen by pressing each box's letter, at letter sizes 1 to 3, with
  every dot at full size, on one line or several.
- A short formula's breaks are those that a separate model picks by trying every set of breaks
  (src/breaks.tests). It's paged only if no choice of boxes fits on lines.
- With several lines, a sum, a relation or a list keeps no box whose contents the lines could hold.
- No box hides a function's name before its argument's parentheses, unless that call is the opened
  part and only that makes it fit.
- However a product is folded, each `d/dx` in it seems to apply to just the factors up to your next `*`.
- f and g have any other letter's pieces wherever a power or a factorial follows their parentheses.
- The list's preview is the same view as an opened formula in that room, with no letters in its boxes.
- A short formula, and each opened part of it, fits in any room in which some choice of boxes would.
  Any part but a long number or name fits in 27 by 17 dots.
- Each character of a text or a formula that fits the room is whole on some screenful, and no
  screenful is blank.
- On each screenful of a paged number, the first line names just the digits that are whole, so the
  number can be copied exactly wherever a digit fits.
- The arrows reach every number and name, no two places have the same description, and going back
  shows the earlier screen, even after help, W or a change of size and back.
- An example finds and contains just what a separate model says (src/shape_model.tests). A function's
  name finds all its uses, and variables' names, spacing and where a function's power is written make
  no difference.
- The formula that's searched is the one that's shown, apart from where a function's power stands,
  what f and g take as their argument, and whether a derivative before a dot is one factor.

The rest is tested mostly on chosen cases. That covers reading plain notation, including bases,
derivatives and where a function's argument ends, and which arguments are drawn without parentheses.
It covers the words of a shape and what they contain, the filters, the advice on a refused shape, and
the prompt's rows and letters. It also covers the boxes' letters, what N, D, E and R open, the words
that say where you are, and where the cursor rests.

## What's checked at run time

The program checks that a place belongs to the formula that's open, and that each box has a letter.
If either check failed, that would be a bug, and it would panic.
