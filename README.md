# Large Print Formula Browser

A terminal program for a mathematics teacher with low vision. It finds exercises by topic or by
shape, and shows each formula in large block letters. Parts that don't fit are folded into lettered
boxes, and pressing a box's letter opens it.

    stet build
    tmp/main                              # some sample exercises
    tmp/main src/samples.txt --size 3     # a file of your own, in larger letters

## Keys

| Where | Key | What it does |
|-|-|-|
| The list | ↑ ↓, Enter | Choose an exercise, and read it |
| | T, S | Filter by topic, or by a usual shape |
| | / | Type a shape |
| | A | List all exercises again |
| A formula | A box's letter | Open that box |
| | N, D, E, R | Open a numerator, a denominator, an exponent or a root |
| | ↓ or Enter | Open the first piece |
| | ← → | The previous or next piece, or from the whole formula, exercise |
| | ↑, Backspace or Esc | Go back |
| | Home | Return to the whole formula |
| | W | Read where you are, and what each letter opens, in block letters |
| Anywhere | + − | Larger or smaller letters |
| | Space | The next screenful, when the last line says that there's more |
| | ?, Q | Help, and quit |

## Writing exercises

    # Quadratics
    Quadratic formula: x = (-b +- sqrt(b^2 - 4ac))/(2a)
    // A line that starts with # names a topic. A title is optional.
    |2x - 5| <= 9

The notation has `+ - +- * / ^ _ ! ' %`, the relations `= != < <= > >= ~`, commas, `( ) [ ] | |`,
`sqrt(x)`, `cbrt(x)`, `root(n, x)`, `abs(x)`, the usual functions as in `sin^2 x` and `log_2(x)`,
`pi`, `inf`, `deg`, and common Greek letters such as `theta`. Symbols such as `√ × ÷ ± ≤ π ²` work
too. NOTES.md says how doubtful cases are read.

`log10(x)`, with no spaces, means `log_10(x)`, and so for any other number. `log10 x` and
`log 2(x + 1)` can each be read two ways, so they're refused with advice.

`d/dx`, with any letter in place of x, is a fixed spelling, and so are `d^2/dx^2` and higher orders.
It's a fraction by itself, and what follows stands beside it, as in `d/dx (x^2 + 1)`. After any other
slash, factors that stand side by side all go under the bar, as in `-b/2a`, `dy/dx` and `P(x)/Q(x)`.
So write the chain rule as `dy/du * du/dx`. Without the `*`, the second fraction is misread.

## Typing a shape

    fraction containing a square root
    denominator containing variable and equation
    a^2 - b^2
    x^2 + #x + #
    root containing ?^2 + ?^2

In an example, a letter stands for any variable, `#` for any number and `?` for any part. The words
are fraction, numerator, denominator, root, square root, power, square, cube, base, exponent, sum,
difference, product, equation, inequality, absolute value, factorial, parentheses, function, trig,
logarithm, subscript, variable and number.

A function's name alone, such as `log`, `sin` or `sqrt`, works too, and so do sine, cosine and
tangent. It finds that function with any base, power or argument, and no other function: `sin`
doesn't find sinh or arcsin, and `log` doesn't find ln. In an example with an argument the base
counts, so `log(x)` doesn't find `log_2(x)`.

The words, and a name alone, may have any capitals, as in `Log` or `SQRT`. In an exercise or a longer
example, a name has to be in small letters, since `Log x` is a product of four letters.

For a search, a named function with a power, as in `sin^2 x`, is the same shape as `sin(x)^2`, both
in exercises and in what you type. That goes for every power, so a search doesn't tell the inverse
in `sin^-1 x` from a power.

Plain notation can't tell the function in `h(t)` from the product in `a(x + 1)`. So for a search, a
letter directly before parentheses is the same shape whichever letter it is, f and g included.
- `function` finds the named functions, such as sin and log, and any letter directly before
  parentheses, even in `a(x + 1)`. `product` and `parentheses` find `f(x)`, too.
- A typed shape of that form needs the parentheses to be there, so `f(x)` doesn't find `mgh`.
- Otherwise the letter is searched as a factor. `?^2 - ?^2` doesn't find `f(x)^2 - g(x)^2`, and
  `exponent containing function` doesn't find `e^f(x)`, unless the exercises say `(f(x))^2` and
  `e^(f(x))`.
- `sin^2 x (y + 1)` is searched as `sin(x)^2 (y + 1)`, where no letter stands before parentheses. So
  `f(x)` doesn't find `sin^2 f(x)` either, unless the exercise says `sin^2(f(x))`.

## What's proved

- Whichever parts are folded, the symbols that are chosen for a view mean just what that part of the
  formula does, when they're read by the order of operations with each box standing for its part. So
  no parenthesis that the order of operations needs is missing. src/reading.stet defines that reading.
- Unfolding more to fill spare room never makes a view that fitted stop fitting.
- Going back returns to the place that a part was opened from, even after steps to its neighbors.
- The loaded exercises and the unreadable lines add up to all the lines that were taken for
  exercises, and the opening message has as many lines as were unreadable.

## What's only tested

Reading plain notation, including bases and derivatives, and telling exercises from headings and
comments. Drawing the symbols as block letters of the chosen size. That folding finds a view that
fits. Which key opens which part, that every piece can be reached, and the line that says where you
are. Filters and shape searches, including that a function's name finds all its uses, and that
variables' names, spacing and where a function's power is written make no difference.
