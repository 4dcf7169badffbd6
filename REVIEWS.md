# Reviews

## 2027-01-08, at 35ab82c

I read the code, and drove the built program through a pseudo-terminal. I tried:
- the ticket's pictures and prompt, about 50 formulas and 70 shapes, and gaps that README.md and
  NOTES.md name
- 19,200 random keys on generated files, in windows from 1 by 1 to 200 by 60 cells, with resizing
- formulas of 2,000 symbols, a title of 1 MB, 50,000 topics and 50,000 unreadable lines
- files that were empty, cut short, joined together, linked, replaced while open, in UTF-16 or
  Latin-1, or had escape codes in a title

Nothing panicked, and no step on the large inputs took over half a second.

### Bugs, worst first
1. **A search for part of a sum or a product misses exercises, with no warning.**

   | Exercise | Finds it | Doesn't find it |
   |-|-|-|
   | `c^2 = a^2 + b^2 - 2ab cos(gamma)` | `a^2 + b^2`, `sum containing a^2` | `sum containing a^2 + b^2` |
   | `2 sin x cos x` | `sin x cos x`, `product containing sin x` | `product containing sin x cos x` |
   | `2f(x)`, `f(x)g(x)` | `f(x)`, `product containing function` | `product containing f(x)` |

   The last column should find them too. NOTES.md says that an example "may match neighboring terms
   of a longer sum or product", and that longer sum or product contains them. Other containers work:
   `equation containing a^2 + b^2` finds the first exercise.
2. **A refused shape's advice blames a word that's right.** Press / and enter
   `fraction containg root`. It should point to `containg`, but says "'fraction' isn't the name of a
   shape", though README.md lists that word first. `fraction that contains a square root` gets the
   same. `square rot` blames 'square', and `cube root` blames 'cube'.
3. **Nested bars can be equally tall.** Open `y = |f(|x|)|` or `|ln|x||`. NOTES.md says that the bars
   of an absolute value are taller than any between them, as they are in `y = |h(|x|)|`. Here all
   four are 9 dots tall.
4. **Two keys don't work everywhere that README.md says.**
   - `?` should open help anywhere. It does nothing after W, nor on the report of unreadable lines,
     which is the first screen for a file of the two lines `x+` and `y`.
   - Backspace should go back from an opened part. It does nothing there if the terminal sends it as
     Ctrl-H (byte 8), though that byte does erase at the shape prompt.

### For the owner to decide
These look deliberate, but could mislead her, and none gives a warning.
- **g as gravity.** `mg(h - 1)^2` is drawn as m(g(h − 1))², and `(1/2)g(t - 1)^2` likewise. The added
  parentheses square g too. `ma(h - 1)^2` is drawn as written.
- **A dot after an argument.** `cos(x) * 2x` is now cos x·2x, and `ln(2) * 3` is ln 2·3. The argument
  is closer to the dot than to its name, so that's easily read as ln 6. And `sin 2*x` looks like
  sin(2x), but means sin(2) times x, so the shape `sin 2x` doesn't find it.
- **A derivative's order.** `y^(4)` and `f^(4)(x)` lose the order's parentheses, and become powers.
- **A ratio with no title.** `x:4 = 2` loads as the formula 4 = 2, with the title x.
- **Exercises that become topics.** `# 3: x+1`, `##4: z` and `#a: y` are neither listed nor reported.
- **Other misreadings.** `mv - mu` is mv − μ, `sin 1/x` and `sin x/pi` divide the sine, `log 2 x` and
  `log10x` have no base, `a -+ b` is a − (+b), and `1,000` is two items. `|3|x| - 2|`, `asin(x)`,
  `cos y dy/dx`, `dy/du du/dx` and `d/(dx) (x^3)` are misread just as README.md and NOTES.md say.
- **Searches that miss.** `arcsin` doesn't find `sin^-1 x`, nor `log` `Log x`, nor `?^2 - ?^2`
  `f(x)^2 - g(x)^2`, nor `exponent containing function` `e^f(x)`. A short typo such as `sqr` or
  `sinn` is searched as a formula.
- **Empty frames.** At the prompt, `√`, `²`, `×` and `~` are all the same empty frame in block
  letters, though each is valid notation.
- **"Outermost".** In `sqrt(1/x) + a/b`, with no box, N opens the 1 under the root and not the a.

## 2027-01-08, at 857aa11

A second look at the same code, where the review above didn't go. Its findings aren't repeated.
Through a pseudo-terminal, I tried:
- long numbers screenful by screenful, what a box takes in beside a derivative, and about 45 more
  formulas and 30 shapes
- 320 generated formulas as shapes with other letters. Each found itself, and renaming changed no list.
- 60 runs of keys, sent at once and one at a time, which ended on the same screens
- pasting and editing at the prompt, reopening menus and help, an empty list, and the cursor's place
- Ctrl-Z and `fg`, signals, a closed terminal, pipes, a folder for a file, and bad options

Nothing panicked or hung.

### Bugs, worst first
These are in 80 by 24 cells at size 2, unless they say otherwise.

1. **Different numbers look exactly alike when they're paged.** Open `Light: c = 300000000`, and
   press A and then Space. Do the same with `30000000` and `300000000000`. She should be able to read
   which number she has, since NOTES.md promises every piece of a formula. But all three give the same
   two screenfuls, cell for cell, down to "(1 of 2)". Nothing says how far they overlap, so the zeros
   can't be counted, and ↓ says "This has no smaller pieces". Only the list's small print differs.

   | Window and size | Numbers with identical screenfuls |
   |-|-|
   | 80 by 24, size 2 | `0.0000005` and `0.0000000005` |
   | 80 by 24, size 3 | `300000` and `3000000`, or `0.00005` and `0.000005` |
   | 120 by 35, size 4 | `300000` and `30000000` |

2. **Folding changes what a derivative applies to.** Open `d/dx(x^2) * sin x`, a term of the product
   rule, which is 2x sin x. By rule 1, the sine should stay outside what d/dx applies to, as it does in
   120 by 35 cells. Instead she sees d/dx and one box, A, which opens to (x²)·sin x with the sine
   boxed. That reads as the derivative of the whole product, 2x sin x + x² cos x. `d/dx(x^2) * y` and
   `d/dx(x^2) * e^x` do the same. The proved rule "Meaning" permits it, as d/dx is only a factor there.
3. **A last `?` doesn't stand for the rest of a sum after a minus.** NOTES.md says that a `?` at the
   end of a sum "stands for all the rest", and that a difference counts as a sum. So the last column
   should find these too, but it leaves them out with no warning.

   | Exercise | Finds it | Doesn't find it |
   |-|-|-|
   | `x^2 - 5x + 6 = 0` | `x^2 + ? = 0`, `x^2 - ?` | `x^2 - ? = 0` |
   | `sqrt(1 - x^2 - y^2)` | `sqrt(1 + ?)` | `sqrt(1 - ?)` |
   | `x^2 - 5x + sqrt 2` | `x^2 + ? containing root` | `x^2 - ? containing root` |

4. **A logarithm's base is lost after a letter's power.** By rule 7, `log^n_2(x)` should be shown with
   the base 2, or refused. It loads with no warning, and is drawn with the power n₂ and no base.

### For the owner to decide
These look deliberate, but could mislead her, and none gives a warning.
- **A factor after a fraction.** `1/2 + sqrt(3)/2 i` has 2i under the bar, `(a+b)/2 h` has 2h, and
  `x^2/2 ln x` has 2 ln x. README.md gives that rule, but `1/2x` is refused for the same doubt.
- **A `*` before a slash.** `sqrt(3)*x/2` is √3 times x/2, so `fraction containing square root` misses
  it, and finds `sqrt(3)x/2`. The shape `n(n+1)/2` misses `n*(n+1)/2`, though NOTES.md says that an
  example ignores a product's dot.
- **A sign after an argument.** `sin(2x + 30)°` is drawn as (sin(2x + 30))°, with the degrees on the
  sine. `ln(x+1)^2` is drawn as (ln(x + 1))², where a textbook often means 2 ln(x + 1).
- **Other misreadings.** `(3, 4)/5` loses the vector's parentheses, `e^2x` is e²x, `a_ij` is aᵢ times j,
  and `lg(x+1)^2` is l(g(x + 1))². In `y = x^2 # easy`, the remark becomes five more factors.
- **Searches that miss.** `a^2 + b^2` doesn't find `x_1^2 + x_2^2`, though she may take x₁ for a
  variable's name. `function` doesn't find `f^-1(x)`, nor `base containing number` `log_2(x)`.
  `sin x or cos x` and `fraction?` are searched as formulas.
- **Editing at the prompt.** The block letters show only the end of the text. After `a^2+b^2+c^2+d`,
  Home and `z`, they haven't changed, so she can't see a correction in large print.
- **Titles from a word processor.** In block letters, the ’ and – of `Pythagoras’ theorem – 1` are
  empty frames, though a formula may have both.
- **Nothing to look at.** At size 50, a formula's screen has no block letters and doesn't say why.
  After a search with no match, the cursor that a magnifier follows is hidden on the last row, far
  from "No match".
