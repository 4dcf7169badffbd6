# Reviews

## 2027-01-08, at 35ab82c

I read the code, and drove the built program through a pseudo-terminal. I tried:
- the ticket's pictures and prompt, about 50 formulas and 70 shapes, and gaps that README.md and
  NOTES.md name
- 19,200 random keys on generated files, in windows from 1 by 1 to 200 by 60 cells, with resizing
- formulas of 2,000 symbols, a title of 1 MB, 50,000 topics and 50,000 unreadable lines
- files that were empty, cut short, joined together, linked, replaced while open, in UTF-16 or
  Latin-1, or had escape codes in a title

Nothing panicked, and no step on the large inputs took over half a second.

### Bugs, worst first
1. **A search for part of a sum or a product misses exercises, with no warning.**

   | Exercise | Finds it | Doesn't find it |
   |-|-|-|
   | `c^2 = a^2 + b^2 - 2ab cos(gamma)` | `a^2 + b^2`, `sum containing a^2` | `sum containing a^2 + b^2` |
   | `2 sin x cos x` | `sin x cos x`, `product containing sin x` | `product containing sin x cos x` |
   | `2f(x)`, `f(x)g(x)` | `f(x)`, `product containing function` | `product containing f(x)` |

   The last column should find them too. NOTES.md says that an example "may match neighboring terms
   of a longer sum or product", and that longer sum or product contains them. Other containers work:
   `equation containing a^2 + b^2` finds the first exercise.
2. **A refused shape's advice blames a word that's right.** Press / and enter
   `fraction containg root`. It should point to `containg`, but says "'fraction' isn't the name of a
   shape", though README.md lists that word first. `fraction that contains a square root` gets the
   same. `square rot` blames 'square', and `cube root` blames 'cube'.
3. **Nested bars can be equally tall.** Open `y = |f(|x|)|` or `|ln|x||`. NOTES.md says that the bars
   of an absolute value are taller than any between them, as they are in `y = |h(|x|)|`. Here all
   four are 9 dots tall.
4. **Two keys don't work everywhere that README.md says.**
   - `?` should open help anywhere. It does nothing after W, nor on the report of unreadable lines,
     which is the first screen for a file of the two lines `x+` and `y`.
   - Backspace should go back from an opened part. It does nothing there if the terminal sends it as
     Ctrl-H (byte 8), though that byte does erase at the shape prompt.

### For the owner to decide
These look deliberate, but could mislead her, and none gives a warning.
- **g as gravity.** `mg(h - 1)^2` is drawn as m(g(h − 1))², and `(1/2)g(t - 1)^2` likewise. The added
  parentheses square g too. `ma(h - 1)^2` is drawn as written.
- **A dot after an argument.** `cos(x) * 2x` is now cos x·2x, and `ln(2) * 3` is ln 2·3. The argument
  is closer to the dot than to its name, so that's easily read as ln 6. And `sin 2*x` looks like
  sin(2x), but means sin(2) times x, so the shape `sin 2x` doesn't find it.
- **A derivative's order.** `y^(4)` and `f^(4)(x)` lose the order's parentheses, and become powers.
- **A ratio with no title.** `x:4 = 2` loads as the formula 4 = 2, with the title x.
- **Exercises that become topics.** `# 3: x+1`, `##4: z` and `#a: y` are neither listed nor reported.
- **Other misreadings.** `mv - mu` is mv − μ, `sin 1/x` and `sin x/pi` divide the sine, `log 2 x` and
  `log10x` have no base, `a -+ b` is a − (+b), and `1,000` is two items. `|3|x| - 2|`, `asin(x)`,
  `cos y dy/dx`, `dy/du du/dx` and `d/(dx) (x^3)` are misread just as README.md and NOTES.md say.
- **Searches that miss.** `arcsin` doesn't find `sin^-1 x`, nor `log` `Log x`, nor `?^2 - ?^2`
  `f(x)^2 - g(x)^2`, nor `exponent containing function` `e^f(x)`. A short typo such as `sqr` or
  `sinn` is searched as a formula.
- **Empty frames.** At the prompt, `√`, `²`, `×` and `~` are all the same empty frame in block
  letters, though each is valid notation.
- **"Outermost".** In `sqrt(1/x) + a/b`, with no box, N opens the 1 under the root and not the a.
