# Notes

Where the program falls short of a rule, README.md names the exception under "Limits".

## Rules that must always hold
1. However it's folded or broken into lines, a view means just what my formula does. Parentheses stay
   wherever they're needed, no sign is lost, doubled or changed at a break, and no function,
   derivative or power seems to apply to more than it does in my exercise.
2. Parts are folded until the view fits, and my letters never shrink. Where a view fits on one line,
   several lines never hide anything that it shows.
3. I can reach every piece of a formula. One key opens a part, another takes me back, and a line
   says where I am.
4. Paging loses nothing. Any character that can fit on my screen is whole on some screenful, and I
   can tell from the screen exactly which number I have.
5. A shape search goes by structure. Spacing, other letters (f and g too), how a function is drawn,
   and writing `sin^2 x` for `sin(x)^2` never change what it finds, in my exercises or in a shape that
   I type. Only letters that make a fixed spelling are excepted, such as `pi`, `d/dx`, or a function's
   name that I type alone with any capitals. A spelling that rule 9 refuses isn't searched.
6. A function's name finds every exercise of mine that uses that function, and no other.
7. A `?` at the end of a sum stands for all the rest, whichever sign is before it.
8. No exercise of mine goes missing without my being told.
9. A logarithm's base, and a derivative in a fixed spelling such as `d/dx`, are shown as I meant
   them, or the line is refused and I'm told. Nor is a function's argument guessed where a division by
   a number, or a factor in parentheses or brackets, follows it. Unless it's wholly inside
   parentheses, brackets or bars, I'm told.
10. Whether I type `sin x` or `sin(x)`, I see the same picture. With its parentheses or without, the
    arrows reach the same pieces, by the same names.

## Other rules
Reading a file:
- If there's no exercise to show, the program says why and exits with 1.
- A word processor's line, paragraph or page break ends a line too. A title ends at the first colon.
- Letters that spell no known name are single variables, so words belong in the title. A name has to
  be in small letters. The longest wins, except that `abs` leaves its s to another, as in `absinC`.
- `÷` ranks with `*`, and is drawn as a fraction. `+-` is ±, while `+ -` adds a negative. A comma
  always separates items.
- A derivative's spelling may have spaces, a subscript or a letter for its order, as in `d / dx_1`
  and `d^n/dx^n`. A whole fraction can stand beside it, as in `d/dx 1/x`. `dd/dt` is read like `dy/dt`.
- Without parentheses, `^`, a root and `abs` take one factor, so `sqrt 3/2` is half of √3. A function
  takes the factors up to the next function or derivative, as in `sin 2x cos x`.
- Without parentheses, a letter's subscript is one number or name, as in `y_p''`, `v_f(t)` and
  `y_max - 1`. That name may have a subscript of its own.
- A formula can have 2,000 symbols, which keeps the deepest one within the stack.

These spellings have two meanings, and are refused with advice:
- `1/2x`, `n/2(a+b)`, the same with `÷`, `2 1/2`, `x2` and `n!=6`.
- A derivative among the factors after a slash, as in `1/r d/dr (r u)`.
- By rule 9, `sin pi/6`, `cos 2(x - 30°)`, `ln f(x)` and `sin x (1 + cos x)`. The number may have a
  sign, a power or more factors, as in `sin x/-2` and `sin x/2y`. Enclosing only a part of the argument
  doesn't help, as in `sin -(x)/2` and `ln|x|^2/2`, and nor does `abs`, as in `ln abs(x)/2`.
- A number after `log` that may be a base: `log10 x`, `log10 (x)`, `log 2(x + 1)`, `log2[x]`,
  `log2|x|`, `log2sin x` and `log2^-1(x)`. In `log 2x`, `log2x`, `log 100` and `log2 + 1`, it belongs
  to the argument.
- A letter that touches `log` and may be a base: `loga(xy)`, `loge x` and `logf(x)`. In `logxy`,
  `logx logy` and `log x y`, it belongs to the argument.

Drawing a formula:
- Before parentheses, f and g are shown as functions, and any other letter as a factor. In a base or a
  function's power, as in `log_g(x)` and `sin^f(x)`, they're letters like any other. That also holds
  where a power or a factorial directly follows their parentheses, as in `f'(x)^2` and `mg(h - 1)^2`.
  `(f(x))^2` keeps a function's value together. Unlike sin and log, f and g aren't named functions.
- Her own parentheses are kept even if they're redundant, unless a fraction's bar, a root, an
  exponent or a subscript takes over their job, or they're a named function's, around one letter or
  number. ∞ is neither, and a second pair, as in `sin((x))`, keeps both. Any other argument has
  parentheses, as in sin(2x), sin(30°) and ln(|x|).
- That letter or number keeps its parentheses if it's in a box, or the function's name is. It also
  keeps them if a factor follows, with a dot or without, unless the factor shows a named function's
  name or both d's of a derivative. Those of `d_1/d_2` and `(d + 1)/(d - 1)` don't count.
- Three blank dots stand before such an argument, and between a factor or a box and a named function,
  if there's no multiplication dot. Beside a fraction, they're counted from the end of its bar.
- A subscript that starts with a root's index gets parentheses, as the base in `log_(cbrt 2)(x)` does.
- The bars of an absolute value are taller than any between them.
- A derivative before a `*` is one piece, and has no parentheses around it. Among other factors, it
  stays in one box until there's room for its `d/dx`. `(d/dx)` counts as `d/dx`.
- Only a `*` that she writes ends a derivative. Where the dot that's drawn before a root's index would
  seem to, as in `d/dx 2cbrt(x)`, the derivative's factors get parentheses. Directly after `d/dx`, they
  take the place of that dot.
- Exponents are as large as other letters. Block letters leave out accents, and show an empty frame
  for a character that they lack.

Boxes:
- The folded rest of a sum keeps its signs: `a - b + c` becomes `a + A`, where A is `-b + c`.
- Parentheses and relations stay outside boxes if they can. As a last resort a box takes in its
  parentheses or the rest of a chain such as `0 < x < 1`, and a fraction goes on one line as `N/D`.
  Even a single letter is folded, if that's the only way to fit.
- N, D, E and R open the outermost such part, and then the leftmost. They reach into a box only if
  none is in view. Other boxes are lettered from A, and a view has at most 16 of those. They skip
  any capital that's a variable in the exercise, until no other letter is left.
- Where a named function's name doesn't fit, the whole call is boxed. A paged call shows its name.

Several lines:
- A line breaks only at the view's outer level. Lines start at the left, with two blank dots between
  them. Those are counted from the top of a capital, so a line of low letters has a little more above it.
- A line that starts in the middle of a side, or of a list's item, ends by the end of that side or
  item. So `+ 7 = 9` and `= 5, a − b` are never lines.
- Of the ways that fit, a view takes the fewest lines, then the fewest breaks before a sign, then the
  fewest before a relation, and then the fullest earlier lines.
- A view has no box if lines can hold all of it. Otherwise it starts from what one line would show,
  and opens boxes while lines can hold them.
- Signs, parentheses and relations come out of their boxes first. After that, the spare lines go to
  whole terms, sides or items from the left, and the rest of the chain stays in one box.
- After Tab, the last row says which layout she has, until the next key.

Paging:
- A view that fits no way stays on one line, and Space pages through it.
- Screenfuls overlap, and go across and then down. Space takes a shorter step where a character would
  otherwise never be whole, and skips what's blank. A character fits if its ink does, and that goes
  for parentheses, root signs, boxes and their letters too.
- The decimal point isn't counted among a paged number's digits. If the line that counts them is too
  long even with one step, it loses words from its start. W opens on the count, below where she is.
  The list's preview doesn't count digits, since Enter does.

The screens:
- Letter sizes go from 1 to 99. The size isn't saved, and starts at 2, or at `--size`.
- In a menu or a message, the list shrinks to as little as one row if a line of block letters needs
  the room. The list of exercises keeps its three rows, since Enter gives a formula all the room.
- The shape prompt gives up its blank row, and then its examples, while the letters that it shows
  need those rows. If they're still too tall, they move up by as few dots as make the last one whole,
  so the others may lose their tops. A letter that can't fit stays cut off at the bottom, and a space
  doesn't count as the last one.
- The terminal's own colors are used. Its cursor rests on the selected line or the line that says
  where she is, for a screen magnifier to follow.

Searching by a word or a name:
- A word or a function's name may follow a, an or the. A name has no plural, so `logs` is `log s`.
- `and` binds more loosely than `containing`.
- A word with more than three variables in it, Greek ones too, is refused as a misspelling.
- As names alone, the spellings of one function, such as `csc` and `cosec`, find each other, and
  `sqrt` finds `root(2, x)`. A name doesn't find a power that has the same value, so `sqrt` doesn't
  find `x^(1/2)`, nor `exp` `e^x`.
- The words `square`, `cube` and `square root` need a plain 2 or 3, and not `2.0`.
- A difference counts as a sum, and inverse and hyperbolic functions count as `trig`. A mixed chain
  such as `sqrt x < y = 1` is both an equation and an inequality, and each contains every side of it.
- A function contains its base, but not its power, so `sin containing number` doesn't find `sin^2 x`.
  A search doesn't tell the inverse in `sin^-1 x` from a power.
- `function` finds the named functions, and any letter directly before parentheses, even in
  `a(x + 1)`. That letter may have primes or a subscript, as in `y'(0)`, and after it
  `function containing` looks only between the parentheses. Otherwise the letter is a factor, so
  `product` and `parentheses` find `f(x)` too.
- The letters of `d/dx` count as variables, but the parentheses after it don't make a function.

Searching by an example:
- An example ignores parentheses, but those directly after a letter have to be there, so `f(x)` doesn't
  find `mgh`. And parentheses around earlier terms or factors make them one. So `(x + y) + z` needs
  `(a + b) + c`, which doesn't find `x + y + z`, and `(xy)z` needs `(ab)c`.
- An example may match neighbors in a chain of relations or a list too, so `x < 1` finds `0 < y < 1`.
- A last `?` stands for the rest of a product too. `-?` by itself isn't a sum, so `-? = 0` doesn't find
  `-x + 1 = 0`.
- An example contains only the pieces that it matches, so `f(?) containing root` doesn't find
  `h(t) sqrt t`, nor `?^2 + ?^2 containing trig` `x^2 + y^2 + sin z`. With `and`, both do.
- Its numbers go by value in exponents, bases and subscripts too, but `0.5` doesn't find `1/2`.
- A repeated letter needn't be the same variable, so `x + x` finds `a + b`.
- The order of terms and factors is part of a shape, so `x^2 + 1` doesn't find `1 + x^2`.
