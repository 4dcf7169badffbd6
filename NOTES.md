# Notes

## Rules that must always hold
1. However it's folded or broken into lines, a view means just what my formula does. Parentheses stay
   wherever they're needed, no sign is lost, doubled or changed at a break, and no function,
   derivative or power seems to apply to more than it does in my exercise.
2. Parts are folded until the view fits, and my letters never shrink. Where a view fits on one line,
   several lines never hide anything that it shows.
3. I can reach every piece of a formula. One key opens a part, another takes me back, and a line
   says where I am.
4. Paging loses nothing. Any character that can fit on my screen is whole on some screenful, and I
   can tell from the screen exactly which number I have.
5. A shape search goes by structure. Spacing, other letters (f and g too), how a function is drawn,
   and writing `sin^2 x` for `sin(x)^2` never change what it finds, in my exercises or in a shape that
   I type. Only letters that make a fixed spelling are excepted, such as `pi`, `d/dx`, or a function's
   name that I type alone with any capitals. A spelling that rule 9 refuses isn't searched.
6. A function's name finds every exercise of mine that uses that function, and no other.
7. A `?` at the end of a sum stands for all the rest, whichever sign is before it.
8. No exercise of mine goes missing without my being told.
9. A logarithm's base, and a derivative in a fixed spelling such as `d/dx`, are shown as I meant
   them, or the line is refused and I'm told. Nor is a function's argument guessed where a division by
   a number, or a factor in parentheses or brackets, follows it. Unless it's wholly inside
   parentheses, brackets or bars, I'm told.
10. Whether I type `sin x` or `sin(x)`, I see the same picture. With its parentheses or without, the
    arrows reach the same pieces, by the same names.

## Other rules
Reading a file:
- Unreadable lines are listed first, by line and column, and the rest are loaded. If there's no
  exercise to show, the program says why and exits with 1.
- A word processor's line, paragraph or page break ends a line too.
- A title ends at the first colon, so a ratio has to be written as a fraction.
- Letters that spell no known name are single variables, so words belong in the title.
  The longest name wins, except that `abs` leaves its s to another name, as in `absinC`.
- Factors that stand side by side bind tighter than a slash: `-b/2a` has 2a as its denominator.
  `÷` ranks with `*`, and is drawn as a fraction.
- A derivative's spelling may have spaces, a subscript or a letter for its order, as in `d / dx_1`
  and `d^n/dx^n`. A whole fraction can stand beside it, as in `d/dx 1/x`. `dd/dt` is read like `dy/dt`.
- Near misses of that spelling, such as `d^2/dx (x^3)`, `d/(dx) (x^3)` and `dy/dx (x + 1)`, are read
  like any other slash, so the factor that follows goes under the bar.
- A derivative among the factors after a slash, as in `1/r d/dr (r u)`, is refused with advice.
- Without parentheses, `^` and `sqrt` take one factor. A function takes the factors up to the next
  function or derivative, as in `sin 2x cos x`.
- For rule 9, a number may have a sign, a power or more factors, so `sin x/-2` and `sin x/2y` are
  refused. So are `sin -(x)/2` and `ln|x|^2/2`, in which only a part of the argument is enclosed.
  So is `ln abs(x)/2`, whose argument isn't written inside bars.
- Without parentheses, a letter's subscript is one number or name, as in `y_p''`, `v_f(t)` and
  `y_max - 1`. That name may have a subscript of its own.
- What people write with two meanings is refused, with advice: `1/2x`, `n/2(a+b)`, the same with `÷`,
  `2 1/2`, `x2` and `n!=6`.
- A number after `log` that may be a base is refused, with advice: `log10 x`, `log10 (x)`,
  `log 2(x + 1)`, `log2[x]`, `log2|x|`, `log2sin x` and `log2^-1(x)`. In `log 2x`, `log2x`, `log 100`
  and `log2 + 1`, it belongs to the argument.
- So is a letter that touches `log` and may be a base: `loga(xy)`, `loge x` and `logf(x)`. In `logxy`,
  `logx logy` and `log x y`, it belongs to the argument.
- `+-` is ±, while `+ -` adds a negative. A comma always separates items, and is never part of a number.
- A formula can have 2,000 symbols, which keeps the deepest one within the stack.

Showing a formula:
- Before parentheses, f and g are shown as functions, and any other letter as a factor. In a base or
  a function's power, as in `log_g(x)` and `sin^f(x)`, they're letters like any other. That also
  holds where a power or a factorial directly follows their parentheses, even with primes or a
  subscript, as in `f'(x)^2`. So `e^f(x)^2` has only the f in its exponent, and `sqrt f(x)^2` only the
  f under its root.
- Her own parentheses are kept even if they're redundant, unless a fraction's bar, a root, an
  exponent or a subscript takes over their job, or they're a named function's, around one letter or
  number. ∞ is neither, and a second pair, as in `sin((x))`, keeps both.
- That letter or number keeps its parentheses if a factor follows, with a dot or without, unless the
  factor shows a named function's name or both d's of a derivative. Those of `d_1/d_2` and
  `(d + 1)/(d - 1)` don't count. It keeps them if the name is in a box, too. `sin(x) y` gets no dot.
- Three blank dots stand before such an argument, and between a factor or a box and a named function.
  Beside a fraction, they're counted from the end of its bar. f and g have no such gap.
- A subscript that starts with a root's index gets parentheses, as the base in `log_(cbrt 2)(x)` does.
- The bars of an absolute value are taller than any between them.
- A derivative before a `*` is one piece, and has no parentheses around it. Among other factors, it
  stays in one box until there's room for its `d/dx`. `(d/dx)` counts as `d/dx`.
- Only a `*` that she writes ends a derivative. Where the dot that's drawn before a root's index would
  seem to, as in `d/dx 2cbrt(x)`, the derivative's factors get parentheses. Directly after `d/dx`, they
  take the place of that dot.
- The folded rest of a sum keeps its signs: `a - b + c` becomes `a + A`, where A is `-b + c`.
- Parentheses and relations stay outside boxes if they can. As a last resort a box takes in its
  parentheses or the rest of a chain such as `0 < x < 1`, and a fraction goes on one line as `N/D`.
  Even a single letter is folded, if that's the only way to fit.
- N, D, E and R open the outermost such part, and then the leftmost. They reach into a box only if
  none is in view. Other boxes are lettered from A, and a view has at most 16 of those. They skip
  any capital that's a variable in the exercise, until no other letter is left.
- A named function's name is never in a box while its argument's parentheses show. The whole call is
  boxed instead, unless it's the opened part and only that makes it fit. So a paged call shows its
  name. f and g aren't named functions.
- A view that fits no way keeps its letter size and stays on one line, and Space pages through it.
- Screenfuls overlap, and go across and then down. Space takes a shorter step where a character would
  otherwise never be whole, and skips what's blank. A character fits if its ink does, and that goes
  for parentheses, root signs, boxes and their letters too.
- The decimal point isn't counted among a paged number's digits. If the line that counts them is too
  long even with one step, it loses words from its start. W opens on the count, below where she is.
  The list's preview doesn't count digits, since Enter does.
- In a menu or a message, the list shrinks to as little as one row if a line of block letters needs
  the room. The list of exercises keeps its three rows, since Enter gives a formula all the room.
- The shape prompt gives up its blank row, and then its examples, while the letters that it shows
  need those rows. If they're still too tall, they move up by as few dots as make the last one whole,
  unless it can't fit. A space doesn't count as the last one.
- Exponents are as large as other letters. Sizes go from 1 to 99.
- The letter size isn't saved. It starts at 2, or at `--size`.
- Block letters leave out accents, and show an empty frame for a character that they lack.
- The terminal's own colors are used. Its cursor rests on the selected line or the line that says
  where she is, for a screen magnifier to follow.

Several lines:
- A line breaks only at the view's outer level: before a relation, before the +, − or ± between two
  terms, or after a list's comma. Lines start at the left, with two blank dots between them.
  Those are counted from the top of a capital, so a line of low letters has a little more above it.
- A line that starts in the middle of a side, or of a list's item, ends by the end of that side or
  item. So `+ 7 = 9` and `= 5, a − b` are never lines.
- Of the ways that fit, a view takes the fewest lines, then the fewest breaks before a sign, then the
  fewest before a relation, and then the fullest earlier lines.
- A view has no box if lines can hold all of it. Otherwise it starts from what one line would show,
  and opens boxes while lines can hold them. If it can fit on lines, it's never paged.
- Signs, parentheses and relations come out of their boxes first. After that, the spare lines go to
  whole terms, sides or items from the left, and the rest of the chain stays in one box.
- Breaks make no new pieces, so they change neither the keys nor the words for where she is.
- Tab switches between several lines and one, only in the list and on a formula. It keeps her place,
  and the last row says which she has until the next key. The choice lasts until she quits.

Searching:
- An example ignores whether a product has its dot, and any parentheses but those directly after a
  letter. It may match neighboring terms of a longer sum or product, and a `?` at the end of one
  stands for all the rest. `-?` by itself isn't a sum, so `-? = 0` doesn't find `-x + 1 = 0`.
- An example contains only the pieces that it matches, so `f(?) containing root` doesn't find
  `h(t) sqrt t`, nor `?^2 + ?^2 containing trig` `x^2 + y^2 + sin z`. With `and`, both do.
- An example may match neighbors in a chain of relations or a list too, so `x < 1` finds `0 < y < 1`.
- A letter before parentheses may have primes or a subscript, as in `y'(0)`. After such a letter,
  `function containing` looks only between the parentheses.
- A word or a function's name may follow a, an or the. A name has no plural, so `logs` is `log s`.
- As names alone, the spellings of one function, such as `csc` and `cosec`, find each other, and
  `sqrt` finds `root(2, x)`. A name doesn't find a power that has the same value, so `sqrt` doesn't
  find `x^(1/2)`, nor `exp` `e^x`.
- A function contains its base, but not its power, so `sin containing number` doesn't find `sin^2 x`.
- A word with more than three variables in it, Greek ones too, is refused as a misspelling.
- An example's numbers go by value in exponents, bases and subscripts too, but `0.5` doesn't find
  `1/2`. The words `square`, `cube` and `square root` need a plain 2 or 3, and not `2.0`.
- A repeated letter needn't be the same variable, so `x + x` finds `a + b`.
- The order of terms and factors is part of a shape, so `x^2 + 1` doesn't find `1 + x^2`.
- The letters of `d/dx` count as variables, but the parentheses after it don't make a function.
- A difference counts as a sum, and inverse and hyperbolic functions count as `trig`.
- `and` binds more loosely than `containing`.
