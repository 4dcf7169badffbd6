import random { Rng }
import ./formula { Formula, Place, Side }
import ./notation
import ./tokens
import ./typeset { Mark }

// The tree that's shown for this notation, without the one that's searched.
pub fn shown_tree(text: Str) -> Formula { notation.parse(text).shown }

// Writes marks on one line. Braces show what a bar, a root or a raised position covers, and what
// an absolute value holds. A ␣ stands for three blank dots, other than those after a comma.
pub fn written(row: [Mark], names: Map<Place, Char> = Map()) -> Text {
  var text = ""
  for at, mark in row {
    next = written_mark(mark, names)
    is_after_factor = at > 0 and row[at - 1] is not :sign(_) | :link(_)
    text.add(if is_after_factor and starts_with_function(next) { "␣{next}" } else { next })
  }

  text
}

// Takes out each ␣, and puts an argument that has no parentheses into them. As for a reader, that's
// all the letters and digits that follow the name, and no other factor may touch them.
pub fn with_parentheses(text: Str) -> Text {
  parts = text.split_text("␣").list()
  var found: Text = parts[0]
  for part in parts[1..] {
    argument = first_word(part)
    rest = part[argument.size..]
    if starts_with_function(part) {
      found.add(part)
    } else {
      expect not ["(", "[", "|\{", "√", "□", "∞", "?", "#"].any(start => rest.starts_with(start))
      found.add("({argument}){rest}")
    }
  }

  found
}

// The letters and digits that the text starts with.
fn first_word(text: Str) -> Text {
  text.char_list()
    .split_where(char => char is not '0'..='9' | '.' | 'a'..='z' | 'A'..='Z' | 'Δ'..='ω')[0]
    .map(char => "{char}")
    .join("")
}

fn starts_with_function(text: Str) -> Bool {
  tokens.is_same_function(first_word(text), first_word(text))
}

fn written_mark(mark: Mark, names: Map<Place, Char>) -> Text {
  match mark {
    :atom(atom) => atom.spelling()
    :box(place) => if names.get(place) is some(name) { "□{name}" } else { "□" }
    :sign(sign) => "{sign.symbol}"
    :link(link) => link.symbol
    :wrapped(:parentheses | :after_letter, inner) => "({written(inner, names)})"
    :wrapped(:brackets, inner) => "[{written(inner, names)}]"
    :wrapped(:bars, inner) => "|{braced(inner, names)}|"
    :wrapped(:square_root, inner) => "√{braced(inner, names)}"
    :wrapped(:factorial, inner) => "{written(inner, names)}!"
    :wrapped(:prime, inner) => "{written(inner, names)}'"
    :wrapped(:degrees, inner) => "{written(inner, names)}°"
    :wrapped(:percent, inner) => "{written(inner, names)}%"
    :pair(:fraction, above, below) => "{braced(above, names)}/{braced(below, names)}"
    :pair(:power, base, exponent) => "{written(base, names)}^{braced(exponent, names)}"
    :pair(:subscript, name, subscript) => "{written(name, names)}_{braced(subscript, names)}"
    :pair(:root, index, under) => "{braced(index, names)}√{braced(under, names)}"
    :pair(:call, function, argument) => "{written(function, names)}({written(argument, names)})"
    :bare_call(function, argument) => "{written(function, names)}␣{argument.spelling()}"
  }
}

fn braced(row: [Mark], names: Map<Place, Char>) -> Text { "\{{written(row, names)}}" }

// 1 and 2 stand for the first and the second side.
pub fn place_of(digits: Str) -> Place {
  digits.bytes.map(digit => if digit == '1' { Side.first } else { Side.second })
}

// All that the notation has. Each @ takes another form, or else one of the ends.
const all_forms = """
  @+@ @-@ @+-@ -@ +@ @*@ @/@ @÷@ @@ 2@ @+@-@ (@)(@) (@)/(@) (@)/(@) (@) [@] |@| abs(@) (@,@)
  @,@ @=@ @<@ @≤@≠@ @>@ @≥@ @~@ @^@ (@)^(@) x^(@) e^-@ x_(@) y_(@)^(@) @! (@)' @° @%
  sqrt(@) √@ cbrt(@) root(@,@) sin@ ln(@) cos^2@ tan^(@)(@) log_(@)(@) log10(@)
  f(@) g'(@) f_1(@) h(@) d/dx@ d²/dt²(@)
  """

// Mostly what a line may break at, between parts of different heights.
pub const outer_forms = """
  @+@ @+@ @-@ @-@ @+-@ @+@-@ @=@ @=@ @<@ @≥@ @,@ @,@ -@ 2@ (@) (@)/(@) x^(@) x_(@) sin(@) √(@)
  """

const all_ends = "x x y y f g n Q θ β pi inf ? # 1 2 17 100 2.5 .5 2x xy"

// The notation has about `size` forms, and may be one that's refused.
pub fn any_notation(
  edit rng: Rng,
  size: Int,
  forms: Str = all_forms,
  ends: Str = all_ends,
) -> Text {
  options = (if size > 0 { forms } else { ends }).words().list()
  parts = options[rng.below(options.size)].split('@').list()
  var text: Text = parts[0], left = size - 1
  for position in 1..parts.size {
    share = if position == parts.size - 1 { left } else { rng.between(0, left) }
    left -= share
    text.add(" {any_notation(edit rng, share, forms, ends)} {parts[position]}")
  }

  text
}

// No mixture of these is refused, and each number and name in its tree is written out.
const plain_forms = """
  @+@ @-@ @-(@) (@)(@) (@)/(@) (@)^(@) sqrt(@) @*@ -@ 2(@) x^(@) sin(@) abs(@) (@)! root(3,@)
  (@<@<=@) f(@,@) @+@-@+@
  """

const plain_ends = "x y z 2 17 3.14159 2xy y^2 x_1"

// Its variables are x, y and z.
pub fn plain_notation(seed: u64, max_size: Int = 10) -> Text {
  var rng = random.new(seed)
  any_notation(edit rng, rng.between(0, max_size), plain_forms, plain_ends)
}

// None of these is refused.
pub fn notations(seed: u64, count: Size, max_size: Int) -> List<Text> {
  var rng = random.new(seed), found = List<Text>()
  while found.size < count {
    size = rng.between(1, max_size)
    text = any_notation(edit rng, size)
    if is_accepted(text) { found.push(text) }
  }

  found
}

// Each form in each place of each form, except for what's refused.
pub fn nested_forms() -> List<Text> {
  var found = List<Text>()
  for outer in all_forms.words() {
    for position, byte in outer.bytes {
      if byte != '@' { continue }
      for inner in all_forms.words() {
        found.push("{outer[..position]} {inner} {outer[position + 1..]}".replace("@", " x "))
      }
    }
  }

  found.filter(text => is_accepted(text))
}

fn is_accepted(text: Str) -> Bool {
  _ = notation.parse(text) catch _ { return false }
  true
}

// The place of each part, starting with the whole's.
pub fn all_places(part: Formula) -> List<Place> {
  var found: List<Place> = [[]]
  for side in Side.all {
    child = part.child(side) else continue
    for place in all_places(child) { found.push([side] + place) }
  }

  found
}
