import ./formula { Place, Side }
import ./typeset { Mark }

// Writes marks on one line. Braces show what a bar, a root or a raised position covers.
pub fn written(row: [Mark]) -> Text { row.map(written_mark).join("") }

fn written_mark(mark: Mark) -> Text {
  match mark {
    :atom(atom) => atom.spelling()
    :box(_) => "□"
    :sign(sign) => "{sign.symbol}"
    :link(link) => link.symbol
    :wrapped(:parentheses | :after_letter, inner) => "({written(inner)})"
    :wrapped(:brackets, inner) => "[{written(inner)}]"
    :wrapped(:bars, inner) => "|{written(inner)}|"
    :wrapped(:square_root, inner) => "√{braced(inner)}"
    :wrapped(:factorial, inner) => "{written(inner)}!"
    :wrapped(:prime, inner) => "{written(inner)}'"
    :wrapped(:degrees, inner) => "{written(inner)}°"
    :wrapped(:percent, inner) => "{written(inner)}%"
    :pair(:fraction, above, below) => "{braced(above)}/{braced(below)}"
    :pair(:power, base, exponent) => "{written(base)}^{braced(exponent)}"
    :pair(:subscript, name, subscript) => "{written(name)}_{braced(subscript)}"
    :pair(:root, index, under) => "{braced(index)}√{braced(under)}"
    :pair(:call, function, argument) => "{written(function)}({written(argument)})"
  }
}

fn braced(row: [Mark]) -> Text { "\{{written(row)}}" }

// 1 and 2 stand for the first and the second side.
pub fn place_of(digits: Str) -> Place {
  digits.bytes.map(digit => if digit == '1' { Side.first } else { Side.second })
}

// Each @ takes another piece of notation.
const templates = "@+@ @-@ @-(@) (@)(@) (@)/(@) (@)^(@) sqrt(@) @*@ -@ 2(@) x^(@) sin(@) abs(@) (@)! root(3,@) (@<@<=@) f(@,@) @+@-@+@"
const leaves = "x y z 2 17 3.14159 2xy y^2 x_1"

// Makes valid notation out of any bytes. Its variables are x, y and z.
pub fn sample_notation(choices: [u8]) -> Text {
  var text = "@"
  for turn, choice in choices.first_items(10) {
    var parts: List<Text> = text.split('@').map(part => Text(part))
    options = templates.words().list()
    hole = (Int(choice) + turn) % (parts.size - 1)
    after = parts.remove(hole + 1)
    parts[hole] += " {options[(Int(choice) + 5 * turn) % options.size]} {after}"
    text = parts.join("@")
  }

  options = leaves.words().list()
  while text.cut('@') is (before, some(after)) {
    text = "{before}{options[(text.size + before.size) % options.size]}{after}"
  }

  text
}
