// Splits plain notation into numbers, names and symbols.
import ./formula { Atom, Link, Sign, Wrapper }

pub type Symbol =
  | atom(Atom)
  | sign(Sign)
  | link(Link)
  | open(Wrapper)
  | close(Wrapper)
  | prefix(Wrapper)
  | suffix(Wrapper)
  | bar
  | slash
  | divide
  | caret
  | underscore
  | cube_root
  | any_root
  | end

// `offset` counts the characters that come before. The ² in x² is a caret that `is_implied`, and
// a 2.
pub data Token {
  symbol: Symbol,
  offset: Size,
  is_after_space: Bool = false,
  is_implied: Bool = false,
}

pub data Mistake { message: Text, offset: Size }

// Slashes join the spellings of one function. The inverse and hyperbolic ones count as trig.
const trig_functions = """
  sin cos tan sec csc/cosec cot
  sinh cosh tanh sech csch/cosech coth
  arcsin arccos arctan arcsec arccsc/arccosec arccot
  arcsinh/arsinh arccosh/arcosh arctanh/artanh arcsech/arsech arccoth/arcoth
  arccsch/arcsch/arccosech/arcosech
  """

const other_functions = "log ln exp min max gcd lcm"

// For each spelling of a function, the first one that it has.
const usual_spellings: Map<Text, Text> = list_spellings("{trig_functions} {other_functions}")
const trig_spellings: Map<Text, Text> = list_spellings(trig_functions)

fn list_spellings(functions: Str) -> Map<Text, Text> {
  var found = Map<Text, Text>()
  for function in functions.words() {
    for spelling in function.split('/') { found[spelling] = function.cut('/').0 }
  }

  found
}

pub fn is_trig(function: Str) -> Bool { trig_spellings.has(function) }

pub fn is_same_function(one: Str, other: Str) -> Bool {
  usual_spellings.get(one) is some(usual) and usual_spellings.get(other) == usual
}

const greek_letters = [
  ("alpha", 'α'),
  ("beta", 'β'),
  ("gamma", 'γ'),
  ("delta", 'δ'),
  ("Delta", 'Δ'),
  ("epsilon", 'ε'),
  ("theta", 'θ'),
  ("lambda", 'λ'),
  ("mu", 'μ'),
  ("rho", 'ρ'),
  ("sigma", 'σ'),
  ("phi", 'φ'),
  ("omega", 'ω'),
]

const raised_digits: List<Char> = "⁰¹²³⁴⁵⁶⁷⁸⁹".char_list()
const longest_spelling = "arccosech".size

table symbol_spelled(spelling: Str) -> Symbol? {
  "+"                        => :sign(:plus)
  "-" or "−" or "–"          => :sign(:minus)
  "+-" or "+/-" or "±"       => :sign(:plus_minus)
  "*" or "·" or "⋅" or "×"   => :link(:times)
  ","                        => :link(:comma)
  "="                        => :link(:equal)
  "~" or "≈"                 => :link(:about)
  "!=" or "<>" or "≠"        => :link(:unequal)
  "<"                        => :link(:less)
  "<=" or "≤"                => :link(:at_most)
  ">"                        => :link(:greater)
  ">=" or "≥"                => :link(:at_least)
  "("                        => :open(:parentheses)
  ")"                        => :close(:parentheses)
  "["                        => :open(:brackets)
  "]"                        => :close(:brackets)
  "|"                        => :bar
  "/"                        => :slash
  "÷"                        => :divide
  "^" or "**"                => :caret
  "_"                        => :underscore
  "!"                        => :suffix(:factorial)
  "'" or "’" or "′"          => :suffix(:prime)
  "deg" or "degrees" or "°"  => :suffix(:degrees)
  "%"                        => :suffix(:percent)
  "abs"                      => :prefix(:bars)
  "sqrt" or "√"              => :prefix(:square_root)
  "cbrt" or "∛"              => :cube_root
  "root"                     => :any_root
  "pi" or "π"                => :atom(:constant('π'))
  "inf" or "infinity" or "∞" => :atom(:constant('∞'))
  "?"                        => :atom(:blank)
  "#"                        => :atom(:number_blank)
  else                       => none
}

fn name_spelled(spelling: Str) -> Symbol? {
  if usual_spellings.has(spelling) { return :atom(:function(spelling)) }
  if spelling.size == 1 and spelling[0].is_letter() { return :atom(:variable(Char(spelling[0]))) }
  for (name, letter) in greek_letters {
    if spelling == name or spelling == "{letter}" { return :atom(:variable(letter)) }
  }

  none
}

fn text_of(chars: [Char]) -> Text {
  var text = ""
  for char in chars { text.push_char(char) }
  text
}

// Returns the first symbol and its length. The longest spelling wins, so "2pir" is 2, pi and r.
fn first_symbol(chars: [Char]) -> (Symbol, Size)? {
  digits = number_length(chars)
  if digits > 0 { return (:atom(:number(text_of(chars[..digits]))), digits) }

  // The s in absinC belongs to sin.
  if chars is ['a', 'b', 's', ..]
      and first_symbol(chars[2..]) is some((_, letters))
      and letters > 1 {
    return (:atom(:variable('a')), 1)
  }

  for length in reverse 1..min(longest_spelling, chars.size) + 1 {
    spelling = text_of(chars[..length])
    if (symbol_spelled(spelling) else name_spelled(spelling)) is some(symbol) {
      return (symbol, length)
    }
  }

  none
}

fn digit_count(chars: [Char]) -> Size {
  chars.find_where(char => not char.is_digit()) else chars.size
}

fn number_length(chars: [Char]) -> Size {
  whole = digit_count(chars)
  places = if chars.get(whole) == '.' { digit_count(chars[whole + 1..]) } else { 0 }
  if places > 0 { whole + 1 + places } else { whole }
}

// Returns the raised digits at the start, as in x², written as ordinary digits.
fn raised_number(chars: [Char]) -> Text {
  var digits = ""
  for char in chars {
    digit = raised_digits.find(char) else break
    digits.add_int(digit)
  }

  digits
}

fn is_space(char: Char) -> Bool { char.is_space() or char == '\u{a0}' }

// The last token is always `:end`.
pub fn split(text: Str) -> List<Token> {
  chars = text.char_list()
  var found = List<Token>(), offset: Size = 0
  while offset < chars.size {
    rest = chars[offset..]
    exponent = raised_number(rest)
    is_after_space = offset > 0 and is_space(chars[offset - 1])
    if is_space(rest[0]) {
      offset += 1
    } else if not exponent.is_empty() {
      found.push(Token { symbol: :caret, offset, is_after_space, is_implied: true })
      found.push(Token { symbol: :atom(:number(exponent)), offset })
      offset += exponent.size
    } else if rest is ['!', '=', ..] and offset > 0 and not chars[offset - 1].is_space() {
      fail Mistake {
        message: "put a space before != for 'not equal', or after ! for a factorial",
        offset,
      }
    } else {
      (symbol, length) = first_symbol(rest)
        else fail Mistake { message: "'{rest[0]}' isn't a known symbol", offset }
      found.push(Token { symbol, offset, is_after_space })
      offset += length
    }
  }

  found.push(Token { symbol: :end, offset })
  found
}
