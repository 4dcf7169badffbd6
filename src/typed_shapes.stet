// Reads a shape that she has typed. It's written in words, such as "fraction containing square
// root", or as an example, such as "a^2 - ?".
import unicode
import ./formula { Formula }
import ./kinds { Kind }
import ./notation
import ./shapes { Pattern, Shape }
import ./tokens { Mistake }

pub type NotAShape { pub message: Text }

pub fn parse(text: Str) -> Shape {
  words = text.words().list()
  if words.size > notation.max_symbols { fail NotAShape { message: "that's too long" } }
  parse_words(words)
}

fn parse_words(words: [Str]) -> Shape {
  lowered = words.map(word => word.lower_ascii())
  if lowered.find("and") is some(at) {
    return :both(parse_words(words[..at]), parse_words(words[at + 1..]))
  }

  if lowered.find_where(word => word is "containing" | "contains" | "with") is some(at) {
    return :containing(parse_pattern(words[..at]), parse_words(words[at + 1..]))
  }

  :single(parse_pattern(words))
}

fn parse_pattern(words: [Str]) -> Pattern {
  lowered = words.map(word => word.lower_ascii())
  name = if lowered is ["a" | "an" | "the", _, ..] { lowered[1..] } else { lowered[..] }
  joined = name.join("_")
  singular = joined.trim_suffix("s")
  if (Kind.from_name(joined) else Kind.from_name(singular)) is some(kind) { return :kind(kind) }
  if abbreviation(singular) is some(function) { return :call(function) }
  function_named(joined) else :example(parse_example(words))
}

table abbreviation(full_name: Str) -> Str? {
  "sine"         => "sin"
  "cosine"       => "cos"
  "tangent"      => "tan"
  "secant"       => "sec"
  "cosecant"     => "csc"
  "cotangent"    => "cot"
  "arcsine"      => "arcsin"
  "arccosine"    => "arccos"
  "arctangent"   => "arctan"
  "arcsecant"    => "arcsec"
  "arccosecant"  => "arccsc"
  "arccotangent" => "arccot"
  else           => none
}

// A function's name alone, such as log or sqrt, finds it with any base, power or argument.
fn function_named(name: Str) -> Pattern? {
  found = tokens.split(name) catch _ { return none }
  match found.map(token => token.symbol) {
    [:atom(:function(spelling)), :end] => :call(spelling)
    [:prefix(:square_root), :end] => :kind(:square_root)
    [:prefix(:bars), :end] => :kind(:absolute_value)
    [:cube_root, :end] => :example(:pair(:root, :atom(:number("3")), :atom(:blank)))
    else => none
  }
}

fn parse_example(words: [Str]) -> Formula {
  text = words.join(" ")
  if text.is_empty() { fail NotAShape { message: "a shape is missing" } }
  {
    for word in words {
      if is_stray_word(word) {
        fail NotAShape { message: "'{word}' isn't the name of a shape" }
      }
    }

    notation.parse(text).searched
  } catch Mistake(mistake) {
    fail NotAShape { message: mistake.message }
  }
}

// A misspelled word would otherwise be a product of its letters, and quietly find nothing.
fn is_stray_word(word: Str) -> Bool {
  word.char_list().all(unicode.is_letter)
    and tokens.split(word).count(token => token.symbol is :atom(:variable(_))) > 3
}
