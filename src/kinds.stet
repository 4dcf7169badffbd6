// The kinds of part that she can search for by a word.
import ./formula { Formula, Link }
import ./tokens

// Each is written as its name, with spaces for underscores.
pub type Kind =
  | fraction
  | numerator
  | denominator
  | square_root
  | root
  | power
  | square
  | cube
  | base
  | exponent
  | sum
  | difference
  | product
  | equation
  | inequality
  | absolute_value
  | factorial
  | parentheses
  | function
  | trig
  | logarithm
  | subscript
  | variable
  | number

pub fn Kind.describes(self, part: Formula) -> Bool {
  match self {
    :fraction | :numerator | :denominator => part is :pair(:fraction, _, _)
    :square_root => part is :wrapped(:square_root, _) | :pair(:root, :atom(:number("2")), _)
    :root => part is :wrapped(:square_root, _) | :pair(:root, _, _)
    :power | :base | :exponent => part is :pair(:power, _, _)
    :square => part is :pair(:power, _, :atom(:number("2")))
    :cube => part is :pair(:power, _, :atom(:number("3")))
    :sum => part is :chain(:plus, _, _)
    :difference => part is :chain(:plus, _, rest) and has_subtracted_term(rest)
    :product => part is :chain(:times | :beside, _, _)
    :equation => has_relation(part, [:equal])
    :inequality => has_relation(part, [:less, :at_most, :greater, :at_least, :unequal])
    :absolute_value => part is :wrapped(:bars, _)
    :factorial => part is :wrapped(:factorial, _)
    :parentheses => part.is_group()
    :function => part is :pair(:call, _, _) | :wrapped(:after_letter, _)
    :trig => part.function_name() is some(name) and tokens.is_trig(name)
    :logarithm => part.function_name() is "log" | "ln"
    :subscript => part is :pair(:subscript, _, _)
    :variable => part is :atom(:variable(_))
    :number => part is :atom(:number(_))
  }
}

// Any sign in a chain of relations counts, so that a < b = c is an equation from its first side on.
fn has_relation(part: Formula, wanted: [Link]) -> Bool {
  part is :chain(link, _, rest)
    and link.level == :relation
    and (wanted.has(link) or has_relation(rest, wanted))
}

fn has_subtracted_term(terms: Formula) -> Bool {
  match terms {
    :chain(:plus, first, rest) => has_subtracted_term(first) or has_subtracted_term(rest)
    else => terms is :signed(:minus | :plus_minus, _)
  }
}
