// What d/dx applies to: the factors after it, up to the next * that she wrote.
//
// A derivative is a chain that starts with its operator, and the operator applies to all the rest
// of that chain. So in the tree that's shown, a derivative before her * is one factor, as in
// (d/dx u v) · w, and no box can hold v and w without the d/dx.
//
// The only other dot in a product is the one that the program puts before a root's index. That one
// stays inside the derivative, where parentheses keep it from seeming to be the end.
import ./formula { Formula, Link, Place }

// True for d/dx with any letter or order, even in parentheses, but not for dy/dx.
pub fn is_operator(part: Formula) -> Bool {
  part.ungrouped() is :pair(:fraction, above, :chain(:beside, :atom(:variable('d')), _))
    and above is :atom(:variable('d')) | :pair(:power, :atom(:variable('d')), _)
}

// True for an operator together with what it applies to.
pub fn is_derivative(part: Formula) -> Bool {
  part is :chain(:beside, first, _) and is_operator(first)
}

// True if `part` is a derivative, and the link after it is the dot that ends it.
pub fn ends_at(part: Formula, link: Link) -> Bool { link == :times and is_derivative(part) }

// The same, for the part at a place.
pub fn is_before_its_dot(whole: Formula, place: Place) -> Bool {
  place.last() == :first
    and whole.at(place[..place.size - 1]) is :chain(link, first, _)
    and ends_at(first, link)
}

// Without a dot, a root's index would look like an exponent of the factor before it. Directly after
// an operator, parentheses do that job instead.
pub fn link_before_index(factor: Formula) -> Link {
  if is_operator(factor) { :beside } else { :times }
}

// True for a derivative whose factors have a root's index among them. Without parentheses around
// them, d/dx would seem to stop at the dot before the index, or to have the index as its exponent.
pub fn needs_parentheses_around_factors(part: Formula) -> Bool {
  is_derivative(part)
    and part is :chain(_, _, factors)
    and (has_dot(factors) or factors.starts_with_index())
}

// True for a product with a dot between two of its factors, other than inside a derivative.
pub fn has_dot(part: Formula) -> Bool {
  match part {
    :chain(:beside, _, rest) => not is_derivative(part) and has_dot(rest)
    else => part is :chain(:times, _, _)
  }
}
