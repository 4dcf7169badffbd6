// Searches a formula by its structure.
import ./examples
import ./formula { Formula, Place, Side }
import ./kinds { Kind }
import ./tokens

// A pattern describes one part of a formula. `call` is any call of the function with that name.
pub type Pattern = kind(Kind) | call(Text) | example(Formula)
pub type Shape = single(Pattern) | containing(Pattern, Shape) | both(Shape, Shape)

// `part` has to be from a formula's `searched` tree, or its letters would make a difference.
pub fn Shape.is_in(self, part: Formula) -> Bool {
  match self {
    :single(pattern) => pattern.describes(part) or @is_below(part)
    :both(one, other) => one.is_in(part) and other.is_in(part)
    :containing(:example(example), inner) => {
      var place: Place = [], matched = Set<Place>()
      inner.is_in_a_match(example, part, edit place, edit matched)
    }
    :containing(outer, _) if not outer.describes(part) => @is_below(part)
    // Where `inner` has been sought in vain, no smaller container can hold it either.
    :containing(outer, inner) => match (outer, part) {
      (:kind(:numerator | :base), :pair(_, inside, outside)) =>
        inner.is_in(inside) or @is_in(outside)
      (:kind(:denominator | :exponent | :subscript), :pair(_, outside, inside)) =>
        inner.is_in(inside) or @is_in(outside)
      else => inner.is_in_a_piece(part)
    }
  }
}

fn Shape.is_below(self, part: Formula) -> Bool {
  Side.all.any(side => part.child(side) is some(child) and @is_in(child))
}

// The rest of a chain isn't a piece of it, so a + b + c isn't a sum that contains a sum.
fn Shape.is_in_a_piece(self, part: Formula) -> Bool {
  if part.has_more_links() and part is :chain(_, first, rest) {
    return @is_in(first) or @is_in_a_piece(rest)
  }

  @is_below(part)
}

// An example contains only the pieces that it matches. Matches can overlap, so `matched` gathers
// the places of their pieces on the way down, and each is searched once.
fn Shape.is_in_a_match(
  self,
  example: Formula,
  part: Formula,
  edit place: Place,
  edit matched: Set<Place>,
) -> Bool {
  if matched.has(place) { return @is_in(part) }

  neighbors: List<Place> = match examples.compare(example, part) {
    :whole => return @is_in_a_piece(part.ungrouped())
    :first_pieces(count) => examples.first_pieces(part, count)
    :nothing => []
  }

  for piece in neighbors + examples.matched_call(example, part) { matched.add(copy place + piece) }

  for side in Side.all {
    child = part.child(side) else continue
    place.push(side)
    if @is_in_a_match(example, child, edit place, edit matched) { return true }
    _ = place.pop()
  }

  false
}

fn Pattern.describes(self, part: Formula) -> Bool {
  match self {
    :kind(kind) => kind.describes(part)
    :call(name) => part.function_name() is some(called) and tokens.is_same_function(name, called)
    :example(example) => examples.compare(example, part) is not :nothing
      or not examples.matched_call(example, part).is_empty()
  }
}
