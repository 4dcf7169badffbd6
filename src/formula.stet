// A formula as a tree, and the places in it.

// A sum, a product, a relation or a list is a chain that nests to the right, and a term that's
// subtracted carries its own sign: a - b - c is a + (-b + -c). So the rest of a chain is a formula
// in its own right, and can be folded into a box without changing any sign. Only a derivative
// before a dot nests to the left: d/dx u · v is (d/dx u) · v, as src/derivatives explains.
pub type Formula =
  | atom(Atom)
  | signed(Sign, Formula)
  | chain(Link, Formula, Formula)
  | wrapped(Wrapper, Formula)
  | pair(Pairing, Formula, Formula)

// In a shape, `blank` (?) stands for any part, and `number_blank` (#) for any number.
pub type Atom =
  | number(Text)
  | variable(Char)
  | constant(Char)
  | function(Text)
  | blank
  | number_blank

pub table Sign | symbol: Char {
  plus         | '+'
  minus        | '−'
  plus_minus   | '±'
}

// How tightly a formula holds together, from the loosest to the tightest. A `term` has a sign in
// front, and a `unit` can take an exponent or a ! without parentheses.
pub type Level = list | relation | sum | term | product | factor | unit

pub table Link | level: Level | symbol: Str {
  comma        | :list        | ","
  equal        | :relation    | "="
  about        | :relation    | "≈"
  unequal      | :relation    | "≠"
  less         | :relation    | "<"
  at_most      | :relation    | "≤"
  greater      | :relation    | ">"
  at_least     | :relation    | "≥"
  plus         | :sum         | "+"
  times        | :product     | "·"
  beside       | :product     | ""
}

pub type Wrapper =
  | parentheses
  | after_letter  // parentheses directly after a letter, as in h(t), y'(0) or a_1(x + 1)
  | brackets
  | bars
  | square_root
  | factorial
  | prime
  | degrees
  | percent

pub type Pairing =
  | fraction   // numerator and denominator
  | power      // base and exponent
  | subscript  // name and subscript
  | root       // index and what's under the root
  | call       // function and argument

pub type Side = first | second

// The way from a whole formula to one of its parts. An only child is on the first side.
pub type Place = List<Side>

pub fn Atom.spelling(self) -> Text {
  match self {
    :number(text) | :function(text) => text
    :variable(letter) | :constant(letter) => "{letter}"
    :blank => "?"
    :number_blank => "#"
  }
}

pub fn Formula.child(self, side: Side) -> read Formula? {
  match self {
    :atom(_) => none
    :signed(_, inner) | :wrapped(_, inner) => if side == :first { inner } else { none }
    :chain(_, first, second) | :pair(_, first, second) => if side == :first {
      first
    } else {
      second
    }
  }
}

pub spec fn part_at(whole: Formula, place: [Side]) -> Formula? {
  side = place.last() else return whole
  parent = try part_at(whole, place[..place.size - 1])
  parent.child(side)
}

pub fn Formula.at(self, place: [Side]) -> read Formula {
  from self
  claim part_at(self, place) == result

  var part: read Formula = self
  for side in place {
    part = part.child(side) else panic("this place belongs to another formula")
  }

  part
}

pub fn Formula.find_variables(self, edit found: Set<Char>) {
  if self is :atom(:variable(letter)) { found.add(letter) }
  for side in Side.all {
    if @child(side) is some(child) { child.find_variables(edit found) }
  }
}

// True for a chain of three or more pieces, whose second side is the rest of it and not one piece.
pub fn Formula.has_more_links(self) -> Bool {
  self is :chain(link, _, :chain(next, _, _)) and next.level == link.level
}

// True for a part in parentheses or brackets.
pub fn Formula.is_group(self) -> Bool {
  self is :wrapped(:parentheses | :after_letter | :brackets, _)
}

// What's inside any parentheses and brackets around this part.
pub fn Formula.ungrouped(self) -> read Formula {
  if @is_group() and self is :wrapped(_, inner) { inner.ungrouped() } else { self }
}

// Returns none unless this is a call of a named function, as sin(x) and log_2(x) are.
pub fn Formula.function_name(self) -> Str? {
  :pair(:call, function, _) = self else return none
  var head: read Formula = function
  while head is :pair(_, base, _) { head = base }
  if head is :atom(:function(name)) { name } else { none }
}

// True if the first thing that's drawn for it is a root's index, as the 3 in cbrt(x) y is.
pub fn Formula.starts_with_index(self) -> Bool {
  if self is :chain(_, first, _) { first.starts_with_index() } else { self is :pair(:root, _, _) }
}
