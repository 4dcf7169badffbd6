// What a teacher calls the parts of a formula, and how she gets from one to another.
import ./formula { Formula, Level, Pairing, Place, Side, Wrapper }

table pair_names(pairing: Pairing) -> [Str; 2] {
  :fraction  => ["numerator", "denominator"]
  :power     => ["base", "exponent"]
  :subscript => ["name", "subscript"]
  :root      => ["index", "under the root"]
  :call      => ["function", "argument"]
}

table inside_name(wrapper: Wrapper) -> Str {
  :parentheses or :after_letter => "in parentheses"
  :brackets                     => "in brackets"
  :bars                         => "in the absolute value"
  :square_root                  => "under the root"
  :factorial                    => "before the factorial"
  :prime                        => "before the prime"
  :degrees                      => "degrees"
  :percent                      => "percent"
}

table item_noun(level: Level) -> Str {
  :relation => "side"
  :sum      => "term"
  :product  => "factor"
  else      => "item"
}

// The parts that have a key of their own.
pub table Role | key: Char {
  numerator    | 'N'
  denominator  | 'D'
  exponent     | 'E'
  root         | 'R'
}

table role_of(parent: Formula, side: Side) -> Role? {
  :pair(:fraction, _, _)    | :first  => :numerator
  :pair(:fraction, _, _)    | :second => :denominator
  :pair(:power, _, _)       | :second => :exponent
  :pair(:root, _, _)        | :second => :root
  :wrapped(:square_root, _) | :first  => :root
  _                         | _       => none
}

// The parts inside `focus` that the roles' keys open. A key reaches into a box only if the view
// shows no part with its role.
pub fn shortcuts(whole: Formula, focus: Place, boxes: [Place]) -> Map<Place, Char> {
  var keys = Map<Place, Char>()
  part = whole.at(focus)
  for role in Role.all {
    var place = copy focus
    if seek(role, part, edit place, boxes) or seek(role, part, edit place, []) {
      keys[place] = role.key
    }
  }

  keys
}

// Moves `place` from `part` down to the first part with this role, or else leaves it alone. It
// looks from the outside in, and then from left to right.
fn seek(role: Role, part: Formula, edit place: Place, boxes: [Place]) -> Bool {
  if boxes.has(place) { return false }
  if Side.all.first_where(each => role_of(part, each) == role) is some(side) {
    place.push(side)
    return true
  }

  for side in Side.all {
    child = part.child(side) else continue
    place.push(side)
    if seek(role, child, edit place, boxes) { return true }
    _ = place.pop()
  }

  false
}

// A part's pieces are a sum's terms, a fraction's numerator and denominator, and so on.
pub fn piece_count(part: Formula) -> Int {
  match part {
    :atom(_) => 0
    :signed(_, _) | :wrapped(_, _) => 1
    :chain(_, _, rest) if part.has_more_links() => 1 + piece_count(rest)
    :chain(_, _, _) | :pair(_, _, _) => 2
  }
}

fn piece(owner: [Side], index: Int, count: Int) -> Place {
  require 0 <= index < count

  var place = copy owner
  place.grow_by(index, :second)
  if index == 0 or index < count - 1 { place.push(:first) }
  place
}

// Goes from the part at `depth` to its pieces `first` to `last`, which differ only for the rest of
// a chain.
type Step { depth: Size, first: Int, last: Int, count: Int }

fn steps(whole: Formula, place: [Side]) -> List<Step> {
  var found = List<Step>(), depth: Size = 0
  while depth < place.size {
    count = piece_count(whole.at(place[..depth]))
    var step = Step { depth, first: 0, last: count - 1, count }
    for side in place[step.depth..] {
      depth += 1
      if side == :first { step.last = step.first } else { step.first += 1 }
      if step.first == step.last { break }
    }

    found.push(step)
  }

  found
}

fn Step.name(self, owner: Formula) -> Text {
  match owner {
    :atom(_) => panic("an atom has no pieces")
    :signed(sign, _) => "after the {sign.symbol} sign"
    :wrapped(wrapper, _) => inside_name(wrapper)
    :pair(pairing, _, _) => pair_names(pairing)[@first]
    :chain(link, _, _) if link.level == :relation and @count == 2 =>
      ["left side", "right side"][@first]
    :chain(link, _, _) if @first < @last => "{item_noun(link.level)}s {@first + 1} to {@count}"
    :chain(link, _, _) => "{item_noun(link.level)} {@first + 1} of {@count}"
  }
}

// Names each step from the whole formula down to this place.
pub fn route(whole: Formula, place: [Side]) -> List<Text> {
  steps(whole, place).map(step => step.name(whole.at(place[..step.depth])))
}

// One name for a place inside `focus`. It prefers "term 2 of 3" to "in parentheses", which several
// parts in a view may share.
pub fn short_name(whole: Formula, focus: [Side], place: [Side]) -> Text {
  require place.size > focus.size

  taken = steps(whole, place)
  step = taken.last_where(each => {
    owner = whole.at(place[..each.depth])
    each.depth <= focus.size or not (owner.is_group() or owner is :signed(_, _))
  }) else panic("the first step starts at the top")

  step.name(whole.at(place[..step.depth]))
}

// All the pieces of a chain are equally deep, and so is the rest of it.
pub fn nesting(whole: Formula, place: [Side]) -> Size { steps(whole, place).size }

pub type Direction = previous | next

// The piece beside this place. From inside parentheses or a root, it's the piece beside those.
pub fn neighbor(whole: Formula, place: [Side], direction: Direction) -> Place? {
  taken = steps(whole, place)
  step = try taken.last_where(each => each.count > 1)
  index = match direction {
    :previous => step.first - 1
    :next => step.last + 1
  }

  if 0 <= index < step.count { piece(place[..step.depth], index, step.count) } else { none }
}
