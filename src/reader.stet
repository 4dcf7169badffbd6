// Where she is in one formula, and how she got there.
import ./formula { Formula, Place, Side }
import ./places { Direction }

// `trail` has the views that she has opened a part from, with the latest last.
pub type Reader {
  pub readonly whole: Formula,
  pub readonly focus: Place = [],
  pub readonly trail: List<Place> = [],
}

pub fn Reader.new(take whole: Formula) -> Reader { Reader { whole } }

pub fn Reader.open(edit self, take place: Place) { @trail.push(replace(edit @focus, place)) }

// These three return false if there's nowhere to go.
pub fn Reader.go_back(edit self) -> Bool {
  @focus = @trail.pop() else return false
  true
}

pub fn Reader.open_first_piece(edit self) -> Bool {
  if @whole.at(@focus) is :atom(_) { return false }
  @open(@focus + [Side.first])
  true
}

pub fn Reader.step(edit self, direction: Direction) -> Bool {
  claim @trail == old @trail and @whole == old @whole

  @focus = places.neighbor(@whole, @focus, direction) else return false
  true
}

pub fn Reader.route(self) -> List<Text> {
  if @focus.is_empty() { ["whole formula"] } else { places.route(@whole, @focus) }
}
