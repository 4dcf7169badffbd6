// Where she is in one formula, and how she got there.
import ./formula { Formula, Place, Side }
import ./places { Direction }

// `trail` has the views that she has opened a part from, with the latest last.
pub type Navigator {
  pub readonly whole: Formula,
  pub readonly focus: Place = [],
  pub readonly trail: List<Place> = [],
}

pub fn Navigator.new(take whole: Formula) -> Navigator { Navigator { whole } }

pub fn Navigator.open(edit self, take place: Place) { @trail.push(replace(edit @focus, place)) }

// These three return false if there's nowhere to go.
pub fn Navigator.go_back(edit self) -> Bool {
  @focus = @trail.pop() else return false
  true
}

pub fn Navigator.open_first_piece(edit self) -> Bool {
  if @whole.at(@focus) is :atom(_) { return false }
  @open(@focus + [Side.first])
  true
}

pub fn Navigator.step(edit self, direction: Direction) -> Bool {
  claim @trail == old @trail and @whole == old @whole

  @focus = places.neighbor(@whole, @focus, direction) else return false
  true
}

pub fn Navigator.route(self) -> List<Text> {
  if @focus.is_empty() { ["whole formula"] } else { places.route(@whole, @focus) }
}
