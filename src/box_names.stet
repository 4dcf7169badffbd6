// Gives each box in a view its name, which is the letter that opens it.
import ./formula { Formula, Place }

// These leave out the roles' keys, the commands, and I and O, which look like digits.
pub const spare_names: List<Char> = "ABCFGHJKLMPUVXYZ".char_list()

// Returns none if there are more boxes than names. The exercise's own variables come last, so that
// it doesn't seem to say A = A.
pub fn name_boxes(
  whole: Formula,
  shortcuts: Map<Place, Char>,
  boxes: [Place],
) -> Map<Place, Char>? {
  claim if result is some(named) {
    every box in named.keys() { boxes.has(box) }
  }

  var names = Map<Place, Char>(), variables = Set<Char>()
  whole.find_variables(edit variables)
  var unused = spare_names.sorted_by(name => variables.has(name)).reversed()
  for box in boxes { names[box] = shortcuts.get(box) else try unused.pop() }
  names
}
