// Ways for tests to run a search.
import ./exercises { Exercise }
import ./filters { Filter }
import ./notation
import ./typed_shapes

pub fn finds(shape: Str, text: Str) -> Bool {
  typed_shapes.parse(shape).is_in(notation.parse(text).searched)
}

// Loads the lines as a file, and returns the titles that the shape lists.
pub fn listed(shape: Str, lines: Str) -> Text {
  loaded = exercises.read(lines).exercises
  Filter {}.with_shape(shape).apply(loaded).map(position => loaded[position].title).join(" ")
}

pub fn samples() -> List<Exercise> { exercises.read(exercises.samples).exercises }

pub fn titles(filter: Filter) -> List<Text> {
  loaded = samples()
  filter.apply(loaded).map(position => loaded[position].title)
}
