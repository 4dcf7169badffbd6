// Narrows the exercises down by topic and by shape.
import ./exercises { Exercise }
import ./shapes { Shape }
import ./typed_shapes

// A shape, and how it was worded.
pub data Search { words: Text, shape: Shape }
pub data Filter { topic: Text? = none, search: Search? = none }

// A line of a menu, with the filter that choosing it sets and how many exercises that leaves.
pub data Choice { label: Text, filter: Filter, count: Size }

const usual_shapes: List<Text> = [
  "fraction",
  "fraction containing square root",
  "fraction containing fraction",
  "denominator containing root",
  "denominator containing variable",
  "root",
  "root containing fraction",
  "power",
  "base containing sum",
  "exponent containing variable",
  "?^2 - ?^2",
  "parentheses containing parentheses",
  "absolute value",
  "trig",
  "logarithm",
  "equation",
  "inequality",
]

pub fn Filter.with_shape(self, words: Str) -> Filter {
  Filter { ..self, search: Search { words: words.trim(), shape: typed_shapes.parse(words) } }
}

pub fn Filter.topic_label(self) -> Text { @topic else "all topics" }
pub fn Filter.shape_label(self) -> Text { @search?.words else "any shape" }

fn Filter.allows(self, exercise: Exercise) -> Bool {
  if @topic is some(topic) and exercise.topic != topic { return false }
  search = @search else return true
  search.shape.is_in(exercise.trees.searched)
}

// Returns the positions of the exercises that pass, in the file's order.
pub fn Filter.apply(self, all_exercises: [Exercise]) -> List<Size> {
  claim if @topic is none and @search is none { result == range_list(0, all_exercises.size) }

  var positions = List<Size>()
  for position, exercise in all_exercises {
    if @allows(exercise) { positions.push(position) }
  }

  positions
}

pub fn Filter.topic_choices(self, all_exercises: [Exercise]) -> List<Choice> {
  var counts = Map.of(all_exercises, exercise => (exercise.topic, 0))
  unfiltered = Filter { ..self, topic: none }
  passing = unfiltered.apply(all_exercises)
  for position in passing { counts.increment(all_exercises[position].topic) }

  first = Choice { label: unfiltered.topic_label(), filter: unfiltered, count: passing.size }
  [first]
    + counts.map((topic, count) => Choice { label: topic, filter: Filter { ..self, topic }, count })
}

pub fn Filter.shape_choices(self, all_exercises: [Exercise]) -> List<Choice> {
  usual =
    usual_shapes.map(words => @with_shape(words) catch _ { panic("the usual shapes are valid") })
  ([Filter { ..self, search: none }] + usual).map(filter => Choice {
    label: filter.shape_label(),
    filter,
    count: filter.apply(all_exercises).size,
  })
}
