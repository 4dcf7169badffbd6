// The words that say where she is in a formula, and what each letter opens.
import extra/tui
import ./app { Message }
import ./digits { Digits }
import ./formula { Place }
import ./navigator { Navigator }
import ./places

// `steps` goes from the exercise's title down to her part. Only a paged number has `digits`.
pub type Whereabouts { steps: List<Text>, digits: Digits? }

pub fn Whereabouts.new(
  take title: Text,
  navigator: Navigator,
  take counted: Digits?,
) -> Whereabouts {
  Whereabouts { steps: [title] + navigator.route(), digits: counted }
}

// If the line is too long, its start gives way, since its end says where she is.
pub fn Whereabouts.line(self, columns: Size) -> Text {
  var steps = copy @steps
  last = steps.size - 1
  if @digits is some(counted) {
    steps[last].add(", {counted.in_view()}")

    // The count mustn't be cut off, so even the last step gives way to it.
    if not fits(steps[last], columns) { return last_words(steps[last], columns) }
  }

  last_steps(steps, columns)
}

fn fits(line: Str, columns: Size) -> Bool { tui.display_width(line) <= columns }

// As many of the last steps as fit, and at least one.
fn last_steps(steps: [Text], columns: Size) -> Text {
  full = steps.join(" > ")
  if fits(full, columns) { return full }

  var line = copy steps[steps.size - 1]
  for first in reverse 1..steps.size {
    longer = "… > " + steps[first..].join(" > ")
    if not fits(longer, columns) { break }
    line = longer
  }

  line
}

// As many of the last words as fit, and at least one.
fn last_words(step: Str, columns: Size) -> Text {
  (_, some(rest)) = step.cut(' ') else return "… {step}"
  if fits("… {rest}", columns) { "… {rest}" } else { last_words(rest, columns) }
}

// What W shows. It opens on the last step, or on the count of digits below that.
pub fn Whereabouts.message(self, legend_lines: List<Text>) -> Message {
  said = if @digits is some(counted) { @steps + [counted.total()] } else { copy @steps }
  Message { heading: "Where you are", selected: said.size - 1, lines: said + legend_lines }
}

// Says what each of these letters opens.
pub fn legend(navigator: Navigator, targets: Map<Place, Char>) -> List<Text> {
  var entries = List<Text>(), seen = Set<Text>()
  for place, key in targets {
    name = places.short_name(navigator.whole, navigator.focus, place)
    entries.push(if seen.has(name) { "{key}: another {name}" } else { "{key}: {name}" })
    seen.add(name)
  }

  entries
}
