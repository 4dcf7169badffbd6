// A slow model of matching an example, written from README.md and NOTES.md. It tries every run of
// neighbors in every part, and deliberately shares no code with src/shapes and src/examples.
import ./formula { Formula, Link }

// A sum has all its terms as parts, and `link` is what joins a part to the one before it.
// Parentheses are no node of their own.
type Node {
  label: Text,
  parts: List<Node> = [],
  link: Text = "",
  has_parentheses: Bool = false,
  is_after_letter: Bool = false,
}

table chain_label(link: Link) -> Str {
  :plus             => "sum"
  :times or :beside => "product"
  :comma            => "list"
  else              => "relation"
}

fn node(part: Formula) -> Node {
  match part {
    :atom(:variable(_)) => Node { label: "letter" }
    // A float is exact enough for the short numbers that the model is given.
    :atom(:number(digits)) => Node { label: "{digits.to_float() else panic("a number is digits")}" }
    :atom(atom) => Node { label: atom.spelling() }
    :signed(sign, operand) => Node { label: sign.name, parts: [node(operand)] }
    :wrapped(:parentheses | :brackets, inner) => Node { ..node(inner), has_parentheses: true }
    :wrapped(:after_letter, inner) => Node {
      ..node(inner),
      has_parentheses: true,
      is_after_letter: true,
    }
    :wrapped(wrapper, inner) => Node { label: wrapper.name, parts: [node(inner)] }
    :pair(pairing, first, second) => Node {
      label: pairing.name,
      parts: [node(first), node(second)],
    }
    :chain(link, first, second) => {
      (label, rest) = (chain_label(link), node(second))
      var others: List<Node> = if rest.label == label and not rest.has_parentheses {
        rest.parts
      } else {
        [rest]
      }

      others[0].link = if label == "product" { "·" } else { link.symbol }
      Node { label, parts: [node(first)] + others }
    }
  }
}

fn Node.is_chain(self) -> Bool { @label is "sum" | "product" | "list" | "relation" }

fn Node.with_all_below(self) -> List<Node> {
  [self] + @parts.flat_map(part => part.with_all_below())
}

// A chain's parts, with and without any parentheses around the last few, as in a + (b + c).
fn Node.groupings(self, is_example: Bool) -> List<List<Node>> {
  var found: List<List<Node>> = [@parts]
  last = @parts[@parts.size - 1]
  if last.label != @label or (is_example and last.is_after_letter) { return found }

  for inner in last.groupings(is_example) {
    found.push(@parts[..@parts.size - 1] + [Node { ..inner[0], link: last.link }] + inner[1..])
  }

  found
}

fn is_match(example: Node, part: Node) -> Bool {
  if example.is_after_letter and not part.has_parentheses { return false }
  if example.label == "?" { return true }
  if example.label == "#" and part.label[0] is '0'..='9' { return true }
  if example.label != part.label { return false }
  if not example.is_chain() { return begins_with(part.parts, example.parts) }

  example.groupings(is_example: true).any(wanted => {
    part.groupings(is_example: false).any(
      found => begins_with(found, wanted) and (takes_the_rest(wanted) or found.size == wanted.size)
    )
  })
}

// At the end of a sum, the ? may come after a minus or a ±, which the rest then has to begin with.
fn takes_the_rest(wanted: [Node]) -> Bool {
  last = wanted[wanted.size - 1]
  if last.link == "+" and last.label is "minus" | "plus_minus" { return last.parts[0].label == "?" }
  last.label == "?" and not last.is_after_letter
}

fn begins_with(found: [Node], wanted: [Node]) -> Bool {
  if found.size < wanted.size { return false }
  for at, example in wanted {
    if not is_match(example, found[at]) or (at > 0 and example.link != found[at].link) {
      return false
    }
  }

  true
}

// Each run of a chain's parts that the example matches.
fn matched_neighbors(example: Node, part: Node) -> List<List<Node>> {
  var runs = List<List<Node>>()
  if not example.is_chain() or example.label != part.label { return runs }
  for wanted in example.groupings(is_example: true) {
    for found in part.groupings(is_example: false) {
      for start in 0..found.size {
        if not begins_with(found[start..], wanted) { continue }
        end = if takes_the_rest(wanted) { found.size } else { start + wanted.size }
        runs.push(copy found[start..end])
      }
    }
  }

  runs
}

// Reads from left to right, and pairs each letter's parentheses with the name that ended last.
fn collect_calls(part: Node, edit name: Node, edit calls: List<List<Node>>) {
  if part.is_after_letter { calls.push([name, part]) }
  for inner in part.parts { collect_calls(inner, edit name, edit calls) }
  if part.label is "letter" | "subscript" | "prime" { name = part }
}

fn matched_calls(example: Node, whole: Node) -> List<List<Node>> {
  [wanted_name, argument] = example.parts else return []
  if not argument.is_after_letter { return [] }

  var name = Node { label: "nothing" }, calls = List<List<Node>>()
  collect_calls(whole, edit name, edit calls)
  calls.filter(call => is_match(wanted_name, call[0]) and is_match(argument, call[1]))
}

// The pieces of each match.
fn matches(shape: Formula, exercise: Formula) -> List<List<Node>> {
  (example, whole) = (node(shape), node(exercise))
  var found = matched_calls(example, whole)
  for part in whole.with_all_below() {
    if is_match(example, part) { found.push(part.parts) }
    found.append(matched_neighbors(example, part))
  }

  found
}

pub fn finds(shape: Formula, exercise: Formula) -> Bool { not matches(shape, exercise).is_empty() }

// The numbers, constants and other labels that are inside some match.
pub fn contents(shape: Formula, exercise: Formula) -> List<Text> {
  matches(shape, exercise)
    .flat_map(pieces => pieces.flat_map(piece => piece.with_all_below()))
    .map(part => part.label)
}
