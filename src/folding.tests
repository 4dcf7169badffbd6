import random
import ./box_names { spare_names }
import ./breaks
import ./drawing
import ./formula { Side }
import ./helpers {
  all_places, any_notation, notations, outer_forms, place_of, plain_notation, shown_tree,
  with_parentheses, written,
}
import ./picture
import ./sight
import ./typeset

const quadratic = "x = (-b +- sqrt(b^2 - 4ac))/(2a)"

// `gaps` is the view's row as it's written.
fn with_each_box(view: Folded, gaps: Str, content: fn(Place, Char) -> Text) -> Text {
  var text = ""
  boxes = view.names.entry_list()
  for index, part in gaps.split_text("□").list() {
    text.add(part)
    if boxes.get(index) is some(box) { text.add(content(box.key, box.value)) }
  }

  text
}

fn folded(text: Str, width: Int, height: Int = 99, focus: Str = "") -> Text {
  view = fold(shown_tree(text), place_of(focus), Room { width, height }, :one_line)
  expect view.picture.fits(Room { width, height })
  with_each_box(view, written(view.row), (_, name) => "[{name}]")
}

test "the deepest parts are folded first" {
  expect folded(quadratic, 80) == `x={−b±√{b^{2}−4ac}}/{2a}`
  expect folded(quadratic, 70) == `x={−b±√{b^{2}−[A]}}/{2a}`
  expect folded(quadratic, 60) == `x={−b±√{[R]}}/{2a}`
  expect folded(quadratic, 40) == `x={[N]}/{2a}`
  expect folded(quadratic, 80, height: 10) == "x=[A]"
}

test "a long sum is read from the left, and its rest keeps its signs" {
  sum = "10x - 9y - 8z + 7u - 6v"
  expect folded(sum, 52) == "10x−9y+[A]"
  expect folded(sum, 80, focus: "22") == "−8z+7u−6v"
}

test "parentheses stay outside a box, and go into it only as a last resort" {
  expect folded("(a + b + c)(d - e - f)", 40) == "([A])([B])"
  expect folded("(a + b + c)(d - e - f)", 20) == "[A][B]"
  expect folded("(a + b + c)(d - e - f)", 20, focus: "2") == "([A])"
}

test "a chain of relations keeps each relation in view if it can" {
  expect folded("0 < a + b + c < 1", 40) == "0<[A]<1"
  expect folded("0 < a + b + c < 1", 25) == "0<[A]"
}

test "a fraction goes on one line if it can't be stacked" {
  view = fold(shown_tree("(a + b)/(c + d)"), [], Room { width: 26, height: 14 }, :one_line)
  expect (view.picture.width, view.picture.height) == (25, 9) and view.names.values() == ['N', 'D']
}

test "a long number is folded only if it has to be" {
  expect folded("(a + b + c) * 100", 45) == "([A])·100"
  expect folded("x = 3.14159265358979", 40) == "x=[A]"
}

test "a long number by itself has no box, and is left to be paged" {
  room = Room { width: 28, height: 17 }
  view = fold(shown_tree("3.14159"), [], room, each(Layout.all))
  expect view.names.is_empty() and not view.picture.fits(room)
}

test "there are never more boxes than names" {
  view =
    fold(shown_tree("1/x" + " + 1/x".repeat(40)), [], Room { width: 9999, height: 10 }, :one_line)
  expect view.names.values() == spare_names
}

test "a box skips the exercise's capitals, even those that aren't in view" {
  expect folded("A = P(1 + r/n)^(nt)", 26, height: 14) == "A=[B]"
  expect folded("(a + b + c)(d + e + x_B) = A", 40, focus: "1") == "([C])([F])"
  expect folded("(a + b + c)/(N + D + x)", 20) == `{[N]}/{[D]}`
}

test "a box takes a variable's letter only when no other is left" {
  view =
    fold(shown_tree("A/C" + " + 1/x".repeat(40)), [], Room { width: 9999, height: 10 }, :one_line)
  expect view.names.values() == "BFGHJKLMPUVXYZAC".char_list()
}

test "any formula but one long number fits a modest window" (
  seed: u64,
  extra_width: u8,
  extra_height: u8,
) {
  room = Room { width: 28 + extra_width % 60, height: 17 + extra_height % 20 }
  whole = shown_tree(plain_notation(seed))
  view = fold(whole, [], room, each(Layout.all))
  is_long_number = whole is :atom(:number(digits)) and picture.word(digits).width > room.width
  expect view.picture.fits(room) == not is_long_number
  expect Set.of(view.names.values()).size == view.names.size
}

test "nothing is folded if the whole formula just fits" (seed: u64) {
  whole = shown_tree(plain_notation(seed))
  plain = drawing.draw(typeset.marks(whole, [], []), Map())
  expect fold(whole, [], Room { width: plain.width, height: plain.height }, each(Layout.all)).names
    .is_empty()
}

fn pieced_together(whole: Formula, focus: Place, room: Room, layout: Layout) -> Text {
  view = fold(whole, focus, room, layout)
  with_each_box(
    view,
    with_parentheses(written(view.row)),
    (box, _) => pieced_together(whole, box, room, layout),
  )
}

test "copying each box's contents into its place gives back the formula" (
  seed: u64,
  width: u8,
  height: u8,
) {
  whole = shown_tree(plain_notation(seed))
  copied =
    pieced_together(whole, [], Room { width: width % 80, height: height % 40 }, each(Layout.all))
  expect copied.replace("+−", "−") == with_parentheses(written(typeset.marks(whole, [], [])))
}

fn seen(view: Folded) -> Text {
  sight.read_cells(view.picture.enlarged(1, Room { width: 999, height: 999 }))
}

test "on one line, the numerator comes before the slash" {
  (text, meant) = each(("(a + b)/(c + d)", "□N/□D"), ("1/(2x)", "1/□D"), ("(-y)/x", "□N/x"))
  expect seen(fold(shown_tree(text), [], Room { width: 99, height: 14 }, :one_line)) == meant
}

test "any part's picture, in any room, can be read back as its row and its boxes" (seed: u64) {
  var rng = random.new(seed)
  for text in notations(seed, count: 1, max_size: 8) {
    whole = shown_tree(text)
    for focus in all_places(whole) {
      view = fold(whole, focus, Room { width: rng.below(80), height: rng.below(40) }, :one_line)
      expect Set.of(view.names.values()).size == view.names.size

      found = seen(view)
      expect found == written(view.row, view.names)
        or (view.row is [:pair(:fraction, above, below)]
          and found == "{written(above, view.names)}/{written(below, view.names)}")
    }
  }
}

// Every choice of boxes below this place, in which none is inside another.
fn all_foldings(whole: Formula, place: Place) -> List<List<Place>> {
  var found: List<List<Place>> = [[]]
  for side in Side.all {
    if whole.at(place).child(side) is none { continue }
    child = place + [side]
    var options = all_foldings(whole, child)
    options.push([child])
    found = found.flat_map(boxes => options.map(more => boxes + more))
  }

  found
}

// The room that each folding takes, as it's usually drawn and on one line.
fn rooms_that_suffice(whole: Formula, focus: Place) -> Set<Room> {
  var rooms = Set<Room>()
  for boxes in all_foldings(whole, focus) {
    (row, names) = (typeset.marks(whole, focus, boxes), Map.of(boxes, box => (box, Char('A'))))
    for option in [some(drawing.draw(row, names)), drawing.slanted_fraction(row, names)] {
      if option is some(drawn) { rooms.add(Room { width: drawn.width, height: drawn.height }) }
    }
  }

  rooms
}

test "any opened part fits wherever some folding of it would" (seed: u64) {
  var rng = random.new(seed)
  whole = shown_tree(notations(seed, count: 1, max_size: 4)[0])
  for focus in all_places(whole) {
    for exact in rooms_that_suffice(whole, focus) {
      for room in [
        exact,
        Room { width: exact.width + rng.below(12), height: exact.height + rng.below(3) },
      ] {
        expect fold(whole, focus, room, :one_line).picture.fits(room)
      }
    }
  }
}

test "a letter with a tail is folded if that makes the view fit" {
  expect folded("y = 2x + 1", 25, height: 10) == "y=[A]"
  expect folded("y = 2x + 1", 25, height: 9) == "[A]=[B]"
  expect folded("y/(x + 1)", 25, height: 9) == `{[N]}/{[D]}`
}

test "a base doesn't use up the width that a lower exponent needs" {
  expect folded("(a + b + c)^(n - pi)", 28, height: 13) == `[A]^{n−π}`
}

test "a window that's too low for a box still shows a fraction of numbers" {
  expect seen(fold(shown_tree("2.5/100"), [], Room { width: 40, height: 7 }, :one_line))
    == "2.5/100"
}

test "a deep but narrow formula isn't folded" {
  expect folded("1" + "!".repeat(20), 43, height: 7) == "1" + "!".repeat(20)
}

// The widest outline is ([A])^[B], and the tallest is a root with both its sides in boxes.
test "any opened part but a long number or name fits 27 by 17 dots" (seed: u64) {
  room = Room { width: 27, height: 17 }
  whole = shown_tree(notations(seed, count: 1, max_size: 12)[0])
  for focus in all_places(whole) {
    expect whole.at(focus) is :atom(_) or fold(whole, focus, room, :one_line).picture.fits(room)
  }
}

test "a call is boxed whole if there's no room for its function's name" {
  expect folded("sin^2 theta + 1", 38) == "[A]+1"
  expect folded("sin^2 theta + 1", 39) == `sin^{2}␣θ+1`
  expect folded("log_2(x + 3) + 1", 40) == "[A]+1"
  expect folded("log_2(x + 3) + 1", 50) == `log_{2}([A])+1`
}

test "an opened call hides its name only if it fits no other way" {
  expect folded("sin((a + b))", 33) == "sin([A])"
  expect folded("sin^(-x)(y)", 33) == `sin^{[E]}␣y`
  expect folded("sin(a + b)", 32) == "[A]([B])"
  expect folded("arcsin x", 30) == "[A](x)"
}

test "an argument has its parentheses while the next function is in a box" {
  expect folded("sin x cos x", 50) == "sin␣x␣cos␣x"
  expect folded("sin x cos x", 49) == "sin(x)[A]"
  expect folded("sin x cos x", 38) == "[A]␣cos␣x"
}

test "a short number stays in view where its box and parentheses wouldn't fit" {
  expect folded("log_(a + b)(20) + 1", 49) == `log_{[A]}␣20+1`
  expect folded("log_(a + b)(20)", 39) == `log_{[A]}␣20`
  expect folded("ln(20000) + 1", 37) == "ln([A])+1"
  expect folded("ln(100) x", 38) == "ln([A])x"
}

test "a derivative before a dot stays in one box until there's room for its d/dx" {
  expect folded("d/dx(x^2 + 1) * sin x", 45) == "[A]·sin␣x"
  expect folded("d/dx(x^2 + 1) * sin x", 46) == `{d}/{dx}([A])·[B]`
}

test "a call that's paged anyway shows its name" {
  room = Room { width: 20, height: 10 }
  expect seen(fold(shown_tree("sin(a + b)"), [], room, each(Layout.all))) == "sin(□A)"
}

fn is_named_function(head: Formula) -> Bool {
  if head is :pair(_, first, _) { is_named_function(first) } else { head is :atom(:function(_)) }
}

// The calls in view whose names aren't.
fn calls_without_names(whole: Formula, focus: Place, boxes: [Place]) -> List<Place> {
  all_places(whole.at(focus)).map(below => focus + below).filter(place => {
    whole.at(place) is :pair(:call, head, _)
      and is_named_function(head)
      and boxes.any(
        box => box.size > place.size
          and box == place + List.filled(box.size - place.size, Side.first)
      )
  })
}

const call_forms = "sin(@) cos^(@)(@) log_(@)(@) log_(@)^(@)(@) arcsinh(@) @+@ -@ (@) @=@ (@)/(@)"

test "no view hides a function's name, unless that call is opened and fits no other way" (
  seed: u64,
) {
  var rng = random.new(seed)
  layout = each(Layout.all)
  text = any_notation(edit rng, rng.between(1, 4), call_forms)
  whole = shown_tree(text) catch _ { return }
  for focus in all_places(whole) {
    room = Room { width: rng.between(15, 70), height: rng.between(7, 25) }
    view = fold(whole, focus, room, layout)
    nameless = calls_without_names(whole, focus, view.names.keys())
    if nameless.is_empty() { continue }

    expect nameless == [focus] and view.picture.fits(room)
    for boxes in all_foldings(whole, focus) {
      drawn =
        drawing.draw(typeset.marks(whole, focus, boxes), Map.of(boxes, box => (box, Char('A'))))
      expect not drawn.fits(room) or calls_without_names(whole, focus, boxes).has(focus)
    }
  }
}

fn on_lines(text: Str, width: Int, height: Int) -> Text {
  view = fold(shown_tree(text), [], Room { width, height }, :several_lines)
  expect view.picture.fits(Room { width, height })
  seen(view)
}

test "lines take the place of boxes" {
  sum = "10x - 9y - 8z + 7u - 6v"
  expect on_lines(sum, 52, height: 20) == "10x−9y−8z¦+7u−6v"
  expect on_lines(sum, 36, height: 20) == "10x−9y¦−8z+□A"
  expect on_lines(sum, 52, height: 17) == "10x−9y+□A"
}

test "lines hold as many sides of a long chain as they can" {
  expect on_lines("1 < 2 < 3 < 4 < 5 < 6 < 7 < 8", 26, height: 18) == "1<2<3¦<4<□A"
}

test "relations come out of a box before anything else does" {
  expect on_lines("a + b + c + d < 2x + 1 < 3z + 1", 25, height: 20) == "□A<□B¦<□C+1"
}

test "a long sum fills its lines, though it has more terms than there are letters" {
  text = "1" + " - 22".repeat(60)
  expect on_lines(text, 190, height: 36).count("−22") == 39
}

test "a box goes wherever it makes a narrow view fit" {
  expect on_lines("x = z < 100 + 200", 14, height: 27) == "x¦=z¦<□A"
  expect on_lines("100 < 1, x", 11, height: 29) == "□A¦<1,¦x"
}

// A formula that's mostly a list, a relation or a sum.
fn breakable(edit rng: random.Rng, max_size: Int) -> Formula {
  loop {
    return shown_tree(any_notation(edit rng, rng.between(1, max_size), outer_forms)) catch _ {
      continue
    }
  }
}

fn fits_on_lines(whole: Formula, focus: Place, boxes: [Place], room: Room) -> Bool {
  names = Map.of(boxes, box => (box, Char('A')))
  breaks.into_lines(typeset.marks(whole, focus, boxes), names, room) is not none
}

test "a view is paged only if no folding fits on lines, and then it's as on one line" (seed: u64) {
  var rng = random.new(seed)
  whole = breakable(edit rng, max_size: 4)
  foldings = all_foldings(whole, [])
  for _ in 0..4 {
    room = Room { width: rng.between(8, 26), height: rng.between(7, 50) }
    view = fold(whole, [], room, :several_lines)
    if view.picture.fits(room) { continue }

    expect view == fold(whole, [], room, :one_line)
    expect not foldings.any(boxes => fits_on_lines(whole, [], boxes, room))
  }
}

test "lines show all that one line does, and leave no box that they could hold open" (seed: u64) {
  var rng = random.new(seed)
  whole = breakable(edit rng, max_size: 12)
  for focus in all_places(whole).filter(place => place.size <= 2) {
    room = Room { width: rng.between(12, 80), height: rng.between(9, 60) }
    (view, single) = (fold(whole, focus, room, :several_lines), fold(whole, focus, room, :one_line))
    boxes = view.names.keys()
    expect boxes.is_empty() or not fits_on_lines(whole, focus, [], room)
    if not view.picture.fits(room) or not may_break(whole.at(focus)) {
      expect view == single
      continue
    }

    expect seen(view).replace("¦", "") == written(view.row, view.names)
    for box in boxes {
      expect not fits_on_lines(whole, focus, boxes.filter(other => other != box), room)
      expect not single.picture.fits(room)
        or single.names.keys().any(outer => box.first_items(outer.size) == outer)
    }
  }
}

test "a chain of the narrowest pieces has no box if it just fits its lines" {
  (link, width) = (each("<", ",", "+"), each(11..32))
  for count in 2..10 {
    whole = shown_tree("1" + "{link}1".repeat(count))
    room = Room { width, height: 27 }
    expect not fits_on_lines(whole, [], [], room)
      or fold(whole, [], room, :several_lines).names.is_empty()
  }
}

// Each @ takes a capital of its own.
const derivative_signs = "d/d@ d/d@ d^2/d@^2 d^n/d@^n (d/d@)"
const factor_forms = "@ @ (@+1) @^2 e^@ sin(@) sqrt(@) cbrt(@) f(@) (2*@)"

// A product, and for the capital of each d/dx in it, those of the factors up to the next *.
fn product_with_derivatives(edit rng: random.Rng) -> (Text, Map<Char, Text>) {
  var text = "", reaches = Map<Char, Text>(), applying = List<Char>(), needs_factor = true
  capitals = "ABCDEFG".char_list()[..rng.between(3, 7)]
  for at, capital in capitals {
    if not needs_factor and rng.chance(0.4) {
      text.add(" *")
      applying.clear()
    }

    for sign in applying { reaches[sign].push_char(capital) }
    needs_factor = at < capitals.size - 1 and rng.chance(0.35)
    if needs_factor {
      reaches[capital] = ""
      applying.push(capital)
    }

    forms = (if needs_factor { derivative_signs } else { factor_forms }).words().list()
    text.add(" " + forms[rng.below(forms.size)].replace("@", "{capital}"))
  }

  (text, reaches)
}

// Copies each box's contents into its place, between brackets.
fn with_boxes_marked(whole: Formula, focus: Place, room: Room, layout: Layout) -> Text {
  view = fold(whole, focus, room, layout)
  with_each_box(
    view,
    written(view.row),
    (box, _) => "[{with_boxes_marked(whole, box, room, layout)}]",
  )
}

// The capitals that a reader takes this d/dx to apply to. She stops at a dot, or at the end of the
// box or the parentheses that hold both the d/dx and its first factor.
fn seeming_reach(copied: Str, sign: Char) -> Text {
  var found = "", depth = 0, own_depth = 0
  for char in copied.cut_text("{sign}").1?.char_list() else panic("a capital is lost") {
    if char is '(' | '[' | '{' { depth += 1 }
    if char is ')' | ']' | '}' { depth -= 1 }
    if found.is_empty() { own_depth = min(own_depth, depth) }
    if depth < own_depth or (char == '·' and depth == own_depth) { break }
    if char is 'A'..='Z' { found.push_char(char) }
  }

  found
}

test "however it's folded, each d/dx seems to apply to just the factors up to her next *" (
  seed: u64,
) {
  var rng = random.new(seed)
  (product, reaches) = product_with_derivatives(edit rng)
  text = ["@", "1 - @ = y", "(@)/2", "e^(@)"][rng.below(4)].replace("@", product)
  for width in [rng.between(15, 40), rng.between(40, 100), 999] {
    room = Room { width, height: rng.between(9, 40) }
    copied = with_boxes_marked(shown_tree(text), [], room, Layout.all[rng.below(2)])
    for sign, meant in reaches {
      expect (text, copied, seeming_reach(copied, sign)) == (text, copied, meant)
    }
  }
}
