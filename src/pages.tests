import random
import ./dots { Dots }
import ./drawing
import ./folded_view { Folded }
import ./folding
import ./helpers { notations, shown_tree, written }
import ./typeset

test "what fits is one page" {
  room = Room { width: 40, height: 20 }
  word = picture.word("12")
  expect of_pictures([word], 2, room, each(0, 1))
    == Page { rows: word.enlarged(2, room), number: 1, count: 1 }
}

test "the screenfuls cover every dot" (length: u8, spare: u8) {
  available = Int(spare) + 1
  found = starts(length, available, [])
  for dot in 0..Int(length) { expect found.any(start => start <= dot < start + available) }
}

test "words wrap, and a long one is broken" {
  expect wrap("term 2 of 3 numerator", 40) == ["term 2", "of 3", "numera-", "tor"]
  expect wrap("", 40) == [""]
}

test "turning pages goes round" {
  room = Room { width: 30, height: 9 }
  expect [0, 1, 2].map(turns => of_text("right side", 1, room, turns).number) == [1, 2, 1]
  expect of_text("right side", 1, room, 1).rows == picture.word("side").enlarged(1, room)
}

test "a page stays inside any window" (size: LetterSize, columns: u8, rows: u8, turns: u8) {
  page = of_text("Été: x + 1", size, picture.room(columns, rows, size), turns)
  expect page.rows.size <= rows and page.rows.all(row => row.char_count() <= columns)
}

test "each screenful is the next part of the picture, at full size, and no ink is left out" (
  width: u8,
  height: u8,
) {
  room = Room { width: 1 + width % 50, height: 1 + height % 12 }
  word = picture.word("12345y")
  whole = dots.of_cells(word.enlarged(2, Room { width: 999, height: 999 }), 2)
  found = corners(word, room)
  expect found.map(((left, top)) => (top, left)).is_sorted() and Set.of(found).size == found.size
  expect (found.size == 1) == word.fits(room)
  expect screenfuls(turns => of_pictures([word], 2, room, turns))
    == found.map(((left, top)) => whole.part(left, top, room.width, room.height))

  for y, row in whole.rows {
    for x, dot in row.bytes {
      expect dot == '.'
        or found.any(
          ((left, top)) => left <= x < left + room.width and top <= y < top + room.height
        )
    }
  }
}

fn screenfuls(page_for: fn(Size) -> Page) -> List<Dots> {
  List.filled_by(page_for(0).count, turns => dots.of_cells(page_for(turns).rows, 2))
}

fn expect_whole_and_never_blank(shapes: [Dots], room: Room, seen: [Dots]) {
  expect seen.all(screenful => not screenful.is_blank())
  for shape in shapes {
    if shape.width() > room.width or shape.height() > room.height { continue }
    expect (room, shape, seen.any(screenful => screenful.shows(shape))) == (room, shape, true)
  }
}

const characters: List<Char> = "0123456789AQWagijpxyβπω+−=≤∞!'°.,;_|(]□".char_list()

test "each character of a text is whole on some screenful if it fits, and none is blank" (
  seed: u64,
) {
  var rng = random.new(seed), chosen = copy characters
  rng.shuffle(edit chosen)
  chosen.truncate(rng.between(1, 6))
  text = chosen.map(char => if rng.chance(0.3) { "{char} " } else { "{char}" }).join("")
  room = Room { width: rng.between(1, 30), height: rng.between(1, 11) }
  seen = screenfuls(turns => of_text(text, 2, room, turns))
  expect_whole_and_never_blank(chosen.map(char => dots.of_char(char)), room, seen)
}

test "typed letters move up just enough for the last to be whole, unless it can't fit" {
  (last, room) = (each(characters), Room { width: 99, height: each(1..=10) })
  text = "2y{last}" + each("", " ")
  line = dots.of_cells(picture.word(text).enlarged(2, Room { width: 99, height: 99 }), 2)
  left = picture.word("2y").width + 1
  shape = dots.of_char(last)
  choices = List.filled_by(line.height(), top => line.part(0, top, room.width, room.height))
  least = choices.first_where(
    choice => ink_count(choice.part(left, 0, shape.width(), room.height)) == ink_count(shape)
  )
  expect dots.of_cells(end_of_text(text, 2, room).rows, 2) == (least else choices[0])
}

fn ink_count(shape: Dots) -> Int { shape.rows.sum(row => row.count("#")) }

// The letters, digits and signs, the letters in the boxes, and what's taller than those: the
// parentheses, brackets, bars, root signs and boxes.
fn characters_of(view: Folded) -> List<Dots> {
  letters = written(view.row).char_list().filter(char => not "()[]|\{}/^_√□␣".contains("{char}"))
  whole = dots.of_cells(view.picture.enlarged(2, Room { width: 999, height: 999 }), 2)
  letters.map(char => dots.of_char(char))
    + view.names.values().map(name => dots.of_char(name).cut_out())
    + whole.patches().filter(patch => patch.height() > font.capital_height)
}

test "each character of a formula is whole on some screenful if it fits, and none is blank" (
  seed: u64,
) {
  var rng = random.new(seed)
  whole = shown_tree(notations(seed, count: 1, max_size: 3)[0])
  for _ in 0..5 {
    room = Room { width: rng.between(2, 26), height: rng.between(2, 16) }
    view = folding.fold(whole, [], room, :one_line)
    seen = screenfuls(turns => of_pictures([view.picture], 2, room, turns))
    expect_whole_and_never_blank(characters_of(view), room, seen)
  }
}

test "a root's hook is whole on some screenful, even if its bar is too long" {
  room = Room { width: each(5..12), height: 14 }
  root = drawing.draw(typeset.marks(shown_tree(each("1", "2", "c") + "√12345"), [], []), Map())
  hook = Dots {
    rows: "....# ....# ....# ....# ....# #..#. .#.#. .#.#. ..#..".words().map(row => Text(row)),
  }

  expect screenfuls(turns => of_pictures([root], 2, room, turns)).any(seen => seen.shows(hook))
}

test "where there's no room, there's nothing to page" {
  room = each(Room { width: 0, height: 5 }, Room { width: 5, height: 0 })
  expect of_text("right side", 2, room, each(0, 1)) == Page { rows: [], number: 1, count: 1 }
}
