// Shows what's too large for the window a screenful at a time, at full size.
import ./font
import ./picture { LetterSize, Picture, Room, Span }

// `number` counts from 1. `left` and `top` are the dot of its picture that the screenful starts at.
pub data Page { rows: List<Text>, number: Int, count: Int, left: Int = 0, top: Int = 0 }

// Screenfuls overlap, so that she can find her place in the next one.
const overlap = 8
pub const line_height = font.capital_height + font.descent

// `turns` is how often she has asked for more. After the last screenful comes the first.
pub fn of_pictures(pictures: [Picture], size: LetterSize, room: Room, turns: Size) -> Page {
  var screenfuls = List<(Size, Int, Int)>()
  for index, each in pictures {
    for (left, top) in corners(each, room) { screenfuls.push((index, left, top)) }
  }

  if screenfuls.is_empty() { return Page { rows: [], number: 1, count: 1 } }

  shown = turns % screenfuls.size
  (index, left, top) = screenfuls[shown]
  Page {
    rows: pictures[index].enlarged(size, room, left, top),
    number: shown + 1,
    count: screenfuls.size,
    left,
    top,
  }
}

// The left and top of each screenful that isn't blank, in reading order.
fn corners(whole: Picture, room: Room) -> List<(Int, Int)> {
  if room.width <= 0 or room.height <= 0 { return [] }
  if whole.fits(room) { return [(0, 0)] }

  (pieces, dots) = (whole.pieces_that_fit(room), whole.dots())
  lefts = starts(whole.width, room.width, pieces.map(piece => piece.columns))
  var found = List<(Int, Int)>()
  for top in starts(whole.height, room.height, pieces.map(piece => piece.rows)) {
    rows = dots[top..].first_items(room.height)
    for left in lefts {
      if rows.any(row => row[left..].first_items(room.width).has(true)) { found.push((left, top)) }
    }
  }

  found
}

spec fn is_whole_in_one(piece: Span, screenfuls: [Int], available: Int) -> Bool {
  screenfuls.any(start => start <= piece.start and piece.end <= start + available)
}

// Where the screenfuls start, across or down. A step is shorter if it would pass over a piece.
fn starts(length: Int, available: Int, take pieces: List<Span>) -> List<Int> {
  require available > 0
  require every piece in pieces {
    0 <= piece.start and piece.end <= length and piece.end - piece.start <= available
  }

  // Each piece is whole in some screenful.
  claim every piece in old pieces { is_whole_in_one(piece, result, available) }

  stride = max(available - overlap, max(available / 2, 1))
  last = max(length - available, 0)
  pieces.push(Span { start: last, end: length })
  pieces.sort_by_int(piece => piece.start)

  var found: List<Int> = [0], start = 0
  for at, piece in pieces {
    invariant found.last() == start and every later in pieces[at..] { start <= later.start }
    invariant every done in pieces[..at] { is_whole_in_one(done, found, available) }

    while start + available < piece.end {
      invariant found.last() == start and start <= piece.start

      start = min(start + stride, min(piece.start, last))
      found.push(start)
    }
  }

  found
}

// Words in block letters, wrapped into lines.
pub fn of_text(text: Str, size: LetterSize, room: Room, turns: Size) -> Page {
  lines = wrap(text, room.width)
  lines_per_page = max((room.height + 1) / (line_height + 1), 1)
  of_pictures(lines.chunks(lines_per_page).map(stacked), size, room, turns)
}

// As much of the end of what she's typing as fits on one line.
pub fn end_of_text(text: Str, size: LetterSize, room: Room) -> Page {
  var end = ""
  for char in reverse text.char_list() {
    if picture.word("{char}{end}").width > room.width { break }
    end = "{char}{end}"
  }

  last = end.char_list().filter(char => char != ' ').last()
  top = if last is some(char) { lift_for(font.glyph(char), room.height) } else { 0 }
  Page { rows: picture.word(end).enlarged(size, room, top: top), number: 1, count: 1, top }
}

// How many dots a line has to move up for this letter to be whole, or 0 if it can't be.
fn lift_for(letter: font.Glyph, height: Int) -> Int {
  if letter.ink_end - letter.ink_start > height { 0 } else { max(letter.ink_end - height, 0) }
}

fn stacked(lines: [Text]) -> Picture {
  picture.group(
    0,
    List.filled_by(
      lines.size,
      index => picture.word(lines[index]).at(0, index * (line_height + 1)),
    ),
  )
}

// Breaks between words, and inside one only if it's longer than a line.
fn wrap(text: Str, width: Int) -> List<Text> {
  var lines = List<Text>()
  for word in text.words() {
    if lines.last() is some(last) and picture.word("{last} {word}").width <= width {
      lines[lines.size - 1].add(" {word}")
    } else if picture.word(word).width <= width {
      lines.push(word)
    } else {
      lines.append(hyphenated(word, width))
    }
  }

  if lines.is_empty() { [""] } else { lines }
}

fn hyphenated(word: Str, width: Int) -> List<Text> {
  var lines = List<Text>(), line = ""
  for char in word.chars {
    if not line.is_empty() and picture.word("{line}{char}-").width > width {
      lines.push(replace(edit line, "") + "-")
    }

    line.push_char(char)
  }

  lines + [line]
}
