// Shows what's too large for the window a screenful at a time, at full size.
import ./font
import ./picture { LetterSize, Picture, Room }

// `number` counts from 1.
pub data Page { rows: List<Text>, number: Int, count: Int }

// Screenfuls overlap, so that a letter that's cut by the edge of one is whole in the next. They
// overlap by about half at most, so in a small room a letter may be cut in both.
const overlap = 8
const line_height = font.capital_height + font.descent

// `turns` is how often she has asked for more. After the last screenful comes the first.
pub fn of_pictures(pictures: [Picture], size: LetterSize, room: Room, turns: Size) -> Page {
  require not pictures.is_empty()

  var corners = List<(Size, Int, Int)>()
  for index, each in pictures {
    for top in starts(each.height, room.height) {
      for left in starts(each.width, room.width) { corners.push((index, left, top)) }
    }
  }

  shown = turns % corners.size
  (index, left, top) = corners[shown]
  Page {
    rows: pictures[index].enlarged(size, room, left, top),
    number: shown + 1,
    count: corners.size,
  }
}

fn starts(length: Int, available: Int) -> List<Int> {
  stride = max(available - overlap, max(available / 2, 1))
  last = if available > 0 { max(length - available, 0) } else { 0 }
  List.filled_by(last.ceil_div(stride) + 1, index => min(index * stride, last))
}

// Words in block letters, wrapped into lines.
pub fn of_text(text: Str, size: LetterSize, room: Room, turns: Size) -> Page {
  lines = wrap(text, room.width)
  lines_per_page = max((room.height + 1) / (line_height + 1), 1)
  of_pictures(lines.chunks(lines_per_page).map(stacked), size, room, turns)
}

// As much of the end of what she's typing as fits on one line.
pub fn end_of_text(text: Str, size: LetterSize, room: Room) -> Page {
  var end = ""
  for char in reverse text.char_list() {
    if picture.word("{char}{end}").width > room.width { break }
    end = "{char}{end}"
  }

  Page { rows: picture.word(end).enlarged(size, room), number: 1, count: 1 }
}

fn stacked(lines: [Text]) -> Picture {
  picture.group(
    0,
    List.filled_by(
      lines.size,
      index => picture.word(lines[index]).at(0, index * (line_height + 1)),
    ),
  )
}

// Breaks between words, and inside one only if it's longer than a line.
fn wrap(text: Str, width: Int) -> List<Text> {
  var lines = List<Text>()
  for word in text.words() {
    if lines.last() is some(last) and picture.word("{last} {word}").width <= width {
      lines[lines.size - 1].add(" {word}")
    } else if picture.word(word).width <= width {
      lines.push(word)
    } else {
      lines.append(hyphenated(word, width))
    }
  }

  if lines.is_empty() { [""] } else { lines }
}

fn hyphenated(word: Str, width: Int) -> List<Text> {
  var lines = List<Text>(), line = ""
  for char in word.chars {
    if not line.is_empty() and picture.word("{line}{char}-").width > width {
      lines.push(replace(edit line, "") + "-")
    }

    line.push_char(char)
  }

  lines + [line]
}
