// Types into the whole program, with no terminal, and reads back its screen.
import extra/term_ui as ui
import ./app { App }
import ./exercises
import ./picture { LetterSize, Room }
import ./sight
import ./view

pub const up = "\x1b[A"
pub const down = "\x1b[B"
pub const right = "\x1b[C"
pub const left = "\x1b[D"
pub const home = "\x1b[H"
pub const backspace = "\x7f"
pub const back_keys = [up, backspace, "\x1b"]

// In columns and rows.
pub const large = (120, 35)

// `rows` is the screen after the latest key, and `cursor` is the column and the row of its cursor.
pub data Window { app: App, session: ui.Session, rows: List<Text> = [], cursor: (Int, Int)? = none }

// Starts the program on a file with these contents.
pub fn Window.new(
  contents: [u8] = exercises.samples,
  size: LetterSize = 2,
  cells: (Int, Int) = (80, 24),
) -> Window {
  Window { app: App.new(exercises.read(contents), size), session: ui.Session.new(cells) }
}

pub fn Window.send(edit self, keys: Str) {
  @session.send_keys(keys, uses_alt: false)
  frame = @session.render((edit provider) => with ui.View = edit provider { view.show(edit @app) })
  @rows = frame.text().lines().map(line => Text(line.trim_end()))
  @cursor = frame.cursor
}

pub fn Window.after(edit self, keys: Str) -> List<Text> {
  @send(keys)
  @rows
}

pub fn Window.above_footer(self) -> List<Text> { copy @rows[..@rows.size - 1] }
pub fn Window.footer(self) -> Str { @rows[@rows.size - 1] }

// The rows of each screenful after these keys, as Space goes round.
pub fn Window.screenfuls(edit self, keys: Str) -> List<List<Text>> {
  var found: List<List<Text>> = [@after(keys)]
  if not found[0].any(row => row.starts_with("Space: more")) { return found }
  loop {
    rows = @after(" ")
    if rows == found[0] { return found }
    found.push(rows)
  }
}

// Starts the program, types these keys, and returns the rows on the screen.
pub fn after(
  keys: Str,
  contents: [u8] = exercises.samples,
  size: LetterSize = 2,
  cells: (Int, Int) = (80, 24),
) -> List<Text> {
  var window = Window(contents, size, cells)
  window.after(keys)
}

// What the block letters say after these keys, in 120 by 35 cells at size 2.
pub fn seen_after(keys: Str, contents: [u8] = exercises.samples) -> Text {
  sight.read_cells(after(keys, contents, cells: large), 2)
}

pub fn shows_in_block_letters(rows: [Text], text: Str, size: LetterSize) -> Bool {
  expected = picture.word(text).enlarged(size, Room { width: 999, height: 999 })
  ["\n", "\n "].any(
    row_start => rows.join("\n").contains(expected.map(row => row.trim_end()).join(row_start))
  )
}

// The keys that open the sample with this title.
pub fn opening(title: Str) -> Text {
  listed = exercises.read(exercises.samples).exercises
  down.repeat(listed.find_where(each => each.title == title) else panic("no such sample")) + "\r"
}

// The rows of block letters, once the formula is open and these keys are typed.
pub fn block_letters(text: Str, keys: Str = "") -> List<Text> {
  after("\r{keys}", text, size: 1, cells: (160, 30))[1..28]
}

// Opens the second of three exercises, with room for this many dots.
pub fn open_in_room(text: Str, size: LetterSize, width: Int, height: Int) -> Window {
  cells = (width * size, (height * size).ceil_div(2) + 3)
  var window = Window("One: 1\nTwo: {text}\nThree: 3", size, cells)
  window.send("{down}\r")
  window
}
