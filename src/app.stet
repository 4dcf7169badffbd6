// The program's state, and what she can do to it. This module knows nothing about the terminal.
import ./exercises { Exercise, Sheet }
import ./picture { LetterSize }
import ./places { Direction }
import ./reader { Reader }

pub type Screen = list | reading(Reader)

pub type App {
  pub readonly sheet: Frozen<Sheet>,
  pub readonly size: LetterSize,
  // The positions in the sheet of the exercises that are listed.
  pub readonly listed: List<Size>,
  pub selected: Size = 0,
  pub screen: Screen = :list,
  // How often she has asked for the next screenful, since the last other key.
  pub turns: Size = 0,
  // Why the last key did nothing, or else what it did.
  pub notice: Text = "",
}

pub fn App.new(take sheet: Sheet, size: LetterSize) -> App {
  listed = List.filled_by(sheet.exercises.size, index => Size(index))
  App { sheet: Frozen.of(sheet), size, listed }
}

pub fn App.exercise(self, row: Size) -> read Exercise { @sheet.exercises[@listed[row]] }

pub fn App.read_selected(edit self) {
  if not @listed.is_empty() { @screen = :reading(Reader.new(@exercise(@selected).formula)) }
}

pub fn App.read_neighbor(edit self, direction: Direction) {
  row = @selected + if direction == :next { 1 } else { -1 }
  if 0 <= row < @listed.size {
    @selected = row
    @read_selected()
  } else {
    @notice = "There's no {direction.name} exercise."
  }
}

pub fn App.change_size(edit self, change: Int) {
  if LetterSize.of(@size + change) is some(size) { @size = size }
  @notice = "Letter size {@size}."
}
