// The program's state, and what she can do to it. This module knows nothing about the terminal.
import ./exercises { Exercise, Sheet }
import ./filters { Choice, Filter }
import ./layouts { Layout }
import ./navigator { Navigator }
import ./picture { LetterSize }
import ./places { Direction }

pub type Screen = list | menu(Menu) | typing_shape(Text) | formula(Navigator)
pub data Menu { heading: Text, choices: List<Choice>, selected: Size }

// Lines to read one at a time in block letters. They cover the screen until she goes back.
pub data Message { heading: Text, lines: List<Text>, selected: Size = 0 }

pub type App {
  pub readonly sheet: Frozen<Sheet>,
  pub readonly size: LetterSize,
  pub readonly layout: Layout,
  pub readonly filter: Filter = Filter {},
  // The positions in the sheet of the exercises that pass the filter.
  pub readonly listed: List<Size>,
  pub selected: Size = 0,
  pub screen: Screen = :list,
  pub message: Message? = none,
  // How often she has asked for the next screenful, since the last other key.
  pub turns: Size = 0,
  // Why the last key did nothing, or else what it did.
  pub notice: Text = "",
}

pub fn App.new(take sheet: Sheet, size: LetterSize, layout: Layout = :several_lines) -> App {
  // She's told first of each line that couldn't be read.
  claim sheet.problems.is_empty()
    or (result.message is some(report)
      and report.lines == sheet.problems.map(problem => problem.text()))

  // All the others are listed, in the file's order.
  claim result.sheet.exercises == sheet.exercises
  claim result.listed == range_list(0, sheet.exercises.size)

  listed = Filter {}.apply(sheet.exercises)
  App { message: problem_report(sheet), sheet: Frozen.of(sheet), size, layout, listed }
}

fn problem_report(sheet: Sheet) -> Message? {
  if sheet.problems.is_empty() { return none }
  Message {
    heading: "{sheet.problems.size.with_noun("line", "lines")} couldn't be read. The rest are loaded.",
    lines: sheet.problems.map(problem => problem.text()),
  }
}

pub fn App.exercise(self, row: Size) -> read Exercise { @sheet.exercises[@listed[row]] }

// The selected exercise stays selected if it passes.
pub fn App.set_filter(edit self, take filter: Filter) {
  position = @listed.get(@selected)
  @listed = filter.apply(@sheet.exercises)
  @selected = @listed.find_where(each => each == position) else 0
  @filter = filter
  @screen = :list
}

pub fn App.open_menu(edit self, heading: Str, take choices: List<Choice>) {
  selected = choices.find_where(choice => choice.filter == @filter) else 0
  @screen = :menu(Menu { heading, choices, selected })
}

pub fn App.search(edit self, words: Str) {
  if words.is_blank() { return @set_filter(Filter { ..@filter, search: none }) }
  @set_filter(@filter.with_shape(words)) catch refusal {
    @message = Message { heading: "Not a shape", lines: [refusal.message] }
  }
}

pub fn App.open_selected(edit self) {
  // Whatever the filter, she reads the exercise on the selected row.
  claim if @listed.get(@selected) is some(position) {
    @screen is :formula(opened) and opened.whole == @sheet.exercises[position].trees.shown
  }

  if not @listed.is_empty() {
    @screen = :formula(Navigator.new(@exercise(@selected).trees.shown))
  }
}

pub fn App.open_neighbor(edit self, direction: Direction) {
  row = @selected + if direction == :next { 1 } else { -1 }
  if 0 <= row < @listed.size {
    @selected = row
    @open_selected()
  } else {
    @notice = "There's no {direction.name} exercise."
  }
}

pub fn App.change_size(edit self, change: Int) {
  if LetterSize.of(@size + change) is some(size) { @size = size }
  @notice = "Letter size {@size}."
}

pub fn App.switch_layout(edit self) {
  // She keeps her place and her letter size.
  claim @screen == old @screen and @selected == old @selected and @size == old @size
  claim @layout != old @layout

  (@layout, @notice) = match @layout {
    :several_lines => (Layout.one_line, "One line.")
    :one_line => (Layout.several_lines, "Several lines.")
  }
}
