// formulas [FILE] [--size N] [--one-line]
//
// Lists a teacher's exercises, and shows each formula piece by piece in block letters.
import cli
import io
import screen_io { ScreenIo }
import system
import terminal
import extra/term_ui as ui
import ./app { App }
import ./exercises
import ./picture { LetterSize }
import ./view
import ./widgets

// Shows the exercises in FILE in large print, or some samples if there's no FILE.
data Options {
  file: cli.File?,
  size: LetterSize = 2,  // the letter size to start with
  is_one_line: Bool,     // start with formulas on one line; Tab switches to several lines and back
}

Options is cli.Cli {
  file as "FILE", size as "-s --size", is_one_line as "--one-line"
}

// How long the program has to finish after a signal such as SIGTERM.
const time_to_stop = 5s

// Takes over the terminal, runs the view until it ends, and then puts the terminal back.
fn run_on_screen(edit app: App) -> ui.Ending {
  // The mouse is left to her screen magnifier.
  options = ui.Options { theme: widgets.theme, uses_mouse: false, uses_alt: false }
  (ending, received) = terminal.full_screen(time_to_stop, screen => with ScreenIo = screen.io() {
    ui.run(edit app, options, (edit draft, edit provider) => with ui.View = edit provider {
      view.show(edit draft)
    })
  })

  // If a signal stopped the program, it exits by that signal once main has returned.
  if received is some(signal) { Signals.exit_with_signal(signal) }
  ending
}

fn load(file: cli.File?) -> exercises.Sheet {
  named = file else return exercises.read(exercises.samples)
  exercises.read(io.read(named.path()))
}

fn main() -> u8 {
  options = cli.read<Options>("formulas") catch e { return cli.report(e) }
  sheet = load(options.file) catch e { return io.report(1, "formulas: {e}") }
  if sheet.exercises.is_empty() {
    for problem in sheet.problems { Log.line("formulas: {system.unquoted_line(problem.text())}") }
    return io.report(1, "formulas: that file has no exercise that can be read")
  }

  var app =
    App.new(sheet, options.size, if options.is_one_line { :one_line } else { :several_lines })
  ending = run_on_screen(edit app) catch e {
    return io.report(1, "formulas: can't use the terminal: {e}")
  }

  match ending {
    :quit => 0
    :interrupted => 130  // as a shell reports Ctrl-C
  }
}
