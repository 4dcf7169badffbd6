// Reads a file of exercises. A line is "# Topic", "Title: formula", a bare formula or a // comment.
import unicode
import ./notation { Trees }
import ./tokens

pub data Exercise { topic: Text, title: Text, notation: Text, trees: Trees }

// Lines and columns count from 1.
pub data Problem { line: Int, column: Int, message: Text }
pub data Sheet { exercises: List<Exercise> = [], problems: List<Problem> = [] }

pub const samples: [u8] = embed "samples.txt"
const no_topic = "No topic"

// All but the first two come with text that's pasted from a word processor.
const other_line_ends = ["\r\n", "\r", "\u{b}", "\u{c}", "\u{85}", "\u{2028}", "\u{2029}"]

pub fn read(contents: [u8]) -> Sheet {
  var text: Text = contents.utf8_lossy().trim_prefix("\u{feff}")
  for end in other_line_ends { text = text.replace(end, "\n") }
  read_lines(text.lines())
}

// What she's promised is an exercise: any line but a blank one, a comment or a heading. This is
// what `kind_of` is checked against, so neither may use the other.
spec fn is_exercise(line: Str) -> Bool {
  text = unicode.trim(line)
  is_numbered = text.size >= 2 and text[1].is_digit()
  text.size > 0 and not text.starts_with("//") and (not text.starts_with("#") or is_numbered)
}

spec fn is_from(exercise: Exercise, line: Str) -> Bool {
  exercise.notation == unicode.trim(line.cut(':').1 else line)
}

fn read_lines(lines: [Str]) -> Sheet {
  // Each exercise is either loaded or reported by its line's number, and nothing else is.
  claim result.exercises.size + result.problems.size == lines.count(line => is_exercise(line))
  claim every index, line in lines {
    not is_exercise(line)
      or result.exercises.any(exercise => is_from(exercise, line))
      or result.problems.any(problem => problem.line == index + 1)
  }

  var sheet = Sheet {}, topic: Text = no_topic
  for index, line in lines {
    match kind_of(line) {
      :ignored => {}
      :heading => {
        name = unicode.trim(unicode.trim(line).trim_chars("#"))
        topic = if name.is_empty() { no_topic } else { name }
      }
      :exercise => sheet.exercises.push(read_exercise(line, topic)) catch mistake {
        sheet.problems.push(Problem {
          line: index + 1,
          column: mistake.offset + 1,
          message: mistake.message,
        })
      }
    }
  }

  sheet
}

type LineKind = ignored | heading | exercise

fn kind_of(line: Str) -> LineKind {
  claim (result is :exercise) == is_exercise(line)

  match unicode.trim(line).bytes {
    [] | ['/', '/', ..] => :ignored
    ['#', '0'..='9', ..] => :exercise  // as in "#3: x + 1"
    ['#', ..] => :heading
    else => :exercise
  }
}

fn read_exercise(line: Str, topic: Str) -> Exercise {
  claim if succeeds { is_from(result, line) }

  (before, after) = line.cut(':')
  if after is none and unicode.trim(line).starts_with("#") {
    fail tokens.Mistake {
      message: "write #3: for an exercise, or # 3 for a topic",
      offset: line.cut('#').0.char_count(),
    }
  }

  text = after else line
  trees = notation.parse(text) catch mistake {
    fail tokens.Mistake {
      ..mistake,
      offset: mistake.offset + line.char_count() - text.char_count(),
    }
  }

  written = unicode.trim(text)
  title = unicode.trim(before)
  Exercise {
    topic,
    title: if title.is_empty() { written } else { title },
    notation: written,
    trees,
  }
}

pub fn Problem.text(self) -> Text { "line {@line}, column {@column}: {@message}" }
