// These tests run the real main on a fake terminal. Time is simulated, so waiting takes no time.
import sockets { FakeSignals }
import system { FakeDisk, FakeEnv, FakeLog, FakeStdin, FakeStdout }
import unix { FakeTerminal }

with Env = FakeEnv.new(),
  Fs, Disk = FakeDisk.new(),
  Log = FakeLog.new(),
  Signals = FakeSignals.new(),
  Stdin = FakeStdin { input: [], stays_open: true },
  Stdout, Console = FakeStdout.new(),
  Terminal = FakeTerminal.new()

test "q quits, and the terminal is put back" {
  // If the q were lost, the program would rightly keep running.
  run_as_written()
  Stdin.after(1s, "+")
  Stdin.after(2s, "q")
  expect main() == 0 and Terminal.mode is :normal
  expect Stdout.out.contains("Quadratic formula")
}

test "Ctrl-C isn't a success" {
  run_as_written()
  Stdin.after(1s, "\x03")
  expect main() == 130
}

test "the terminal is put back after SIGTERM" {
  run_as_written()  // If the signal were lost, the program would rightly keep running.
  Signals.after(1s, :term)
  _ = main()
  expect Terminal.mode is :normal and Signals.exit_signal == :term
}

test "it says so if there's no terminal" {
  Terminal.attached = false
  expect main() == 1 and Log.lines.any(line => line.contains("can't use the terminal"))
}

test "her own file is shown, at her own size" {
  run_as_written()
  Fs.files["week.txt"] = copy "Homework: 1".bytes
  Env.arguments = ["week.txt", "--size", "5"]
  Stdin.after(1s, "\r")
  Stdin.after(2s, "q")

  // The foot of a 1 is three dots wide.
  expect main() == 0 and Stdout.out.contains("Homework") and Stdout.out.contains("█".repeat(15))
}

test "a size that isn't 1 to 99 is refused" {
  Env.arguments = ["--size", each("0", "100")]
  expect main() == 2 and Log.lines.any(line => line.contains("1 to 99"))
}

test "a missing file is reported" {
  Env.arguments = ["week.txt"]
  expect main() == 1 and Log.lines.any(line => line.contains("no such file"))
}

test "a file with nothing to show is reported, with its mistakes" {
  run_as_written()
  Fs.files["week.txt"] = copy "# Sums\n1 +".bytes
  Env.arguments = ["week.txt"]
  expect main() == 1 and Log.lines.any(line => line.contains("line 2, column 4"))
}

test "--one-line starts with one line, and Tab then gives several" {
  run_as_written()
  (arguments, notice) = each(("--one-line", "Several"), ("--size=2", "One"))
  Env.arguments = [arguments]
  Stdin.after(1s, "\t")
  Stdin.after(2s, "q")
  expect main() == 0 and Stdout.out.contains(notice)
}
