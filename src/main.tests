// These tests run the real main on a fake terminal. Time is simulated, so waiting takes no time.
import sockets { FakeSignals }
import system { FakeDisk, FakeEnv, FakeLog, FakeStdin, FakeStdout }
import unix { FakeTerminal }
import ./books

with Env = FakeEnv.new(),
  Fs, Disk, FileInfo, FileControl = FakeDisk.new(),
  Log = FakeLog.new(),
  Signals = FakeSignals.new(),
  Stdin = FakeStdin { input: [], stays_open: true },
  Stdout, Console = FakeStdout.new(),
  Terminal = FakeTerminal.new()

test "q quits, and the terminal is put back" {
  // If the q were lost, the program would rightly keep running.
  run_as_written()
  Stdin.after(1s, " ")
  Stdin.after(2s, "q")
  expect main() == 0 and Terminal.mode is :normal
  expect Stdout.out.contains("First-year mechanics")
}

test "a department's book takes the sample's place" {
  run_as_written()
  Env.arguments = ["ours"]
  Fs.files["ours"] =
    concat(["title: Ours\n", books.quantity_entry("x", "rad"), books.formula_entry("x = 1")])
  Stdin.after(1s, "q")
  expect main() == 0 and Stdout.out.contains("Ours")
}

test "a book that's missing or wrong is reported, and the screen isn't touched" {
  run_as_written()
  Env.arguments = ["ours"]
  expect main() == 2
  Fs.files["ours"] = concat(["formula: F\nequation: x ="])
  expect main() == 2 and Stdout.out.is_empty()
  expect Log.lines == [
    "formulas: ours: no such file or folder",
    "formulas: ours:2: expected a symbol or a number but found the end",
  ]
}

test "so is a formula that's ruled out by what it assumes" {
  run_as_written()
  Env.arguments = ["ours"]
  Fs.files["ours"] = concat([books.hot_book(), "unless: hot"])
  expect main() == 2
  expect Log.lines
    == ["formulas: ours:18: this formula assumes hot, so it can't have that in `unless:`"]
}

test "so is an assumption that implies an unknown one, or itself" {
  run_as_written()
  (name, message) = each(
    ("fourth", "no assumption is called fourth"),
    ("third", "an assumption can't imply itself"),
    ("first", "third would imply itself, by way of first"),
  )

  Env.arguments = ["ours"]
  Fs.files["ours"] = concat([books.ladder_book("implies: {name}")])
  expect main() == 2 and Log.lines == ["formulas: ours:17: {message}"]
}

test "Ctrl-C isn't a success" {
  run_as_written()
  Stdin.after(1s, "\x03")
  expect main() == 130
}

test "the terminal is put back after SIGTERM" {
  run_as_written()  // If the signal were lost, the program would rightly keep running.
  Signals.after(1s, :term)
  _ = main()
  expect Terminal.mode is :normal and Signals.exit_signal == :term
}

test "it says so if there's no terminal" {
  Terminal.attached = false
  expect main() == 1 and Log.lines.any(line => line.contains("can't use the terminal"))
}
