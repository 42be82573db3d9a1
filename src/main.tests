// These tests run the real main on a fake terminal. Time is simulated, so waiting takes no time.
import sockets { FakeSignals }
import system { FakeDisk, FakeEnv, FakeLog, FakeStdin, FakeStdout }
import unix { FakeTerminal }
import extra/tui
import ./user { saved }

with Env = FakeEnv.new(),
  Fs, Disk, FileInfo, FileControl = FakeDisk.new(),
  Log = FakeLog.new(),
  Signals = FakeSignals.new(),
  Stdin = FakeStdin { input: [], stays_open: true },
  Stdout, Console = FakeStdout.new(),
  Terminal = FakeTerminal.new()

// What the program showed just before it left the screen.
fn last_screen() -> Text {
  var pane = tui.Pane.new(80, 24, 0)
  _ = pane.push(Stdout.out.cut_bytes("\x1b[?1049l").0)
  pane.frame(0).text()
}

test "q quits, and the terminal is put back" {
  // If the q were lost, the program would rightly keep running.
  run_as_written()
  Stdin.after(2s, "q")
  expect main() == 0 and Terminal.mode is :normal
  expect last_screen().contains("Doing 0/3")
}

test "Ctrl-C isn't a success" {
  run_as_written()
  Stdin.after(1s, "\x03")
  expect main() == 130
}

test "the terminal is put back after SIGTERM" {
  run_as_written()  // If the signal were lost, the program would rightly keep running.
  Signals.after(1s, :term)
  _ = main()
  expect Terminal.mode is :normal and Signals.exit_signal == :term
}

test "it says so if there's no terminal" {
  Terminal.attached = false
  expect main() == 1 and Log.lines.any(line => line.contains("can't use the terminal"))
}

test "a file that isn't a board is left alone" {
  Fs.files["board.json"] = copy "shopping list".bytes
  Stdin.after(1s, "q")
  expect main() == 1 and Fs.files["board.json"] == "shopping list"
  expect Log.lines.any(line => line.contains("can't read the board"))
}

test "moves are dated, and cards age, by the user's midnight" {
  run_as_written()

  // It's just after 09:00 on 1 March in UTC, and one minute to midnight in each of these zones.
  (rule, evening, morning) =
    each(("WEST+09:01", "2027-02-28", "2027-03-01"), ("EAST-14:59", "2027-03-01", "2027-03-02"))
  Env.vars["TZ"] = rule
  Stdin.after(1s, "nLate work\r")
  Stdin.after(70s, "Lq")
  expect main() == 0
  expect saved().cards[0].history.moves.map(move => "{move.on}") == [evening, morning]
  expect last_screen().contains("#1 1d")
}

test "an unknown time zone is refused, and not taken for UTC" {
  Env.vars["TZ"] = "Nowhere/Atlantis"
  Stdin.after(1s, "nA card\rq")
  expect main() == 1 and not Fs.files.has("board.json")
  expect Log.lines.any(line => line.contains("Nowhere/Atlantis"))
}
