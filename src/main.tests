// These tests run the real main on a fake terminal. Time is simulated, so waiting takes no time.
import sim
import sockets { FakeSignals }
import system { FakeEnv, FakeLog, FakeStdin, FakeStdout }
import unix { FakeTerminal }
import extra/tui
import ./driver { six_stays }
import ./screens { doors_with }

with Env = FakeEnv.new(),
  Log = FakeLog.new(),
  Signals = FakeSignals.new(),
  Stdin = FakeStdin { input: [], stays_open: true },
  Stdout, Console = FakeStdout.new(),
  Terminal = FakeTerminal.new()

// Lets keyboard.tests run main too.
pub fn run_main() -> u8 { main() }

// Plays the output on an emulator, up to where the program leaves the full screen.
pub fn last_screen() -> Text {
  (drawn, _) = Stdout.out.cut_bytes("\x1b[?1049l")
  var screen = tui.Pane.new(80, 24, 0)
  _ = screen.push(drawn)
  screen.frame(0).text()
}

test "q quits, and the terminal is put back" {
  // If the q were lost, the program would rightly keep running.
  run_as_written()
  Stdin.after(1s, " 3")
  Stdin.after(2s, "q")
  expect main() == 0 and Terminal.mode is :normal
  expect Stdout.out.contains("MARKED")
}

test "Q quits too" with Env = FakeEnv { arguments: ["--seed", "7"] } {
  run_as_written()
  Stdin.after(1s, " 3T")
  Stdin.after(2s, "Q")
  expect main() == 0 and last_screen().contains("Coins 40")
}

test "Q quits in a terminal that's too small" {
  run_as_written()
  (Terminal.columns, Terminal.rows) = (60, 20)
  Stdin.after(1s, " Q")
  expect main() == 0 and last_screen().contains("Make the terminal at least")
}

test "Ctrl-C isn't a success" {
  run_as_written()
  Stdin.after(1s, "\x03")
  expect main() == 130
}

test "the game ends when its input does" {
  run_as_written()
  Stdin.stays_open = false
  Stdin.after(1s, " 3")
  expect main() == 130 and Terminal.mode is :normal
}

test "the terminal is put back after SIGTERM" {
  run_as_written()  // If the signal were lost, the program would rightly keep running.
  Signals.after(1s, :term)
  _ = main()
  expect Terminal.mode is :normal and Signals.exit_signal == :term
}

test "it says so if there's no terminal" {
  Terminal.attached = false
  expect main() == 1 and Log.lines.any(line => line.contains("can't use the terminal"))
}

test "--help gives the usage, with no terminal" with Env = FakeEnv { arguments: ["--help"] } {
  Terminal.attached = false

  // The program exits as soon as it has printed this, so it needs a process of its own.
  expect sim.process(() => main()) == 0
  usage = Stdout.out.utf8_lossy()
  expect usage.lines()[0] == "usage: habits [options]"
  expect usage.lines().any(line => line.trim().starts_with("--seed N "))
}

test "a wrong option is refused on standard error, with no terminal" {
  (arguments, words): (List<Text>, Str) =
    each((["--seed", "abc"], "--seed has to be an integer"), (["--fast"], "unknown option --fast"))
  Env.arguments = arguments
  Terminal.attached = false
  expect main() == 2 and Log.lines.any(line => line.contains(words)) and Stdout.out.is_empty()
}

test "a seed can be negative" with Env = FakeEnv { arguments: ["--seed", "-1"] } {
  run_as_written()
  Stdin.after(1s, " 3")
  Stdin.after(2s, "q")
  expect main() == 0
  text = last_screen()
  expect text.contains("Professor Tuppence") and text.contains("take 30 coins?")
  expect doors_with(text.lines()[4], "(o o)") == [2, 4, 6]
}

test "--seed chooses the game" with Env = FakeEnv { arguments: ["--seed", "1"] } {
  run_as_written()
  Stdin.after(1s, " 34")
  Stdin.after(2s, "q")
  expect main() == 0 and last_screen().contains("Door 4 it is.")
}

// All that's drawn in a sitting of six rounds.
fn sitting() -> List<u8> {
  start = Stdout.out.size
  Stdin.after(1s, " {six_stays}")
  Stdin.after(2s, "q")
  expect main() == 0
  copy Stdout.out[start..]
}

test "without --seed, each sitting is a new game" {
  run_as_written()
  first = sitting()
  expect first.contains("name my little habit") and sitting() != first
}

test "with --seed, each sitting is the same" with Env = FakeEnv { arguments: ["--seed", "1"] } {
  run_as_written()
  first = sitting()
  expect first.contains("name my little habit") and sitting() == first
}
