// Alt keys, split keys and pastes. What they do depends on when each byte arrives, so these tests
// run the real main on a fake terminal, as main.tests does.
import sockets { FakeSignals }
import system { FakeEnv, FakeLog, FakeStdin, FakeStdout }
import tasks
import unix { FakeTerminal }
import ./driver { every_screen, six_rounds, to_review }
import ./main { last_screen, run_main }

with Env = FakeEnv.new(),
  Log = FakeLog.new(),
  Signals = FakeSignals.new(),
  Stdin = FakeStdin { input: [], stays_open: true },
  Stdout, Console = FakeStdout.new(),
  Terminal = FakeTerminal.new()

// What's on the screen at the end, and the exit code if the game has quit.
data Outcome { screen: Text, exit_code: u8? }

// What the player sends, and how long after the last thing.
type Arrival = (Duration, Text)

// A terminal that takes no output between these times, as on a poor link.
data StalledStdout { start: MonotonicTime, end: MonotonicTime }

StalledStdout is Stdout {
  forward write, flush

  fn write_unbuffered(self, data: [u8], more_ms: Int) -> Stdout.write_unbuffered {
    now = Clock.monotonic()
    if @start <= now < @end { _ = tasks.sleep(@end - now) }
    Stdout.write_unbuffered(data, more_ms)
  }
}

// Runs the game until it quits, or else until well after the last of these.
fn play_arrivals(
  arrivals: [Arrival],
  seed: Int = 1,
  stall: (Duration, Duration) = (0s, 0s),
) -> Outcome {
  run_as_written()
  Env.arguments = ["--seed", "{seed}"]
  Stdout.out.clear()
  Stdin.scheduled.clear()
  var time = 0s
  for (pause, keys) in arrivals {
    time += pause
    Stdin.after(time, keys)
  }

  Stdin.after(time + 3s, "\x03")
  start = Clock.monotonic()
  exit_code = with Stdout = StalledStdout { start: start + stall.0, end: start + stall.1 } {
    run_main()
  }

  has_quit = Clock.monotonic() - start < time + 2s
  Outcome { screen: last_screen(), exit_code: if has_quit { exit_code } else { none } }
}

// In a script, / is a pause of 200 ms and ⎋ is Escape.
fn arrivals_of(script: Str) -> List<Arrival> {
  script.split('/').map(keys => (200ms, keys.replace("⎋", "\x1b")))
}

// Leaves the rules, and plays a script.
fn play(script: Str, seed: Int = 1) -> Outcome { play_arrivals(arrivals_of(" /{script}"), seed) }

test "Alt keys don't play a round" {
  expect play("⎋3") == play("")

  keys = "⎋3/3/⎋4/⎋s/⎋t/⎋T/⎋c/⎋?/⎋q"
  expect play(keys) == play("3") and play(keys).screen.contains("c  coach (costs 10)")
  expect play("{keys}/4").screen.contains("Coins 100")
}

test "Alt keys don't pick, guess or leave the summary" {
  expect play("{six_rounds}/⎋2") == play(six_rounds)
  expect play("{six_rounds}/1/⎋y") == play("{six_rounds}1")
  outcome = play("{six_rounds}/1/y/⎋n/⎋\r")
  expect outcome == play(to_review) and outcome.screen.contains("Review: summary")
}

test "Alt-q doesn't quit in a terminal that's too small, and q does" {
  (Terminal.columns, Terminal.rows) = (60, 20)
  expect play("⎋q").exit_code is none
  expect play("⎋q/q").exit_code == 0
}

test "Escape by itself goes back from the rules and the coach's page" {
  expect play("3/?/⎋") == play("3")
  expect play("3/c/⎋/4").screen.contains("Coins 100")
}

// All that's drawn if these come once the doors are still. It shows even a change that's undone.
fn drawn_after(start: Str, arrivals: [Arrival]) -> Text {
  expect play_arrivals(arrivals_of(" /{start}///") + arrivals).exit_code is none
  Stdout.out.utf8_lossy()
}

test "Escape by itself changes nothing in a round or at the guess" {
  start: Text = each("", "3", "3t", "{six_rounds}1")
  expect drawn_after(start, arrivals_of("⎋")) == drawn_after(start, [])
}

test "Escape by itself leaves a habit picked" {
  expect play("{six_rounds}1/⎋").screen.contains("▶ 1 Fair")
}

test "no key that's held with Alt does anything, on any screen" {
  (Terminal.columns, Terminal.rows) = each((80, 24), (60, 20))
  start = each(every_screen)

  // Most terminals put an Escape before the key, and some say Alt inside a key's sequence.
  keys = List.filled_by(128, code => "{Char(u8(code))}") + ["é", "\x1b[C", "\x1b[D", "\x1bOM"]
  held = keys.map(key => "\x1b{key}") + ["\x1b[1;3C", "\x1b[1;3D", "\x1b[52;3u", "\x1b[27;3;116~"]
  expect drawn_after(start, held.map(key => (2s, key))) == drawn_after(start, [])
}

test "Right in two parts doesn't ask the coach, and a c straight after it does" {
  split = each("⎋/[C", "⎋[/C", "⎋O/C")
  expect play("3/{split}") == play("3")
  expect play("3/{split}c").screen.contains("Coach: round 1")
}

test "End, Ctrl-Right, F2 and F4 in two parts do nothing, and a t straight after them works" {
  keys = "3/⎋[/4~/⎋/[1;5C/⎋O/Q/⎋/OS"
  expect play(keys) == play("3")
  expect play("{keys}t").screen.contains("Coins 30")
}

test "a split key that never ends is given up, and a plain [ holds nothing up" {
  expect play_arrivals(arrivals_of(" /3/⎋[") + [(2s, "4")]).screen.contains("Coins 100")
  expect play("3[4").screen.contains("Coins 100")
}

test "two whole Rights that arrive together turn two pages" {
  expect play("{to_review}/⎋[C⎋[C").screen.contains("Page 3 of 8")
}

// Keys of several bytes, as xterm, rxvt, the Linux console and a keypad send them.
const long_keys: List<Text> = [
  "[C", "[D", "OC", "oc", "[4~", "[15~", "[1;5C", "[1;3D", "OQ", "OS", "O2Q", "OM", "Ot", "Oy",
  "[[C",
].map(rest => "\x1b{rest}")

// How long a byte comes after the one before. A key's longest delays add up to under a second.
table Delay | length: Duration {
  together  | 0ms
  slight    | 10ms
  late      | 80ms
  very_late | 240ms
}

type ScreenIndex = Int where 0 <= it < every_screen.size
type KeyIndex = Int where 0 <= it < long_keys.size

test "however a key is split, no part of it is a key, and the next key works" (
  screen: ScreenIndex,
  long_key: KeyIndex,
  delays: [Delay; 5],
) {
  set_time_limit(120s)

  (start, key) = (every_screen[screen], long_keys[long_key])
  var parts = arrivals_of("⎋")
  for at, rest in key[1..].char_list() {
    if delays[at] is not :together { parts.push((delays[at].length, "")) }
    parts[parts.size - 1].1.push_char(rest)
  }

  // The key may work or be lost, and its Escape may go back. The ? shows that keys work again.
  allowed = [key, "", "⎋"].map(keys => drawn_after(start, arrivals_of("{keys}/?")))
  expect allowed.has(drawn_after(start, parts + [(1ms, "?")]))
}

// What one arrival may be: a key, the front of one, or a byte that could follow an Escape.
table Piece     | text: Str  | ends_a_key: Bool {
  escape        | "\x1b"     | false
  bracket       | "["        | false
  capital_o     | "O"        | true
  small_o       | "o"        | true
  front         | "\x1b["    | false
  front_with_o  | "\x1bO"    | false
  longer_front  | "\x1b[1;"  | false
  digit         | "2"        | false
  space         | " "        | false
  question_mark | "?"        | false
  letter        | "c"        | true
  tilde         | "~"        | true
  alt_digit     | "\x1b4"    | false
  alt_letter    | "\x1bn"    | true
  right         | "\x1b[C"   | true
  left          | "\x1bOD"   | true
  rxvt_ctrl_f1  | "\x1b[11^" | false
}

// In tenths of a second.
type Pause = Int where 1 <= it <= 11

// A model of the rule for split keys. It returns the pieces that are keys of their own.
fn keys_among(pieces: [(Pause, Piece)]) -> List<Piece> {
  var keys = List<Piece>(), time_left = 0
  for at, (pause, piece) in pieces {
    time_left -= pause
    is_opener = piece is :bracket | :capital_o | :small_o
    follows_escape = at > 0 and pieces[at - 1].1 is :escape
    if piece is :front | :front_with_o | :longer_front or (is_opener and follows_escape) {
      time_left = 10
    } else if time_left > 0 {
      if piece.ends_a_key { time_left = 0 }
    } else if not is_opener {
      keys.push(piece)
    }
  }

  keys
}

test "a split key takes just what arrives in its second, up to a letter or ~" (
  pieces: List<(Pause, Piece)>,
) {
  set_time_limit(120s)

  // In the review, most keys show, and none ends it.
  expect drawn_after(to_review, pieces.map(((pause, piece)) => (100ms * pause, "{piece.text}")))
    == drawn_after(to_review, keys_among(pieces).map(key => (2s, "{key.text}")))
}

// Marks door 3, and begins a split key in one of the ways that it can begin.
fn split_key_begun() -> List<Arrival> {
  arrivals_of(" /3/{each("⎋[", "⎋O", "⎋o", "⎋/[", "⎋//////////O", "⎋[1;", "⎋/[[")}")
}

test "keys work again a second after a split key began, however many came in that second" {
  held = split_key_begun() + List.filled(9, (111ms, "5"))
  expect play_arrivals(held + [(1ms, "4")]) == play("34")
}

test "Ctrl-C quits in the middle of a split key, and Ctrl-Alt-C doesn't" {
  begun = split_key_begun()
  expect play_arrivals(begun + [(each(1ms, 200ms), "\x03")]).exit_code == 130
  expect play_arrivals(begun + [(200ms, "\x1b\x03")]).exit_code is none
}

test "a whole key holds up nothing after it" {
  key: Text = each(long_keys + ["⎋[7$", "⎋[11^", "⎋[2@", "⎋[34^", "⎋[23$", "⎋[24$", "⎋t", "⎋4"])
  expect play("3/{key}{each("", "/")}4") == play("34")
}

test "a paste plays nothing and holds nothing up, wherever it's split" {
  paste = "\x1b[200~t\x1b[5\x1b[201~"
  at = each(0..paste.size)
  parts: List<Arrival> = [(200ms, paste[..at]), (each(10ms, 200ms), paste[at..]), (1ms, "34")]
  expect play_arrivals(arrivals_of(" ") + parts) == play("34")
}

test "a split key's second goes by when its parts arrive, even while the screen is held up" {
  (script, meant) =
    each(("3/⎋[/C", "3"), ("3/⎋/OQ", "3"), ("3/⎋[/5/////4", "34"), ("3//⎋[/////4", "34"))

  // The doors begin to roll up at 400 ms, so there's something to draw at each of these times.
  stall = (each(0ms, 450ms, 590ms, 610ms), 2500ms)
  expect play_arrivals(arrivals_of(" /{script}"), stall: stall) == play(meant)
}
