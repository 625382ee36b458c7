// Types into the built program, PROGRAM, on a terminal of its own, and checks what it draws.
import exec
import net
import settings
import tasks
import extra/tui

// Plays the program's output on `screen`, which is a terminal emulator, until that shows `text`.
fn wait_for(terminal: net.Conn, edit screen: tui.Pane, text: Str) {
  while not screen.frame(0).text().contains(text) {
    output = tasks.limit_waits(10s, () => terminal.next()) catch _ { none }
    _ = screen.push(output else panic("it didn't show {text}, but {screen.frame(0).text()}"))
  }
}

fn main() {
  program = settings.program("PROGRAM") else panic("PROGRAM isn't set")
  options = exec.Start {
    input: :terminal,
    output: :terminal,
    rows: 24,
    columns: 80,
    input_permit: exec.any_input(),
  }

  :started(child) = exec.start(program, options) else panic("it didn't start")
  terminal = Exec.stream(child, :input) else panic("it has no terminal")
  var screen = tui.Pane.new(80, 24, 0)
  wait_for(terminal, edit screen, "How to play")
  terminal.add(" ".bytes)

  // Twenty whole shows, with every page of each review, and the coach's page for each of them.
  for _ in 0..20 {
    for round in 1..=6 {
      wait_for(terminal, edit screen, "Round {round} of 6")
      terminal.add("{round}c".bytes)
      wait_for(terminal, edit screen, "Coach: round {round}")

      // Escape arrives alone, so it has to be told from the start of an arrow key.
      terminal.add(if round == 1 { "\x1b" } else { "c" })
      wait_for(terminal, edit screen, "MARKED")
      terminal.add("t".bytes)
      wait_for(terminal, edit screen, "Here are your")
      terminal.add(" ".bytes)
    }

    wait_for(terminal, edit screen, "name my little habit")
    terminal.add("1".bytes)
    wait_for(terminal, edit screen, "y  name Fair")
    terminal.add("y".bytes)
    wait_for(terminal, edit screen, "Coaching in 6 rounds adds 60.00")
    wait_for(terminal, edit screen, "out of character")
    for page in 1..=8 {
      wait_for(terminal, edit screen, "Page {page} of 8")
      terminal.add("c".bytes)
      wait_for(terminal, edit screen, "Likeliest: ")
      terminal.add("\r".bytes)
      wait_for(terminal, edit screen, "Page {page} of 8")
      terminal.add(if page < 8 { " " } else { "n" })
    }
  }

  // Neither Alt-q nor an F2 in two parts quits, and many Alt keys and arrows at once mark no door.
  terminal.add("\x1bq\x1bO".bytes)
  _ = tasks.sleep(100ms)
  terminal.add("Q" + "\x1b4\x1b[1;5C".repeat(100) + "33")
  wait_for(terminal, edit screen, "Door 3 is yours already.")
  terminal.add("q".bytes)

  // Read to the end, since it can't end while the terminal's buffer is full.
  while tasks.limit_waits(10s, () => terminal.next()) is not none {}
  if not exec.wait_for_end(child) is :exited(0) { panic("it didn't end cleanly") }
}
