// habits [--seed N]
//
// Takes over the terminal, and plays until the user quits.
import cli
import io
import screen_io { ScreenIo }
import tasks
import terminal
import extra/term_ui as ui
import ./app { App }
import ./keyboard { FilteredScreen, Inbox }
import ./view

// A door-picking game that grades your decisions apart from your luck.
data Options {
  seed: Int?,  // meet the same hosts and prizes each time
}

Options is cli.Cli { seed as "--seed N" }

// How long the program has to finish after a signal such as SIGTERM.
const time_to_stop = 5s

fn run_view(edit app: App) -> ui.Ending {
  with ScreenIo = FilteredScreen {} {
    ui.run(
      edit app,
      ui.Options { uses_mouse: false },
      (edit draft, edit provider) => with ui.View = edit provider { view.show(edit draft) },
    )
  }
}

// Takes over the terminal, runs the view until it ends, and then puts the terminal back.
fn run_on_screen(edit app: App) -> ui.Ending {
  (ending, received) = terminal.full_screen(time_to_stop, screen => {
    with ScreenIo = screen.io(), Inbox = keyboard.new_inbox() {
      tasks.cancel_when(() => run_view(edit app), keyboard.listen)
    }
  })

  // If a signal stopped the program, it exits by that signal once main has returned.
  if received is some(signal) { Signals.exit_with_signal(signal) }
  ending
}

fn main() -> u8 {
  options = cli.read<Options>("habits") catch e { return cli.report(e) }
  var app = App.new(options.seed else Random.below(Int.max_value()))
  ending = run_on_screen(edit app) catch e {
    return io.report(1, "habits: can't use the terminal: {e}")
  }

  match ending {
    :quit => 0
    :interrupted => 130  // as a shell reports Ctrl-C
  }
}
