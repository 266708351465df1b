// borrowed-book [NUMBER]
//
// The Much Borrowed Book, a deduction game that fills the terminal.
import cli
import io
import screen_io { ScreenIo }
import terminal
import extra/term_ui as ui
import ./game { Game }
import ./invent { BookNumber }
import ./view

// Work out who borrowed a battered novel when, and where each of them gave up.
data Options {
  book: BookNumber?,  // which book to open, if not one at random
}

Options is cli.Cli { book as "NUMBER" }

// A book that's picked at random has a number that's short enough to tell a friend.
const shelf_size = 99_999

// How long the program has to finish after a signal such as SIGTERM.
const time_to_stop = 5s

// Takes over the terminal, runs the view until it ends, and then puts the terminal back.
fn run_on_screen(edit state: Game) -> ui.Ending {
  support = terminal.palette(:output)
  (ending, received) = terminal.full_screen(time_to_stop, screen => with ScreenIo = screen.io() {
    ui.run(edit state, (edit draft, edit provider) => with ui.View = edit provider {
      view.show(edit draft, support)
    })
  })

  // If a signal stopped the program, it exits by that signal once main has returned.
  if received is some(signal) { Signals.exit_with_signal(signal) }
  ending
}

fn main() -> u8 {
  options = cli.read<Options>("borrowed-book") catch e { return cli.report(e) }
  var state = Game.new(options.book else (1 + Random.below(shelf_size)))
  ending = run_on_screen(edit state) catch e {
    return io.report(1, "borrowed-book: can't use the terminal: {e}")
  }

  match ending {
    :quit => 0
    :interrupted => 130  // as a shell reports Ctrl-C
  }
}
