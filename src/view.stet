// Joins the game to the terminal.
import colors { ColorSupport }
import extra/term_ui as ui
import extra/tui { Event, Frame }
import ./card_screen
import ./edge_screen
import ./ending_screen
import ./game { Game }
import ./keys
import ./quitting
import ./reading_screen
import ./replay
import ./rules_screen
import ./sheet { Pen, Sheet }
import ./small_window
import ./worksheet_screen

// In a wider window, the screens keep this width and are centered.
const columns = small_window.min_columns

// This runs again after every key, so the state changes only inside a handler.
pub fn show(edit state: Game, support: ColorSupport) {
  ui.with_size((width, height) => {
    has_room = small_window.has_room(width, height)
    ui.on_event(event => handle(edit state, event, has_room))
    if has_room {
      replay.run(edit state)
      ui.canvas((edit frame) => draw(edit frame, state, support))
    } else {
      ui.canvas((edit frame) => small_window.draw_notice(edit frame, state))
    }
  })
}

// Returns false for what the library should handle, such as Ctrl-C.
fn handle(edit state: Game, event: Event, has_room: Bool) -> Bool {
  if quitting.handle(edit state, event) { return true }
  key = keys.of(event) else return false
  if has_room { keys.press(edit state, key) }

  true
}

fn add_footer(edit screen: Sheet, state: Game) {
  if quitting.question(state) is some(question) {
    screen.write(1, screen.height - 1, question, Pen { color: sheet.chalk, is_bold: true })
  } else {
    screen.write(1, screen.height - 1, keys.help(state.screen), Pen { color: sheet.dim_chalk })
  }
}

fn draw(edit frame: Frame, state: Game, support: ColorSupport) {
  var screen = Sheet.new(columns, frame.rows), whole = Sheet.new(frame.columns, frame.rows)
  match state.screen {
    :rules => rules_screen.draw(edit screen)
    :reading => reading_screen.draw(edit screen, state)
    :card => card_screen.draw(edit screen, state)
    :edge => edge_screen.draw(edit screen, state)
    :worksheet => worksheet_screen.draw(edit screen, state)
    :ending => ending_screen.draw(edit screen, state)
  }

  add_footer(edit screen, state)
  whole.paste((frame.columns - columns) / 2, 0, screen)
  whole.show(edit frame, support)
}
