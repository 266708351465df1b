// Joins the game to the terminal.
import bytes { encode_to, try_decode }
import colors { ColorSupport }
import extra/term_ui as ui
import extra/tui { Event, Frame, Key, Style }
import ./answer
import ./card_screen
import ./edge_screen
import ./ending_screen
import ./game { Game }
import ./keys
import ./line_breaks { wrap }
import ./reading_screen
import ./rules_screen
import ./sheet { Pen, Sheet }
import ./worksheet_screen

const columns = 80
const min_rows = 24
const loan_time = 1200ms

// This runs again after every key, so the state changes only inside a handler.
pub fn show(edit state: Game, support: ColorSupport) {
  ui.with_size((width, height) => {
    has_room = width >= columns and height >= min_rows
    ui.on_event(event => handle(edit state, event, has_room))
    if has_room {
      run_replay(edit state)
      ui.canvas((edit frame) => draw(edit frame, state, support))
    } else {
      ui.canvas((edit frame) => draw_notice(edit frame, state))
    }
  })
}

// The timer runs only while this is called, so the replay waits whenever it's out of sight.
fn run_replay(edit state: Game) {
  if state.screen is not :ending or state.loans_replayed == answer.reader_count { return }

  // A beat that comes with a resize is seen while `show` still has the old size. So its loan waits
  // inside a new element, which runs only once the window has been laid out again.
  ui.with_state("replay", "beat", false, try_decode<Bool>, encode_to<Bool>, (edit is_due) => {
    if ui.every("loan", loan_time) { is_due = true }
    if not is_due { return }
    ui.with_size(height: :fixed(0), (_, _) => {
      is_due = false
      state.replay_next_loan()
    })
  })
}

// Returns false for what the library should handle, such as Ctrl-C.
fn handle(edit state: Game, event: Event, has_room: Bool) -> Bool {
  if state.is_confirming_quit and means_stay(event) {
    state.is_confirming_quit = false
    return true
  }

  key = key_of(event) else return false
  if key == :char('q') { ask_to_quit(edit state) } else if has_room { keys.press(edit state, key) }

  true
}

// What "any key to stay" takes in. Ctrl-C quits, Ctrl-Z suspends and Ctrl-L redraws.
fn means_stay(event: Event) -> Bool {
  match event {
    :key(:char('q'), :plain) | :key(:char('c' | 'z' | 'l'), :ctrl) => false
    // Shift-Insert arrives as a paste, and a key that the library has no name for as unknown.
    :key(_, _) | :paste(_) | :unknown(_) => true
    :mouse(_) => key_of(event) is not none
    :focus_gained | :focus_lost | :answer(_, _) => false
  }
}

// The wheel counts as the arrows.
fn key_of(event: Event) -> Key? {
  match event {
    :key(key, :plain) => key
    :mouse(mouse) if mouse.act is :scroll_up => :up
    :mouse(mouse) if mouse.act is :scroll_down => :down
    else => none
  }
}

// q is next to a, 1 and Tab, which she presses all the time on the card.
fn ask_to_quit(edit state: Game) {
  if state.is_confirming_quit or not state.has_work_to_lose() { return ui.quit() }
  state.is_confirming_quit = true
}

// The footer has no room to name all three.
fn quit_question(state: Game) -> Text {
  work = if state.worksheet.has_marks() { "worksheet and card" } else { "card and notebook" }
  "Your {work} aren't kept. Press q again to quit, or any key to stay."
}

fn add_footer(edit screen: Sheet, state: Game) {
  if state.is_confirming_quit {
    screen.write(1, screen.height - 1, quit_question(state), Pen {
      color: sheet.chalk,
      is_bold: true,
    })
  } else {
    screen.write(1, screen.height - 1, keys.help(state.screen), Pen { color: sheet.dim_chalk })
  }
}

// This stands in for the game in a window that's too small.
fn draw_notice(edit frame: Frame, state: Game) {
  notice = if state.is_confirming_quit {
    quit_question(state)
  } else {
    "Needs an {columns}x{min_rows} window."
  }

  for row, line in wrap(notice, frame.columns) { frame.put(0, row, line, Style {}) }
}

fn draw(edit frame: Frame, state: Game, support: ColorSupport) {
  var screen = Sheet.new(columns, frame.rows), whole = Sheet.new(frame.columns, frame.rows)
  match state.screen {
    :rules => rules_screen.draw(edit screen)
    :reading => reading_screen.draw(edit screen, state)
    :card => card_screen.draw(edit screen, state)
    :edge => edge_screen.draw(edit screen, state)
    :worksheet => worksheet_screen.draw(edit screen, state)
    :ending => ending_screen.draw(edit screen, state)
  }

  add_footer(edit screen, state)
  whole.paste((frame.columns - columns) / 2, 0, screen)
  whole.show(edit frame, support)
}
