// What q does. It's next to a, 1 and Tab, which she presses all the time on the card, so it asks
// first if she has work to lose.
import extra/term_ui as ui
import extra/tui { Event }
import ./game { Game }
import ./keys

// Returns true if it took the event, which is then q or the answer to its question.
pub fn handle(edit state: Game, event: Event) -> Bool {
  if state.is_confirming_quit and means_stay(event) {
    state.is_confirming_quit = false
    return true
  }

  if event is not :key(:char('q'), :plain) { return false }
  if state.is_confirming_quit or not state.has_work_to_lose() {
    ui.quit()
  } else {
    state.is_confirming_quit = true
  }

  true
}

// What "any key to stay" takes in. Ctrl-C quits, Ctrl-Z suspends and Ctrl-L redraws.
fn means_stay(event: Event) -> Bool {
  match event {
    :key(:char('q'), :plain) | :key(:char('c' | 'z' | 'l'), :ctrl) => false
    // Shift-Insert arrives as a paste, and a key that the library has no name for as unknown.
    :key(_, _) | :paste(_) | :unknown(_) => true
    :mouse(_) => keys.of(event) is not none
    :focus_gained | :focus_lost | :answer(_, _) => false
  }
}

// Returns none unless it's being asked.
pub fn question(state: Game) -> Text? {
  if not state.is_confirming_quit { return none }

  // The footer has no room to name all three.
  work = if state.worksheet.has_marks() { "worksheet and card" } else { "card and notebook" }
  "Your {work} aren't kept. Press q again to quit, or any key to stay."
}
