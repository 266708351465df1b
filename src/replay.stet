// The timer of the ending's replay. ending_screen.stet draws the loans that it has reached.
import bytes { encode_to, try_decode }
import extra/term_ui as ui
import ./answer
import ./game { Game }

const loan_time = 1200ms

// The timer runs only while this is called, so the replay waits whenever it's out of sight.
pub fn run(edit state: Game) {
  if state.screen is not :ending or state.loans_replayed == answer.reader_count { return }

  // A beat that comes with a resize is seen while the view still has the old size. So its loan
  // waits inside a new element, which runs only once the window has been laid out again.
  ui.with_state("replay", "beat", false, try_decode<Bool>, encode_to<Bool>, (edit is_due) => {
    if ui.every("loan", loan_time) { is_due = true }
    if not is_due { return }
    ui.with_size(height: :fixed(0), (_, _) => {
      is_due = false
      state.replay_next_loan()
    })
  })
}
