// What she sees once she's right.
import ./game { Game }
import ./sheet { Pen, Sheet }

pub fn draw(edit screen: Sheet, state: Game) {
  attempts = if state.attempts == 1 { "at the first try" } else { "in {state.attempts} tries" }
  pen = Pen { color: sheet.chalk, is_bold: true }
  screen.write_centered(screen.width / 2, 0, "That's how the summer went. Solved {attempts}.", pen)
}
