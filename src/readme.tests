// Plays README.md's example. Keep the two in step.
import extra/term_ui as ui
import ./game { Game }
import ./player { Player, banner_on, beside_page, hint_on, reason_on, right }

fn caption_on(shown: Str) -> Text { shown.lines()[12..19].map(beside_page).join(" ").trim() }

test "the example runs as shown" {
  var she = Player { state: Game.new(7), session: ui.Session.new((80, 24)) }
  expect caption_on(she.press(" " + right.repeat(6)))
    == "PAGE 7 OF 240 Bram owns up to the seawater."
  expect caption_on(she.press(right.repeat(3)))
    == "PAGE 10 OF 240 Dev's note is blurred by seawater from an earlier page."
  expect hint_on(she.press("wh")).contains("So Dev came before Bram.")
  expect banner_on(she.press("w\tefdabc\r")).starts_with(
    "114: The notes make this bookmark Fitz's, but in your order Fitz can't have left it."
  )
  expect reason_on(she.press("r")).starts_with("The bookmark on page 114 is Fitz's, since")
  expect she.press("\tedfabc\r").contains("That's the right order.")
  expect she.press("463512\r").contains("Solved in 3 tries, with 1 hint.")
}
