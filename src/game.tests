// Hands in a full card, or the order alone. Book 7's answer is Edie, Dev, Fitz, Ada, Bram and Cleo,
// with bookmarks 4, 6, 3, 5, 1 and 2. Six initials or six bookmarks bring the pencil back to the
// row it was on.
import ./player { Player, at_card, banner_on, down, keys_for, right, up }

test "the right answer ends the game" {
  var she = Player.new()
  expect she.press(keys_for(she.state.volume.puzzle.truth)).contains("Solved at the first try")

  // Going back to look, and handing it in again, isn't another try.
  expect she.press("\t\t\r").contains("Solved at the first try")
}

test "a wrong answer opens the book at a page, with all of its marks in view" (guess: Answer) {
  var she = Player.new()
  truth = she.state.volume.puzzle.truth
  if guess == truth { return }
  shown = she.press(keys_for(guess))
  page = she.state.volume.puzzle.book.page(she.state.page_number())
  expect shown.contains("NOT SO.") and page.has_note_or_bookmark()
  expect page.notes.all(note => shown.contains("—{note.writer.title}"))
  expect not she.press(right).contains("NOT SO.")
  expect she.press(keys_for(truth)).contains("Solved in 2 tries")
}

test "a card that lacks one bookmark hands in the order alone" {
  var she = Player.new()
  expect she.press("\t12345").contains("Enter hands in the order alone.")
  expect she.press("\r").contains("NOT SO. You put") and she.state.attempts == 1
}

const invitation = "Enter hands in the order alone."
const confirmation = "That's the right order. Now give everyone a bookmark."

// The line at the foot of the card.
fn prompt_on(shown: Str) -> Text { shown.lines()[8].trim() }

test "the untouched card hands in its order" {
  var she = at_card()
  expect prompt_on(she.press("")) == invitation
  expect banner_on(she.press("\r"))
    == "10: You put Dev after Bram, but Dev's note is blurred by the seawater that Bram spilled on page 7."
}

test "each order is a try, and the right one takes the banner away" {
  var she = at_card()
  banner = "16: You put Cleo before Bram, but Cleo's note bends around Bram's."
  expect banner_on(she.press("edfacb\r")) == banner
  expect banner_on(she.press("\tedfabc\t")) == banner
  expect prompt_on(she.press("\t\r")) == confirmation
  expect banner_on(she.press("\t")) == "16: "
  expect she.press("\t463512\r").contains("Solved in 3 tries.")
}

test "a bookmark that she has dealt isn't judged, and stays where it is" {
  var she = at_card()
  expect banner_on(she.press("defabc" + down + "1\r"))
    == "113: You put Edie after Dev, but Edie's note is browned by the coffee that Dev spilled on page 117."
  expect she.press("\t").contains("2nd  Edie        [1]")
}

test "the right order is confirmed until she changes it, and then only by handing it in again" {
  var she = at_card()
  expect prompt_on(she.press("edfabc1")) == invitation
  for typed in ["\r", "\t\t", "ww", "?k"] { expect prompt_on(she.press(typed)) == confirmation }
  expect prompt_on(she.press(up + "c")) == invitation
  expect prompt_on(she.press(up + up + "c")) == invitation
  expect prompt_on(she.press("\r")) == confirmation
}

test "keys that leave the order as it was, and the card short of full, keep the confirmation" {
  var she = at_card()
  for typed in ["edfabc\r", "edfabc", "12345", "5", up + "x", "\r"] {
    expect prompt_on(she.press(typed)) == confirmation
  }

  expect she.state.attempts == 2
}

test "filling the card ends the confirmation, and then it's judged as a whole" {
  var she = at_card()
  expect prompt_on(she.press("edfabc\r463521")) == "Press Enter to hand it in."
  expect banner_on(she.press("\r"))
    == "40: You gave this bookmark to Cleo, but it's stained by the coffee that Cleo spilled on page 36, and a bookmark goes in last."
  expect prompt_on(she.press("\tx")) == invitation
}

test "once the book is solved, an order isn't a try, and doesn't bring back the ending" {
  var she = at_card()
  expect she.press("edfabc463512\r").contains("Solved at the first try.")
  expect prompt_on(she.press("\t\t" + up + "x\r")) == confirmation
  expect she.press("2\r").contains("Solved at the first try.")
  expect banner_on(she.press("\t\txabcdef\r")).starts_with("10: You put Dev after Bram")
  expect she.press("\tedfabc463512\r").contains("Solved at the first try.")
}

test "an order that only the coffee contradicts is refused, whatever bookmarks she has dealt" {
  var she = at_card()
  expect banner_on(she.press(each("efdabc", "fedabc") + each("", "3", "46351") + "\r"))
    == "114: The notes make this bookmark Fitz's, but in your order Fitz can't have left it. Press r for the whole reason."
  expect prompt_on(she.press("\t")) == invitation
}

test "five true bookmarks don't solve the book, and the card and the worksheet stay as they were" {
  var she = at_card()
  _ = she.press("whow" + each("edfabc", "abcdef") + "46351")
  before = copy she.state
  _ = she.press("\r")
  expect not she.state.is_solved and she.state.worksheet.has_marks()
  expect she.state.card == before.card and she.state.worksheet == before.worksheet
}
