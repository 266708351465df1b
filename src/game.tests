// Hands in the order alone. Book 7's answer is Edie, Dev, Fitz, Ada, Bram and Cleo, with bookmarks
// 4, 6, 3, 5, 1 and 2. Six initials or six bookmarks bring the pencil back to the row it was on.
import ./player { Player, banner_on, down, left, reason_on, right, up }

const invitation = "Enter hands in the order alone."
const confirmation = "That's the right order. Now give everyone a bookmark."

fn at_card() -> Player {
  var she = Player.new(7)
  _ = she.press("\t")
  she
}

// The line at the foot of the card.
fn prompt_on(shown: Str) -> Text { shown.lines()[8].trim() }

test "the untouched card hands in its order" {
  var she = at_card()
  expect prompt_on(she.press("")) == invitation
  expect banner_on(she.press("\r"))
    == "10: You put Dev after Bram, but Dev's note is blurred by the seawater that Bram spilled on page 7."
}

test "each order is a try, and the right one takes the banner away" {
  var she = at_card()
  banner = "16: You put Cleo before Bram, but Cleo's note bends around Bram's."
  expect banner_on(she.press("edfacb\r")) == banner
  expect banner_on(she.press("\tedfabc\t")) == banner
  expect prompt_on(she.press("\t\r")) == confirmation
  expect banner_on(she.press("\t")) == "16: "
  expect she.press("\t463512\r").contains("Solved in 3 tries.")
}

test "a bookmark that she has dealt isn't judged, and stays where it is" {
  var she = at_card()
  expect banner_on(she.press("defabc" + down + "1\r"))
    == "113: You put Edie after Dev, but Edie's note is browned by the coffee that Dev spilled on page 117."
  expect she.press("\t").contains("2nd  Edie        [1]")
}

test "the right order is confirmed until she changes it, and then only by handing it in again" {
  var she = at_card()
  expect prompt_on(she.press("edfabc1")) == invitation
  for typed in ["\r", "\t\t", "ww", "?k"] { expect prompt_on(she.press(typed)) == confirmation }
  expect prompt_on(she.press(up + "c")) == invitation
  expect prompt_on(she.press(up + up + "c")) == invitation
  expect prompt_on(she.press("\r")) == confirmation
}

test "keys that leave the order as it was, and the card short of full, keep the confirmation" {
  var she = at_card()
  for typed in ["edfabc\r", "edfabc", "12345", "5", up + "x", "\r"] {
    expect prompt_on(she.press(typed)) == confirmation
  }

  expect she.state.attempts == 2
}

test "filling the card ends the confirmation, and then it's judged as a whole" {
  var she = at_card()
  expect prompt_on(she.press("edfabc\r463521")) == "Press Enter to hand it in."
  expect banner_on(she.press("\r"))
    == "40: You gave this bookmark to Cleo, but it's stained by the coffee that Cleo spilled on page 36, and a bookmark goes in last."
  expect prompt_on(she.press("\tx")) == invitation
}

test "once the book is solved, an order isn't a try, and doesn't bring back the ending" {
  var she = at_card()
  expect she.press("edfabc463512\r").contains("Solved at the first try.")
  expect prompt_on(she.press("\t\t" + up + "x\r")) == confirmation
  expect she.press("2\r").contains("Solved at the first try.")
  expect banner_on(she.press("\t\txabcdef\r")).starts_with("10: You put Dev after Bram")
  expect she.press("\tedfabc463512\r").contains("Solved at the first try.")
}

test "an order that only the coffee contradicts is refused, whatever bookmarks she has dealt" {
  var she = at_card()
  expect banner_on(she.press(each("efdabc", "fedabc") + each("", "3", "46351") + "\r"))
    == "114: The notes make this bookmark Fitz's, but in your order Fitz can't have left it. Press r for the whole reason."
  expect prompt_on(she.press("\t")) == invitation
}

test "five true bookmarks don't solve the book, and the card and the worksheet stay as they were" {
  var she = at_card()
  _ = she.press("whow" + each("edfabc", "abcdef") + "46351")
  before = copy she.state
  _ = she.press("\r")
  expect not she.state.is_solved and she.state.worksheet.has_marks()
  expect she.state.card == before.card and she.state.worksheet == before.worksheet
}

// Hands in an order from a fresh start, and returns the page that opens and its whole reason.
fn reason_against(number: Int, initials: Str) -> (Int, Text) {
  var she = Player.new(number)
  shown = she.press("\t{initials}\rr")
  (she.state.page_number(), reason_on(shown))
}

test "she's told whose the bookmark is and why, and reading that is neither a try nor a hint" {
  var she = at_card()
  _ = she.press("efdabc\r")
  expect reason_on(she.press("r"))
    == "The bookmark on page 114 is Fitz's, since Fitz wrote on page 107, and the three later bookmarks go to Edie, Ada and Dev, who wrote on pages 133, 166 and 200. You put Fitz before Dev, but it's clean, on top of the coffee that Dev spilled on page 117."
  expect she.state.page_number() == 114
  expect she.press("\tedfabc463512\r").contains("Solved in 2 tries.")
}

test "a bookmark that the notes are enough for goes ahead of one that needs a second" {
  expect reason_against(81, "badefc")
    == (
      144,
      "The bookmark on page 144 is Fitz's, since Fitz wrote on page 134, and the two later bookmarks go to Ada and Bram, who wrote on pages 166 and 210. You put Fitz after Ada, but it's stained by the coffee that Ada spilled on page 141.",
    )
}

test "where the notes leave two people, she's told both, and not which" {
  expect reason_against(2, "acbdef")
    == (
      146,
      "The bookmark on page 146 is Cleo's or Edie's, since they wrote on pages 94 and 104, and the two later bookmarks go to Fitz and Dev, who wrote on pages 166 and 195. You put both Cleo and Edie before Fitz, but it's clean, on top of the coffee that Fitz spilled on page 144.",
    )
}

test "where it takes a second bookmark, she's told of both" {
  expect reason_against(24, "efbacd")
    == (
      144,
      "The bookmarks on pages 114 and 144 are Cleo's and Edie's, one way round or the other, since they wrote on pages 105 and 112, and the two later bookmarks go to Ada and Bram, who wrote on pages 179 and 195. You put Edie before Ada and before Bram. But page 114's is clean, on top of the coffee that Ada spilled on page 116, and page 144's is clean, on top of the coffee that Bram spilled on page 140. So Edie can have left neither.",
    )
}

test "a page that's enough by itself goes ahead of a bookmark whose owner the notes settle" {
  var she = at_card()
  shown = she.press("efadbc\r")
  expect banner_on(shown)
    == "165: You put Dev after Ada, but Dev's note is blurred by the seawater that Ada spilled on page 166."
  expect she.press("r") == shown
}

test "the whole reason goes with her to the pages that it names, until she puts it away" {
  var she = at_card()
  folded = she.press("efdabc\r")
  words = reason_on(she.press("r"))
  at_note = she.press(left.repeat(7))
  expect reason_on(at_note) == words and at_note.contains("PAGE 107") and at_note.contains("—Fitz")
  for detour in ["zz", "\t\t", "ww", "?k"] { expect she.press(detour) == at_note }
  expect reason_on(she.press("r")) == "" and she.press("r") == at_note
  expect she.press("r" + right.repeat(7)) == folded
}

test "the whole reason lasts as long as its banner, and the next one starts put away" {
  var she = at_card()
  expect reason_on(she.press("efdabc\rr\tedfabc\t")).contains("You put Fitz before Dev")
  (typed, has_reason) =
    each(("", false), ("abcdef", false), ("efdabc463512", false), ("fedabc", true))
  shown = she.press("\t{typed}\r" + if typed.is_empty() { "\t" } else { "" })
  expect reason_on(shown) == "" and (she.press("r") != shown) == has_reason
}
