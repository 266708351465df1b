// Opens an order's whole reason with r. Book 7's true order is Edie, Dev, Fitz, Ada, Bram and Cleo.
import ./player { Player, at_card, banner_on, escape, left, reason_on, right }

// Hands in an order from a fresh start, and returns the page that opens and its whole reason.
fn reason_against(number: Int, initials: Str) -> (Int, Text) {
  var she = Player.new(number)
  shown = she.press("\t{initials}\rr")
  (she.state.page_number(), reason_on(shown))
}

test "she's told whose the bookmark is and why, and reading that is neither a try nor a hint" {
  var she = at_card()
  _ = she.press("efdabc\r")
  expect reason_on(she.press("r"))
    == "The bookmark on page 114 is Fitz's, since Fitz wrote on page 107, and the three later bookmarks go to Edie, Ada and Dev, who wrote on pages 133, 166 and 200. You put Fitz before Dev, but it's clean, on top of the coffee that Dev spilled on page 117."
  expect she.state.page_number() == 114
  expect she.press("\tedfabc463512\r").contains("Solved in 2 tries.")
}

test "a bookmark that the notes are enough for goes ahead of one that needs a second" {
  expect reason_against(81, "badefc")
    == (
      144,
      "The bookmark on page 144 is Fitz's, since Fitz wrote on page 134, and the two later bookmarks go to Ada and Bram, who wrote on pages 166 and 210. You put Fitz after Ada, but it's stained by the coffee that Ada spilled on page 141.",
    )
}

test "where the notes leave two people, she's told both, and not which" {
  expect reason_against(2, "acbdef")
    == (
      146,
      "The bookmark on page 146 is Cleo's or Edie's, since they wrote on pages 94 and 104, and the two later bookmarks go to Fitz and Dev, who wrote on pages 166 and 195. You put both Cleo and Edie before Fitz, but it's clean, on top of the coffee that Fitz spilled on page 144.",
    )
}

test "where it takes a second bookmark, she's told of both" {
  expect reason_against(24, "efbacd")
    == (
      144,
      "The bookmarks on pages 114 and 144 are Cleo's and Edie's, one way round or the other, since they wrote on pages 105 and 112, and the two later bookmarks go to Ada and Bram, who wrote on pages 179 and 195. You put Edie before Ada and before Bram. But page 114's is clean, on top of the coffee that Ada spilled on page 116, and page 144's is clean, on top of the coffee that Bram spilled on page 140. So Edie can have left neither.",
    )
}

test "two bookmarks are named in the book's order, whichever of them opens" {
  var she = Player.new(93)
  expect banner_on(she.press("\tdfeabc\r"))
    == "75: The notes give Ada the bookmark on page 35 or 75, but in your order Ada can have left neither. Press r for the whole reason."

  (page, words) = reason_against(61, "abdfce")
  expect page == 37 and words.starts_with("The bookmarks on pages 37 and 61 are")
}

test "a page that's enough by itself goes ahead of a bookmark whose owner the notes settle" {
  var she = at_card()
  shown = she.press("efadbc\r")
  expect banner_on(shown)
    == "165: You put Dev after Ada, but Dev's note is blurred by the seawater that Ada spilled on page 166."
  expect she.press("r") == shown
}

test "the whole reason goes with her to the pages that it names, until she puts it away" {
  var she = at_card()
  folded = she.press("efdabc\r")
  words = reason_on(she.press("r"))
  at_note = she.press(left.repeat(7))
  expect reason_on(at_note) == words and at_note.contains("PAGE 107") and at_note.contains("—Fitz")
  for detour in ["zz", "\t\t", "ww", "?k"] { expect she.press(detour) == at_note }
  expect reason_on(she.press("r")) == "" and she.press("r") == at_note
  expect she.press("r" + right.repeat(7)) == folded
}

test "the whole reason lasts as long as its banner, and the next one starts put away" {
  var she = at_card()
  expect reason_on(she.press("efdabc\rr\tedfabc\t")).contains("You put Fitz before Dev")
  (typed, has_reason) =
    each(("", false), ("abcdef", false), ("efdabc463512", false), ("fedabc", true))
  shown = she.press("\t{typed}\r" + if typed.is_empty() { "\t" } else { "" })
  expect reason_on(shown) == "" and (she.press("r") != shown) == has_reason
}

test "r works only in the open book, and the reason outlasts a hint but not the solving" {
  var she = at_card()
  words = reason_on(she.press("efdabc\rr"))
  expect words.starts_with("The bookmark on page 114 is Fitz's")

  // These go to the edge, the card and the worksheet.
  for key in ["z", "\t", "w"] {
    there = she.press(key)
    before = copy she.state
    expect she.press("r") == there and she.state == before
  }

  at_clue = she.press("h\r")
  expect banner_on(at_clue) == "10: " and reason_on(at_clue) == words
  expect she.press("\tedfabc463512\r").contains("Solved in 2 tries, with 1 hint.")
  back = she.press(escape)
  expect banner_on(back) == "10: " and reason_on(back) == ""
}
