// Examples of each kind of rebuttal. referee.tests checks them all against a model.
import ./card_verdict
import ./invent { BookNumber }
import ./objection
import ./puzzle { Puzzle }
import ./samples { answer_of, ranking, sample_puzzle, true_stops, true_turns }

fn rebuttal_of(turns: Str, stops: Str) -> Text {
  sample = sample_puzzle()
  guess = answer_of(turns, stops)
  found = card_verdict.judge(sample, guess) else panic("the guess is wrong")
  against_card(found.reason, guess, sample.book.bookmarks)
}

test "it sets what she said beside what the page shows" {
  expect rebuttal_of(true_turns, "badcef")
    == "You had Edie giving up on page 150, but Edie wrote on this one."
  expect rebuttal_of("acfbed", true_stops)
    == "You put Ada before Cleo, but Ada's note bends around Cleo's."
  expect rebuttal_of("cfabed", true_stops)
    == "You put Ada after Fitz, but Ada's note is blurred by the seawater that Fitz spilled on page 15."
  expect rebuttal_of("cafbde", true_stops)
    == "You put Dev before Edie, but Dev's note is sharp, on top of the coffee that Edie spilled on page 33."
}

test "a bookmark's rebuttal names the owner that she gave it" {
  fact = "it's stained by the coffee that Edie spilled on page 33"
  expect rebuttal_of("cafebd", true_stops)
    == "You gave this bookmark to Bram and put Bram after Edie, but {fact}."
  expect rebuttal_of(true_turns, "eadcfb")
    == "You gave this bookmark to Edie, but {fact}, and a bookmark goes in last."
}

fn rebuttal_of_order(made: Puzzle, initials: Str) -> (Int, Text) {
  found = order_verdict.judge(made, ranking(initials)) else panic("the order is wrong")
  (found.page, against_order(found.reason, ranking(initials)))
}

test "an order's rebuttal names a bookmark's owner as far as the notes settle it" {
  expect rebuttal_of_order(sample_puzzle(), "cafebd")
    == (30, "The notes make this bookmark Bram's, but in your order Bram can't have left it.")
  expect rebuttal_of_order(invent.new_puzzle(2), "acbdef")
    == (
      146,
      "The notes make this bookmark Cleo's or Edie's, but in your order neither can have left it.",
    )
  expect rebuttal_of_order(invent.new_puzzle(24), "efbacd")
    == (
      144,
      "The notes give Edie the bookmark on page 114 or 144, but in your order Edie can have left neither.",
    )
}

fn reason_in(number: BookNumber, initials: Str) -> Text? {
  found = try order_verdict.judge(invent.new_puzzle(number), ranking(initials))
  whole_reason(found.reason, ranking(initials))
}

test "a reason cites just the notes that it needs, at either end of the book" {
  expect reason_in(1, "bfadce")
    == "The bookmark on page 42 is Dev's, since the five later bookmarks go to Cleo, Edie, Bram, Fitz and Ada, who wrote on pages 60, 84, 94, 166 and 205. You put Dev before Cleo, but it's clean, on top of the coffee that Cleo spilled on page 44."
  expect reason_in(14, "decbaf")
    == "The bookmark on page 175 is Bram's, since Bram wrote on page 164, and the last bookmark goes to Cleo, who wrote on page 197. You put Bram after Cleo, but it's stained by the coffee that Cleo spilled on page 173."
}

test "if the spiller is one of the two, the reason covers that, and still doesn't say which" {
  expect reason_in(127, "acedbf")
    == "The bookmark on page 179 is Dev's or Edie's, since they wrote on pages 154 and 175. You put Dev after Edie, and a bookmark goes in last, so in your order it would be clean whichever of them left it. But it's stained by the coffee that Edie spilled on page 175."
  expect reason_in(93, "dfeabc")
    == "The bookmarks on pages 35 and 75 are Ada's and Fitz's, one way round or the other, since the four later bookmarks go to Edie, Cleo, Dev and Bram, who wrote on pages 95, 131, 157 and 202. You put Ada after Edie, and a bookmark goes in last. But page 35's is stained by the coffee that Ada spilled on page 31, and page 75's is stained by the coffee that Edie spilled on page 71. So Ada can have left neither."
}

test "a page with two furthest notes is named once" {
  expect wrote_on([FurthestNote { writer: :ada, page: 9 }, FurthestNote { writer: :dev, page: 9 }])
    == "wrote on page 9"
}

test "a stained bookmark rules out putting its spiller first, ahead of a later note" {
  made = invent.new_puzzle(3)
  (page, text) = rebuttal_of_order(made, "facebd")
  expect page == 149 and text.starts_with("You put Fitz before whoever left this bookmark,")
  expect objection.to_turns(made.book.page(152), ranking("facebd")) is not none
}
