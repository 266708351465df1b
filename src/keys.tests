// Plays the worksheet's hints. Book 7's answer is Edie, Dev, Fitz, Ada, Bram and Cleo, with
// bookmarks 4, 6, 3, 5, 1 and 2.
import ./player { Player, down, empty_grids, grids, hint_on, keys_for, left, right, screen_after }
import ./samples { answer_of }
import ./worksheet { Cursor, Square }

fn at_worksheet() -> Player {
  var she = Player.new(7)
  expect she.state.volume.puzzle.truth == answer_of("edfabc", "bcfead")
  _ = she.press("w")
  she
}

test "a hint fills and highlights its squares, says why, and leads to its page" {
  var she = at_worksheet()
  shown = she.press("h")
  expect hint_on(shown)
    .starts_with("Dev's note on page 10 is blurred by the seawater that Bram owns up to on page 7.")
  expect hint_on(shown).ends_with("So Dev came before Bram. Enter opens page 10.")
  expect grids(shown)[1] == ".-.x.. ......" and grids(shown)[3] == ".o.-.. ......"
  expect shown.lines()[8].contains("*x*") and shown.lines()[10].contains("*o*")
  expect shown.count("*") == 4

  expect she.press("\r").contains("· 10 ·")
  expect she.press("w").lines()[2..] == shown.lines()[2..]

  second = she.press("h")
  expect second.count("*") == 4 and second.contains("[*o*]")
  expect ["page 11", "page 7.", "So Ada came before Bram."].all(
    words => hint_on(second).contains(words)
  )
  third = hint_on(she.press("h"))
  expect third.contains("page 16") and third.contains("So Bram came before Cleo.")
}

test "hints take the notes by page, then the furthest notes, and then combine marks" {
  var she = at_worksheet()
  for page in [10, 11, 16, 18, 20, 21, 75, 113, 165] {
    expect hint_on(she.press("h")).contains("'s note on page {page} ")
  }

  tenth = she.press("h")
  expect hint_on(tenth).starts_with("Fitz wrote on page 107,")
  expect grids(tenth).map(row => copy row[7..]).join("") == ".".repeat(30) + "xx...."
  for opening in ["Edie wrote on page 133,", "Ada wrote on page 166,", "Dev wrote on page 200,"] {
    expect hint_on(she.press("h")).starts_with(opening)
  }

  combined = she.press("h")
  expect hint_on(combined).starts_with("It's marked that")
    and not hint_on(combined).contains("page")
  expect she.press("\r") == combined
}

test "a hint erases her first untrue mark, and leaves the others" {
  var she = at_worksheet()
  for square in [Square.order(:bram, :ada), :bookmark(:ada, 0), :order(:edie, :dev)] {
    _ = she.mark(square, "o")
  }

  var left_over = copy empty_grids
  (left_over[0], left_over[3], left_over[4]) = ("-..... o.....", "...-x. ......", "...o-. ......")
  first = she.press("h")
  expect hint_on(first)
    == "You had marked that Bram came before Ada. That's untrue, so it's erased."
  expect grids(first) == left_over and first.count("*·*") == 2
  expect she.press("\r") == first

  left_over[0] = empty_grids[0]
  second = she.press("h")
  expect hint_on(second).contains("bookmark 1 is Ada's. That's untrue")
    and grids(second) == left_over
  third = she.press("h")
  expect hint_on(third).contains("page 10") and grids(third)[4] == left_over[4]
}

test "the coffee on the bookmarks settles what's left, and then it's time for the card" {
  var she = at_worksheet()
  for row in 0..6 {
    for column in 0..12 {
      square = Cursor { row, column }.square()
      she.state.cursor = Cursor { row, column }
      she.state.mark_square(square.is_so(she.state.volume.puzzle.truth))
    }
  }

  for square in [
    Square.bookmark(:bram, 0),
    :bookmark(:bram, 1),
    :bookmark(:cleo, 0),
    :bookmark(:cleo, 1),
    :order(:fitz, :dev),
    :order(:fitz, :edie),
  ] {
    _ = she.mark(square, " ")
  }

  var shown = she.press("h")
  expect grids(shown)[1..3] == ["x-oxxx ..xxxx", "xx-xxx x.xxxx"]
  expect hint_on(shown)
    .contains("page 40 is stained by the coffee that Cleo owns up to on page 36.")
  expect hint_on(shown).contains("nobody's coffee stains their own")

  shown = she.press("hhh")
  expect grids(shown)[1..3] == ["x-oxxx oxxxxx", "xx-xxx xoxxxx"]
  expect hint_on(she.press("h")).starts_with(
    "Bookmark 3 on page 114 is clean, on top of the coffee that Dev owns up to on page 117. It's marked that bookmark 3 is Fitz's."
  )
  expect hint_on(she.press("")).contains("So Dev came before Fitz.")
  expect hint_on(she.press("h"))
    == "It's marked that Edie came before Dev and Dev came before Fitz. So Edie came before Fitz."
  expect hint_on(she.press("h")).contains("fill in the card")
  expect she.press("w\t") == Player.new(7).press("\t")
}

test "a hint stays until she changes a mark, and its marks are hers to change" {
  var she = at_worksheet()
  words = hint_on(she.press("h"))
  expect hint_on(she.press(" " + left + "ox" + down + right + "w\tw?k")) == words
  expect hint_on(she.mark(:order(:dev, :bram), "o")) == words

  (key, row) = each(("x", ".x.-.. ......"), (" ", empty_grids[3]))
  changed = she.press(key)
  expect hint_on(changed) == "" and not changed.contains("*") and grids(changed)[3] == row
  expect she.press("\r") == changed
}

test "h does nothing in the book, at the edge or on the card" {
  there = each("", "z", "\t")
  expect screen_after(there + "h") == screen_after(there)
  expect screen_after(there + "hw") == screen_after(there + "w")
}

test "the ending counts the hints that she took before solving, and the next book starts afresh" {
  var she = at_worksheet()
  solved = she.press("hhhw" + keys_for(she.state.volume.puzzle.truth))
  expect solved.contains("Solved at the first try, with 3 hints.")
  expect hint_on(she.press("\twh")).contains("page 18")
  expect she.press("w\t\r") == solved

  fresh = she.press("n w")
  expect she.state.volume.number == 8 and grids(fresh) == empty_grids and hint_on(fresh) == ""
  expect she.press("w" + keys_for(she.state.volume.puzzle.truth)).contains("the first try.")
}

test "a correction counts as a hint, beside the tries" {
  var she = at_worksheet()
  expect hint_on(she.press("xh")).contains("untrue")
  _ = she.press("w" + keys_for(answer_of("abcdef", "abcdef")))
  expect she.press(keys_for(she.state.volume.puzzle.truth)).contains("in 2 tries, with 1 hint.")
}

test "being told to fill in the card isn't counted" {
  var she = at_worksheet(), taken = 0
  while not hint_on(she.press("h")).contains("fill in the card") { taken += 1 }
  solved = she.press("hhw" + keys_for(she.state.volume.puzzle.truth))
  expect solved.contains("with {taken} hints.")
}
