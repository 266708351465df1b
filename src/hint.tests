import ./invent { BookNumber, new_puzzle }
import ./player { Player, down, empty_grids, grids, hint_on, keys_for, left, right }
import ./samples { answer_of, sample_puzzle, worksheet_with }
import ./worksheet { Cursor }

test "untrue marks are erased one at a time: the order grid first, and row by row" {
  made = sample_puzzle()
  true_mark = Mark { square: :order(:cleo, :ada), is_yes: true }
  untrue = [
    Mark { square: :order(:ada, :fitz), is_yes: false },
    Mark { square: :order(:bram, :cleo), is_yes: true },
    Mark { square: :order(:bram, :dev), is_yes: false },
    Mark { square: :bookmark(:ada, 5), is_yes: true },
    Mark { square: :bookmark(:bram, 0), is_yes: false },
  ]
  var marked = worksheet_with([true_mark] + untrue.reversed())
  for at, mark in untrue {
    expect give(made, edit marked) == :correction(mark)
    expect marked == worksheet_with([true_mark] + untrue[at + 1..])
  }

  expect give(made, edit marked) is :step(_, _)
}

fn check_hints_finish(made: Puzzle, take marked: Worksheet) {
  // Each of the 51 facts takes a correction and a step at most.
  for _ in 0..2 * 51 {
    before = copy marked
    given = give(made, edit marked)
    for square in all_squares() {
      expect given.has_changed(square) == (marked.at(square) != before.at(square))
    }

    if given is :finished { break }
  }

  expect give(made, edit marked) is :finished
  for square in all_squares() {
    if square.takes_mark() { expect marked.at(square) == square.is_so(made.truth) }
  }
}

test "in any book and from any marks, hints end with the worksheet full and true" (
  number: BookNumber,
  marks: List<Mark>,
) {
  check_hints_finish(new_puzzle(number), worksheet_with(marks))
}

test "hints put right a worksheet on which every mark is untrue" {
  made = new_puzzle(each(1..=5))
  lies = all_squares().map(square => Mark { square, is_yes: not square.is_so(made.truth) })
  check_hints_finish(made, worksheet_with(lies))
}

// The rest are played on the worksheet. Book 7's answer is Edie, Dev, Fitz, Ada, Bram and Cleo,
// with bookmarks 4, 6, 3, 5, 1 and 2.
fn at_worksheet() -> Player {
  var she = Player.new(7)
  expect she.state.volume.puzzle.truth == answer_of("edfabc", "bcfead")
  _ = she.press("w")
  she
}

test "a hint fills and highlights its squares, says why, and leads to its page" {
  var she = at_worksheet()
  shown = she.press("h")
  expect hint_on(shown)
    .starts_with("Dev's note on page 10 is blurred by the seawater that Bram owns up to on page 7.")
  expect hint_on(shown).ends_with("So Dev came before Bram. Enter opens page 10.")
  expect grids(shown)[1] == ".-.x.. ......" and grids(shown)[3] == ".o.-.. ......"
  expect shown.lines()[8].contains("*x*") and shown.lines()[10].contains("*o*")
  expect shown.count("*") == 4

  expect she.press("\r").contains("· 10 ·")
  expect she.press("w").lines()[2..] == shown.lines()[2..]

  second = she.press("h")
  expect second.count("*") == 4 and second.contains("[*o*]")
  expect ["page 11", "page 7.", "So Ada came before Bram."].all(
    words => hint_on(second).contains(words)
  )
  third = hint_on(she.press("h"))
  expect third.contains("page 16") and third.contains("So Bram came before Cleo.")
}

test "hints take the notes by page, then the furthest notes, and then combine marks" {
  var she = at_worksheet()
  for page in [10, 11, 16, 18, 20, 21, 75, 113, 165] {
    expect hint_on(she.press("h")).contains("'s note on page {page} ")
  }

  tenth = she.press("h")
  expect hint_on(tenth).starts_with("Fitz wrote on page 107,")
  expect grids(tenth).map(row => copy row[7..]).join("") == ".".repeat(30) + "xx...."
  for opening in ["Edie wrote on page 133,", "Ada wrote on page 166,", "Dev wrote on page 200,"] {
    expect hint_on(she.press("h")).starts_with(opening)
  }

  combined = she.press("h")
  expect hint_on(combined).starts_with("It's marked that")
    and not hint_on(combined).contains("page")
  expect she.press("\r") == combined
}

test "a hint erases her first untrue mark, and leaves the others" {
  var she = at_worksheet()
  for square in [Square.order(:bram, :ada), :bookmark(:ada, 0), :order(:edie, :dev)] {
    _ = she.mark(square, "o")
  }

  var left_over = copy empty_grids
  (left_over[0], left_over[3], left_over[4]) = ("-..... o.....", "...-x. ......", "...o-. ......")
  first = she.press("h")
  expect hint_on(first)
    == "You had marked that Bram came before Ada. That's untrue, so it's erased."
  expect grids(first) == left_over and first.count("*·*") == 2
  expect she.press("\r") == first

  left_over[0] = empty_grids[0]
  second = she.press("h")
  expect hint_on(second).contains("bookmark 1 is Ada's. That's untrue")
    and grids(second) == left_over
  third = she.press("h")
  expect hint_on(third).contains("page 10") and grids(third)[4] == left_over[4]
}

test "the coffee on the bookmarks settles what's left, and then it's time for the card" {
  var she = at_worksheet()
  for row in 0..6 {
    for column in 0..12 {
      square = Cursor { row, column }.square()
      she.state.cursor = Cursor { row, column }
      she.state.mark_square(square.is_so(she.state.volume.puzzle.truth))
    }
  }

  for square in [
    Square.bookmark(:bram, 0),
    :bookmark(:bram, 1),
    :bookmark(:cleo, 0),
    :bookmark(:cleo, 1),
    :order(:fitz, :dev),
    :order(:fitz, :edie),
  ] {
    _ = she.mark(square, " ")
  }

  var shown = she.press("h")
  expect grids(shown)[1..3] == ["x-oxxx ..xxxx", "xx-xxx x.xxxx"]
  expect hint_on(shown)
    .contains("page 40 is stained by the coffee that Cleo owns up to on page 36.")
  expect hint_on(shown).contains("nobody's coffee stains their own")

  shown = she.press("hhh")
  expect grids(shown)[1..3] == ["x-oxxx oxxxxx", "xx-xxx xoxxxx"]
  expect hint_on(she.press("h")).starts_with(
    "Bookmark 3 on page 114 is clean, on top of the coffee that Dev owns up to on page 117. It's marked that bookmark 3 is Fitz's."
  )
  expect hint_on(she.press("")).contains("So Dev came before Fitz.")
  expect hint_on(she.press("h"))
    == "It's marked that Edie came before Dev and Dev came before Fitz. So Edie came before Fitz."
  expect hint_on(she.press("h")).contains("fill in the card")
  expect she.press("w\t") == Player.new(7).press("\t")
}

test "a hint stays until she changes a mark, and its marks are hers to change" {
  var she = at_worksheet()
  words = hint_on(she.press("h"))
  expect hint_on(she.press(" " + left + "ox" + down + right + "w\tw?k")) == words
  expect hint_on(she.mark(:order(:dev, :bram), "o")) == words

  (key, row) = each(("x", ".x.-.. ......"), (" ", empty_grids[3]))
  changed = she.press(key)
  expect hint_on(changed) == "" and not changed.contains("*") and grids(changed)[3] == row
  expect she.press("\r") == changed
}

test "the ending counts the hints that she took before solving, and the next book starts afresh" {
  var she = at_worksheet()
  solved = she.press("hhhw" + keys_for(she.state.volume.puzzle.truth))
  expect solved.contains("Solved at the first try, with 3 hints.")
  expect hint_on(she.press("\twh")).contains("page 18")
  expect she.press("w\t\r") == solved

  fresh = she.press("n w")
  expect she.state.volume.number == 8 and grids(fresh) == empty_grids and hint_on(fresh) == ""
  expect she.press("w" + keys_for(she.state.volume.puzzle.truth)).contains("the first try.")
}

test "a correction counts as a hint, beside the tries" {
  var she = at_worksheet()
  expect hint_on(she.press("xh")).contains("untrue")
  _ = she.press("w" + keys_for(answer_of("abcdef", "abcdef")))
  expect she.press(keys_for(she.state.volume.puzzle.truth)).contains("in 2 tries, with 1 hint.")
}

test "being told to fill in the card isn't counted" {
  var she = at_worksheet(), taken = 0
  while not hint_on(she.press("h")).contains("fill in the card") { taken += 1 }
  solved = she.press("hhw" + keys_for(she.state.volume.puzzle.truth))
  expect solved.contains("with {taken} hints.")
}
