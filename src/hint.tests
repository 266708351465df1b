import ./invent { BookNumber, new_puzzle }
import ./samples { sample_puzzle, worksheet_with }

test "untrue marks are erased one at a time: the order grid first, and row by row" {
  made = sample_puzzle()
  true_mark = Mark { square: :order(:cleo, :ada), is_yes: true }
  untrue = [
    Mark { square: :order(:ada, :fitz), is_yes: false },
    Mark { square: :order(:bram, :cleo), is_yes: true },
    Mark { square: :order(:bram, :dev), is_yes: false },
    Mark { square: :bookmark(:ada, 5), is_yes: true },
    Mark { square: :bookmark(:bram, 0), is_yes: false },
  ]
  var marked = worksheet_with([true_mark] + untrue.reversed())
  for at, mark in untrue {
    expect give(made, edit marked) == :correction(mark)
    expect marked == worksheet_with([true_mark] + untrue[at + 1..])
  }

  expect give(made, edit marked) is :step(_, _)
}

fn check_hints_finish(made: Puzzle, take marked: Worksheet) {
  // Each of the 51 facts takes a correction and a step at most.
  for _ in 0..2 * 51 {
    before = copy marked
    given = give(made, edit marked)
    for square in all_squares() {
      expect given.has_changed(square) == (marked.at(square) != before.at(square))
    }

    if given is :finished { break }
  }

  expect give(made, edit marked) is :finished
  for square in all_squares() {
    if square.takes_mark() { expect marked.at(square) == square.is_so(made.truth) }
  }
}

test "in any book and from any marks, hints end with the worksheet full and true" (
  number: BookNumber,
  marks: List<Mark>,
) {
  check_hints_finish(new_puzzle(number), worksheet_with(marks))
}

test "hints put right a worksheet on which every mark is untrue" {
  made = new_puzzle(each(1..=5))
  lies = all_squares().map(square => Mark { square, is_yes: not square.is_so(made.truth) })
  check_hints_finish(made, worksheet_with(lies))
}
