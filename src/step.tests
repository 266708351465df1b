import ./invent
import ./samples { sample_puzzle }

// Takes steps from an empty worksheet, until there are none.
fn steps_through(returned: Book) -> List<Step> {
  var marked = Worksheet.new(), taken = List<Step>()
  while next(returned, marked) is some(step) {
    marked.fill(step.fills(marked, returned.bookmarks))
    taken.push(step)
  }

  taken
}

test "notes come first, then the furthest notes, and coffee only when marks won't combine" {
  taken = steps_through(sample_puzzle().book)
  expect taken.filter_map(step => step.page()) == [5, 13, 17, 35, 36, 50, 80, 110, 140, 170, 30]
  expect taken[0] == :bend(5, :ada, :cleo)
    and taken[5] == :furthest_note(FurthestNote { writer: :ada, page: 50 })
  expect taken[10].page() is none
  expect taken.first_where(step => step.page() == 30) is some(:places_owner(:bram, _))
}

test "two furthest notes on one page come in the order that they were written" {
  (number, page, writers) = each((311, 143, [Reader.dev, :cleo]), (508, 124, [:edie, :fitz]))
  taken = steps_through(invent.new_puzzle(number).book).filter(step => step.page() == page)
  expect taken.filter(step => step is not :bend(_, _, _))
    == writers.map(writer => Step.furthest_note(FurthestNote { writer, page }))
}

test "a step fills only the squares that are empty" {
  returned = sample_puzzle().book
  var marked = Worksheet.new()
  marked.set(:bookmark(:cleo, 1), false)
  fills =
    Step.furthest_note(FurthestNote { writer: :cleo, page: 110 }).fills(marked, returned.bookmarks)
  expect fills == [owns(:cleo, 0, false), owns(:cleo, 2, false)]
}
