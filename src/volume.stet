// One copy of the novel: the puzzle, and the details that dress it up.
import random
import ./invent { BookNumber }
import ./keepsake { Keepsake }
import ./novel { Novel }
import ./proofs/nearly_settled { notes_nearly_settle }
import ./puzzle { Puzzle }
import ./wordings { Wordings }

pub data Volume {
  number: BookNumber,
  puzzle: Puzzle,
  novel: Novel,
  wordings: Wordings,
  keepsakes: List<Keepsake>,  // one for each bookmark
}

pub fn Volume.new(number: BookNumber) -> Volume {
  claim notes_nearly_settle(result.puzzle)

  found = invent.new_puzzle(number)

  // The details have a generator of their own, so that they give nothing away.
  var rng = random.stream(number, 1)
  dealt = wordings.deal(edit rng, found.book)
  keepsakes = rng.sample(Keepsake.all, found.book.bookmarks.size)
  Volume { number, puzzle: found, novel: Novel.new(rng), wordings: dealt, keepsakes }
}

test "every note has its own words" {
  borrowed = Volume.new(each(1..=20))
  note_count = borrowed.puzzle.book.pages.sum(page => page.notes.size)
  expect Set.of(borrowed.wordings.values()).size == note_count
}
