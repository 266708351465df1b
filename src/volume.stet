// One copy of the novel: the puzzle, and the details that dress it up.
import random { Rng }
import ./answer { Reader }
import ./book { Book, PageNumber }
import ./invent { BookNumber }
import ./keepsake { Keepsake }
import ./novel { Novel }
import ./puzzle { Puzzle }
import ./voices

pub data Volume {
  number: BookNumber,
  puzzle: Puzzle,
  novel: Novel,
  wordings: Map<(PageNumber, Reader), Text>,
  keepsakes: List<Keepsake>,  // one for each bookmark
}

pub fn Volume.new(number: BookNumber) -> Volume {
  found = invent.new_puzzle(number)

  // The details have a generator of their own, so that they give nothing away.
  var rng = random.stream(number, 1)
  wordings = choose_wordings(edit rng, found.book)
  keepsakes = rng.sample(Keepsake.all, found.book.bookmarks.size)
  Volume { number, puzzle: found, novel: Novel.new(rng), wordings, keepsakes }
}

// Nobody says the same thing twice.
fn choose_wordings(edit rng: Rng, returned: Book) -> Map<(PageNumber, Reader), Text> {
  var wordings = Map<(PageNumber, Reader), Text>(), used = Set<Text>()
  for page in returned.pages {
    for position, note in page.notes {
      voice = voices.of(note.writer)
      choices: List<Text> = match page.stain {
        some(stain) if stain.source == page.number => match stain.liquid {
          :coffee => [voice.coffee_apology]
          :seawater => [voice.seawater_apology]
        }
        else => if position == 0 { voice.remarks } else { voice.replies }
      }

      words = rng.choice(choices.filter(choice => not used.has(choice)))
        else panic("a voice has a wording for every note that `invent` can give it")
      used.add(words)
      wordings[(page.number, note.writer)] = words
    }
  }

  wordings
}

test "every note has its own words" {
  borrowed = Volume.new(each(1..=20))
  note_count = borrowed.puzzle.book.pages.sum(page => page.notes.size)
  expect Set.of(borrowed.wordings.values()).size == note_count
}
