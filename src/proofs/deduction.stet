// The rules on the librarian's slip, applied to the clues alone, and the proof that they settle
// every book. They're stated apart from `explains` on purpose, since that knows whose stain is
// whose, and the player has to find out.
import ../answer { Answer, Place, Reader }
import ../book { Book, PageNumber, explains, page_count }
import ../clue { Clue, Direction }
import ../puzzle { Puzzle }
import ./layout

pub proof fn the_clues_allow_only_the_truth(made: Puzzle, guess: Answer) {
  claim fits_all(guess, clues_in(made.book)) == (guess == made.truth)

  returned = made.book
  prove every at in 0..page_count {
    fits(guess, clues_in(returned), at) == explains(guess, returned.pages[at], returned.bookmarks)
  } by {
    a_clue_says_what_its_page_does(returned, guess, at + 1)
  }
}

pub proof fn a_stain_leads_to_its_spiller(returned: Book, number: PageNumber) {
  require layout.is_sound(returned)
  claim if returned.page(number).stain is some(stain) and stain.source != number {
    direction: Direction = if stain.source < number { :back } else { :onward }
    follow(clues_in(returned), number - 1, direction) == stain.spiller
  }

  decreases returned.page(number).stain?.distance_to(number) else 0

  stain = returned.page(number).stain else return
  if stain.source == number { return }
  next = if stain.source < number { number - 1 } else { number + 1 }
  a_stain_leads_to_its_spiller(returned, next)
}

proof fn a_clue_says_what_its_page_does(returned: Book, guess: Answer, number: PageNumber) {
  require layout.is_sound(returned)
  claim fits(guess, clues_in(returned), number - 1)
    == explains(guess, returned.page(number), returned.bookmarks)

  a_stain_leads_to_its_spiller(returned, number)
  prove every reader: Reader {
    got_as_far(guess, clues_in(returned), reader, number - 1)
      == (number <= returned.bookmarks[guess.stops.place_of(reader)])
  }
}

pub spec fn clues_in(returned: Book) -> [Clue] { returned.pages.map(page => clue.on(page)) }

pub spec fn fits_all(guess: Answer, clues: [Clue]) -> Bool {
  every at in 0..clues.size { fits(guess, clues, at) }
}

spec fn fits(guess: Answer, clues: [Clue], at: Int) -> Bool {
  require 0 <= at < clues.size

  match clues[at] {
    :only_story | :stain(_, _) | :bookmark(_) => true
    :note(writer) | :apology(writer, _) => got_as_far(guess, clues, writer, at)
    :bend(later, earlier) => {
      got_as_far(guess, clues, later, at)
        and got_as_far(guess, clues, earlier, at)
        and guess.turns.place_of(earlier) <= guess.turns.place_of(later)
    }
    :note_in_stain(note, _, direction) => {
      got_as_far(guess, clues, note.writer, at)
        and follow(clues, at, direction) is some(spiller)
        and note.is_soaked == came_first(guess, note.writer, spiller)
    }
    :bookmark_in_coffee(bookmark, direction) => {
      follow(clues, at, direction) is some(spiller) and every owner: Reader {
        if guess.stops.place_of(owner) == bookmark.place {
          bookmark.is_stained == came_first(guess, owner, spiller)
        }
      }
    }
  }
}

spec fn came_first(guess: Answer, reader: Reader, other: Reader) -> Bool {
  guess.turns.place_of(reader) < guess.turns.place_of(other)
}

// The reader's own bookmark isn't on any page before this one.
spec fn got_as_far(guess: Answer, clues: [Clue], reader: Reader, at: Int) -> Bool {
  require 0 <= at < clues.size

  every before in 0..at { bookmark_in(clues[before]) != guess.stops.place_of(reader) }
}

spec fn bookmark_in(told: Clue) -> Place? {
  match told {
    :bookmark(place) => place
    :bookmark_in_coffee(bookmark, _) => bookmark.place
    else => none
  }
}

// Turns the pages one way, and blames whoever's apology comes first.
pub spec fn follow(clues: [Clue], at: Int, direction: Direction) -> Reader? {
  decreases if direction is :back { at } else { clues.size - at }

  next = if direction is :back { at - 1 } else { at + 1 }
  if not 0 <= next < clues.size { return none }
  if clues[next] is :apology(spiller, _) { spiller } else { follow(clues, next, direction) }
}
