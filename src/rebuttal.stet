// Says why a page contradicts the player's answer.
import ./answer { Answer, Reader }
import ./book { BookmarkPages, Stain }
import ./captions { condition_of, condition_of_bookmark }
import ./objection { Objection }

pub fn explain(reason: Objection, guess: Answer, bookmarks: BookmarkPages) -> Text {
  match reason {
    :wrote_beyond(writer) => {
      stop = bookmarks[guess.stops.place_of(writer)]
      "You had {writer.title} giving up on page {stop}, but {writer.title} wrote on this one."
    }
    :bends(later, earlier) => {
      fact = "{later.title}'s note bends around {earlier.title}'s"
      "You put {later.title} {relative_to(guess, later, earlier)}, but {fact}."
    }
    :ink(note, stain) => {
      fact = "{note.writer.title}'s note is {condition_of(note, stain.liquid)} {spill(stain)}"
      "You put {note.writer.title} {relative_to(guess, note.writer, stain.spiller)}, but {fact}."
    }
    :bookmark(owner, bookmark, stain) => {
      fact = "it's {condition_of_bookmark(bookmark)} {spill(stain)}"
      if owner == stain.spiller {
        "You gave this bookmark to {owner.title}, but {fact}, and a bookmark goes in last."
      } else {
        placing = relative_to(guess, owner, stain.spiller)
        "You gave this bookmark to {owner.title} and put {owner.title} {placing}, but {fact}."
      }
    }
  }
}

fn relative_to(guess: Answer, reader: Reader, other: Reader) -> Text {
  "{if guess.is_before(reader, other) { "before" } else { "after" }} {other.title}"
}

fn spill(stain: Stain) -> Text {
  "the {stain.liquid.name} that {stain.spiller.title} spilled on page {stain.source}"
}
