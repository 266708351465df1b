// Says why a page contradicts the player's answer.
import ./answer { Answer, Ranking, Reader }
import ./book { BookmarkPages, Stain }
import ./captions { condition_of, condition_of_bookmark }
import ./objection { Objection }

pub fn explain(reason: Objection, guess: Answer, bookmarks: BookmarkPages) -> Text {
  match reason {
    :wrote_beyond(writer) => {
      stop = bookmarks[guess.stops.place_of(writer)]
      "You had {writer.title} giving up on page {stop}, but {writer.title} wrote on this one."
    }
    :bends(_, _) | :ink(_, _) => explain_order(reason, guess.turns)
    :bookmark(owner, bookmark, stain) => {
      fact = "it's {condition_of_bookmark(bookmark)} {spill(stain)}"
      if owner == stain.spiller {
        "You gave this bookmark to {owner.title}, but {fact}, and a bookmark goes in last."
      } else {
        placing = relative_to(guess.turns, owner, stain.spiller)
        "You gave this bookmark to {owner.title} and put {owner.title} {placing}, but {fact}."
      }
    }
  }
}

// For an order that's handed in alone. It doesn't name a bookmark's owner, which is hers to work
// out.
pub fn explain_order(reason: Objection, turns: Ranking) -> Text {
  proved require reason is not :wrote_beyond(_)

  match reason {
    :wrote_beyond(_) => panic("an order doesn't say where anyone gave up")
    :bends(later, earlier) => {
      fact = "{later.title}'s note bends around {earlier.title}'s"
      "You put {later.title} {relative_to(turns, later, earlier)}, but {fact}."
    }
    :ink(note, stain) => {
      fact = "{note.writer.title}'s note is {condition_of(note, stain.liquid)} {spill(stain)}"
      "You put {note.writer.title} {relative_to(turns, note.writer, stain.spiller)}, but {fact}."
    }
    :bookmark(owner, bookmark, stain) => {
      fact = "it's {condition_of_bookmark(bookmark)} {spill(stain)}"
      placing = side_of(turns, stain.spiller, owner)
      "You put {stain.spiller.title} {placing} whoever left this bookmark, but {fact}."
    }
  }
}

fn relative_to(turns: Ranking, reader: Reader, other: Reader) -> Text {
  "{side_of(turns, reader, other)} {other.title}"
}

fn side_of(turns: Ranking, reader: Reader, other: Reader) -> Str {
  if turns.place_of(reader) < turns.place_of(other) { "before" } else { "after" }
}

fn spill(stain: Stain) -> Text {
  "the {stain.liquid.name} that {stain.spiller.title} spilled on page {stain.source}"
}
