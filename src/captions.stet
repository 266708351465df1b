// Says in words what a page shows. It leaves the player to work out what follows.
import ./answer { Place }
import ./book { Bookmark, Liquid, Note, PageNumber }
import ./clue { Clue, Direction }
import ./keepsake { Keepsake }
import ./volume { Volume }

pub const unmarked = "Only the story."

// Returns none for a page with no marks.
pub fn describe(borrowed: Volume, number: PageNumber) -> Text? {
  put_in_words(clue.on(borrowed.puzzle.book.page(number)), borrowed.keepsakes)
}

pub fn put_in_words(told: Clue, keepsakes: [Keepsake]) -> Text? {
  match told {
    :only_story => none
    :stain(liquid, direction) => "There's {origin(liquid, direction)}."
    :note(writer) => "{writer.title} wrote a note."
    :bend(later, earlier) => "{later.title}'s note bends around {earlier.title}'s."
    :apology(spiller, liquid) => "{spiller.title} owns up to the {liquid.name}."
    :note_in_stain(note, liquid, direction) =>
      "{note.writer.title}'s note is {condition_of(note, liquid)} {origin(liquid, direction)}."
    :bookmark(place) => "{name_of(place, keepsakes)} is where someone gave up."
    :bookmark_in_coffee(bookmark, direction) => {
      name = name_of(bookmark.place, keepsakes)
      "{name} is {condition_of_bookmark(bookmark)} {origin(:coffee, direction)}."
    }
  }
}

pub fn condition_of(note: Note, liquid: Liquid) -> Str {
  if not note.is_soaked { return "sharp, on top of" }
  match liquid {
    :coffee => "browned by"
    :seawater => "blurred by"
  }
}

pub fn condition_of_bookmark(bookmark: Bookmark) -> Str {
  if bookmark.is_stained { "stained by" } else { "clean, on top of" }
}

fn name_of(place: Place, keepsakes: [Keepsake]) -> Text {
  "The {keepsakes[place].title} [{place + 1}]"
}

fn origin(liquid: Liquid, direction: Direction) -> Text {
  "{liquid.name} from {if direction is :back { "an earlier" } else { "a later" }} page"
}
