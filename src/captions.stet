// Says in words what a page shows. It leaves the player to work out what follows.
import ./answer { Place }
import ./book { Liquid, PageNumber }
import ./clue { Clue, Direction }
import ./keepsake { Keepsake }
import ./phrases { condition_of_bookmark, condition_of_note }
import ./volume { Volume }

// Returns none for a page with no marks.
pub fn describe(borrowed: Volume, number: PageNumber) -> Text? {
  put_in_words(clue.on(borrowed.puzzle.book.page(number)), borrowed.keepsakes)
}

// The same, for a screen that has a caption for every page.
pub fn of_page(borrowed: Volume, number: PageNumber) -> Text {
  describe(borrowed, number) else "Only the story."
}

pub fn put_in_words(told: Clue, keepsakes: [Keepsake]) -> Text? {
  match told {
    :only_story => none
    :stain(liquid, direction) => "There's {origin(liquid, direction)}."
    :note(writer) => "{writer.title} wrote a note."
    :bend(later, earlier) => "{later.title}'s note bends around {earlier.title}'s."
    :apology(spiller, liquid) => "{spiller.title} owns up to the {liquid.name}."
    :note_in_stain(note, liquid, direction) =>
      "{note.writer.title}'s note is {condition_of_note(note, liquid)} {origin(liquid, direction)}."
    :bookmark(place) => "{name_of(place, keepsakes)} is where someone gave up."
    :bookmark_in_coffee(bookmark, direction) => {
      name = name_of(bookmark.place, keepsakes)
      "{name} is {condition_of_bookmark(bookmark)} {origin(:coffee, direction)}."
    }
  }
}

fn name_of(place: Place, keepsakes: [Keepsake]) -> Text {
  "The {keepsakes[place].title} [{place + 1}]"
}

fn origin(liquid: Liquid, direction: Direction) -> Text {
  "{liquid.name} from {if direction is :back { "an earlier" } else { "a later" }} page"
}
