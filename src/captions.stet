// Says in words what a page shows. It leaves the player to work out what follows.
import ./book { Bookmark, Note, Page, PageNumber, Stain }
import ./volume { Volume }

pub const unmarked = "Only the story."

// Returns none for a page with no marks.
pub fn describe(borrowed: Volume, number: PageNumber) -> Text? {
  page = borrowed.puzzle.book.page(number)
  if page.bookmark is some(bookmark) { return describe_bookmark(borrowed, page, bookmark) }
  match (page.notes[..], page.stain) {
    ([], none) => none
    ([], some(stain)) => "There's {origin(stain, number)}."
    ([note], none) => "{note.writer.title} wrote a note."
    ([note], some(stain)) => describe_stained_note(note, stain, number)
    ([earlier, later, ..], _) =>
      "{later.writer.title}'s note bends around {earlier.writer.title}'s."
  }
}

fn describe_stained_note(note: Note, stain: Stain, number: PageNumber) -> Text {
  name = note.writer.title
  if stain.source == number { return "{name} owns up to the {stain.liquid.name}." }
  "{name}'s note is {condition_of(note, stain)} {origin(stain, number)}."
}

pub fn condition_of(note: Note, stain: Stain) -> Str {
  if not note.is_soaked { return "sharp, on top of" }
  match stain.liquid {
    :coffee => "browned by"
    :seawater => "blurred by"
  }
}

pub fn condition_of_bookmark(bookmark: Bookmark) -> Str {
  if bookmark.is_stained { "stained by" } else { "clean, on top of" }
}

fn describe_bookmark(borrowed: Volume, page: Page, bookmark: Bookmark) -> Text {
  name = "The {borrowed.keepsakes[bookmark.place].title} [{bookmark.place + 1}]"
  if page.stain is some(stain) and stain.liquid is :coffee {
    "{name} is {condition_of_bookmark(bookmark)} {origin(stain, page.number)}."
  } else {
    "{name} is where someone gave up."
  }
}

fn origin(stain: Stain, number: PageNumber) -> Text {
  "{stain.liquid.name} from {if stain.source < number { "an earlier" } else { "a later" }} page"
}
