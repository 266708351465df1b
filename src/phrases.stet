// The pieces of sentences that captions, hints and rebuttals share.
import ./book { Bookmark, Liquid, Note, Stain }
import ./in_coffee { InCoffee }

// Joins one or more items, as in "Ada, Bram or Cleo".
pub fn series(items: [Text], conjunction: Str) -> Text {
  last = items.size - 1
  if last == 0 { items[0] } else { "{items[..last].join(", ")} {conjunction} {items[last]}" }
}

pub fn condition_of_note(note: Note, liquid: Liquid) -> Str {
  if not note.is_soaked { return "sharp, on top of" }
  match liquid {
    :coffee => "browned by"
    :seawater => "blurred by"
  }
}

pub fn condition_of_bookmark(bookmark: Bookmark) -> Str {
  if bookmark.is_stained { "stained by" } else { "clean, on top of" }
}

// As in "browned by the coffee that Ada spilled on page 9", if `verb` is "spilled".
pub fn look_of_note(note: Note, stain: Stain, verb: Str) -> Text {
  "{condition_of_note(note, stain.liquid)} {spill(stain, verb)}"
}

pub fn look_of_bookmark(found: InCoffee, verb: Str) -> Text {
  "{condition_of_bookmark(found.bookmark)} {spill(found.stain, verb)}"
}

fn spill(stain: Stain, verb: Str) -> Text {
  "the {stain.liquid.name} that {stain.spiller.title} {verb} on page {stain.source}"
}
