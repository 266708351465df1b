// Says why a page contradicts the player's answer.
import ./answer { Answer, Ranking, Reader }
import ./book { BookmarkPages }
import ./furthest_note { FurthestNote }
import ./in_coffee { InCoffee }
import ./objection { CardObjection, NoteObjection }
import ./order_verdict { OrderObjection }
import ./phrases { look_of_bookmark, look_of_note, series }
import ./shortlist { Shortlist }

const spill_verb = "spilled"
const number_words = ["two", "three", "four", "five"]

// The banner for a full card.
pub fn against_card(reason: CardObjection, guess: Answer, bookmarks: BookmarkPages) -> Text {
  match reason {
    :notes(objected) => from_notes(objected, guess.turns)
    :wrote_beyond(writer) => {
      stop = bookmarks[guess.stops.place_of(writer)]
      "You had {writer.title} giving up on page {stop}, but {writer.title} wrote on this one."
    }
    :bookmark(owner, found) => {
      (spiller, fact) = (found.stain.spiller, "it's {look_of(found)}")
      if owner == spiller {
        "You gave this bookmark to {owner.title}, but {fact}, and a bookmark goes in last."
      } else {
        placing = relative_to(guess.turns, owner, spiller)
        "You gave this bookmark to {owner.title} and put {owner.title} {placing}, but {fact}."
      }
    }
  }
}

// The banner for an order that's handed in alone.
pub fn against_order(reason: OrderObjection, turns: Ranking) -> Text {
  match reason {
    :notes(objected) => from_notes(objected, turns)
    :spiller_first(found) => {
      placing = "{found.stain.spiller.title} before whoever left this bookmark"
      "You put {placing}, but it's {look_of(found)}."
    }
    :one_bookmark(owners, _) => {
      upshot = if owners.readers[..] is [owner] { "{owner.title} can't" } else { "neither can" }
      "The notes make this bookmark {whose(owners, "or")}, but in your order {upshot} have left it."
    }
    :two_bookmarks(_, reader, first, last) => {
      gift = "The notes give {reader.title} the bookmark on page {first.page} or {last.page}"
      "{gift}, but in your order {reader.title} can have left neither."
    }
  }
}

// Returns none if the banner says it all.
pub fn whole_reason(reason: OrderObjection, turns: Ranking) -> Text? {
  match reason {
    :notes(_) | :spiller_first(_) => none
    :one_bookmark(owners, found) => {
      owning = "The bookmark on page {found.page} is {whose(owners, "or")}"
      "{owning}, since {evidence(owners)}. {against_everyone(owners.readers, found, turns)}"
    }
    :two_bookmarks(owners, reader, first, last) => {
      owning = "The bookmarks on pages {first.page} and {last.page} are {whose(owners, "and")}"
      placing = against_both(reader, [first, last], turns)
      "{owning}, one way round or the other, since {evidence(owners)}. {placing}"
    }
  }
}

fn from_notes(reason: NoteObjection, turns: Ranking) -> Text {
  match reason {
    :bends(later, earlier) => {
      fact = "{later.title}'s note bends around {earlier.title}'s"
      "You put {later.title} {relative_to(turns, later, earlier)}, but {fact}."
    }
    :ink(note, stain) => {
      fact = "{note.writer.title}'s note is {look_of_note(note, stain, spill_verb)}"
      "You put {note.writer.title} {relative_to(turns, note.writer, stain.spiller)}, but {fact}."
    }
  }
}

fn whose(owners: Shortlist, conjunction: Str) -> Text {
  series(owners.readers.map(reader => "{reader.title}'s"), conjunction)
}

fn evidence(owners: Shortlist) -> Text {
  own = owners.notes.filter(note => owners.readers.has(note.writer))
  later = owners.notes.filter(note => not own.has(note)).sorted_by(note => note.page)
  var clauses = List<Text>()
  if not own.is_empty() {
    clauses.push("{if own[..] is [note] { note.writer.title } else { "they" }} {wrote_on(own)}")
  }

  if not later.is_empty() {
    bookmarks = if later.size == 1 {
      "the last bookmark goes"
    } else {
      "the {number_words[later.size - 2]} later bookmarks go"
    }

    writers = series(later.map(note => copy note.writer.title), "and")
    clauses.push("{bookmarks} to {writers}, who {wrote_on(later)}")
  }

  clauses.join(", and ")
}

// Two people's furthest notes can share a page.
fn wrote_on(notes: [FurthestNote]) -> Text {
  var pages = notes.map(note => "{note.page}")
  pages.dedup()
  "wrote on {if pages.size == 1 { "page" } else { "pages" }} {series(pages, "and")}"
}

fn against_everyone(readers: [Reader], found: InCoffee, turns: Ranking) -> Text {
  others = readers.filter(reader => reader != found.stain.spiller)
  names = series(others.map(reader => copy reader.title), "and")
  placing = "{names} {relative_to(turns, others[0], found.stain.spiller)}"
  if others.size < readers.size {
    // The spiller is on the shortlist. This doesn't strike them off it, which is hers to work out.
    upshot = "so in your order it would be clean whichever of them left it"
    "You put {placing}, and a bookmark goes in last, {upshot}. But it's {look_of(found)}."
  } else {
    "You put {if others.size > 1 { "both " } else { "" }}{placing}, but it's {look_of(found)}."
  }
}

fn against_both(reader: Reader, both: [InCoffee], turns: Ranking) -> Text {
  others = both.map(found => found.stain.spiller).filter(spiller => spiller != reader)
  placing = series(others.map(spiller => relative_to(turns, reader, spiller)), "and")
  rule = if others.size < both.size { ", and a bookmark goes in last" } else { "" }
  facts = both.map(found => "page {found.page}'s is {look_of(found)}").join(", and ")
  "You put {reader.title} {placing}{rule}. But {facts}. So {reader.title} can have left neither."
}

fn look_of(found: InCoffee) -> Text { look_of_bookmark(found, spill_verb) }

fn relative_to(turns: Ranking, reader: Reader, other: Reader) -> Text {
  "{if turns.is_before(reader, other) { "before" } else { "after" }} {other.title}"
}
