// Says what a hint did, and why.
import ./answer { Place, Reader }
import ./book { BookmarkPages }
import ./hint { Hint }
import ./in_coffee { InCoffee }
import ./phrases { look_of_bookmark, look_of_note, series }
import ./step { Step }
import ./worksheet { Mark }

// A hint cites the apology, since that's how she can tell whose stain it is.
const spill_verb = "owns up to"

pub fn of(given: Hint, bookmarks: BookmarkPages) -> Text {
  match given {
    :correction(erased) =>
      "You had marked that {statement([erased])}. That's untrue, so it's erased."
    :step(taken, fills) => {
      var sentences = List<Text>()
      if on_the_page(taken, fills, bookmarks) is some(seen) { sentences.push("{seen}.") }
      premises = taken.premises()
      if not premises.is_empty() { sentences.push("It's marked that {statement(premises)}.") }
      if rule_of(taken) is some(rule) { sentences.push("{rule}.") }
      sentences.push("So {statement(fills)}.")
      sentences.join(" ")
    }
    :finished => "The worksheet is full, and every mark is true. Now fill in the card."
  }
}

fn on_the_page(taken: Step, fills: [Mark], bookmarks: BookmarkPages) -> Text? {
  match taken {
    :bend(page, later, earlier) =>
      "{later.title}'s note on page {page} bends around {earlier.title}'s"
    :ink(page, note, stain) =>
      "{note.writer.title}'s note on page {page} is {look_of_note(note, stain, spill_verb)}"
    :furthest_note(note) => {
      passed = places_in(fills).map(place => "bookmark {place + 1} on page {bookmarks[place]}")
      "{note.writer.title} wrote on page {note.page}, beyond {series(passed, "and")}"
    }
    :own_coffee(found) | :rules_out(_, found) | :places_owner(_, found) => name_and_look(found)
    :chain(_, _, _) | :one_owner(_, _) | :one_bookmark(_, _) => none
    :only_owner_left(_, _) | :only_bookmark_left(_, _) => none
  }
}

fn name_and_look(found: InCoffee) -> Text {
  name = "Bookmark {found.bookmark.place + 1} on page {found.page}"
  "{name} is {look_of_bookmark(found, spill_verb)}"
}

fn rule_of(taken: Step) -> Str? {
  match taken {
    :bend(_, _, _) => "A later note bends around an earlier one"
    :ink(_, note, _) if note.is_soaked => "A spill spoils only the ink that's already there"
    :ink(_, _, _) => "A spill spoils all of the ink that earlier borrowers left"
    :furthest_note(_) => "Nobody wrote beyond their own bookmark"
    :chain(_, _, _) => none
    :one_owner(_, _) | :only_owner_left(_, _) => "Each bookmark has one owner"
    :one_bookmark(_, _) | :only_bookmark_left(_, _) => "Each borrower left one bookmark"
    :own_coffee(_) => "A bookmark goes in last, so nobody's coffee stains their own"
    :rules_out(_, found) | :places_owner(_, found) => {
      if found.bookmark.is_stained {
        "Coffee stains only the bookmarks that earlier borrowers left"
      } else {
        "Coffee stains any bookmark that an earlier borrower left"
      }
    }
  }
}

// Several noes in one row or column of the bookmark grid are said at once.
fn statement(marks: [Mark]) -> Text {
  if marks.size > 1 and marks[0].square is :bookmark(owner, place) {
    owners = owners_in(marks)
    if owners.all(other => other == owner) {
      numbers = places_in(marks).map(other => "{other + 1}")
      return "bookmarks {series(numbers, "and")} aren't {owner.title}'s"
    }

    return "bookmark {place + 1} isn't {series(owners.map(other => "{other.title}'s"), "or")}"
  }

  series(marks.map(statement_of), "and")
}

fn statement_of(mark: Mark) -> Text {
  match mark.square {
    :order(first, second) if mark.is_yes => "{first.title} came before {second.title}"
    :order(first, second) => "{second.title} came before {first.title}"
    :bookmark(owner, place) =>
      "bookmark {place + 1} {if mark.is_yes { "is" } else { "isn't" }} {owner.title}'s"
  }
}

fn owners_in(marks: [Mark]) -> List<Reader> {
  marks.filter_map(mark => if mark.square is :bookmark(owner, _) { owner } else { none })
}

fn places_in(marks: [Mark]) -> List<Place> {
  marks.filter_map(mark => if mark.square is :bookmark(_, place) { place } else { none })
}
