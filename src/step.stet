// The steps of reasoning that a hint can take. This module sees the book, and never its answer.
part proofs/step

import ./answer { Answer, Place, Reader, all_places }
import ./book { Book, BookmarkPages, Note, Page, PageNumber, Stain, explains }
import ./furthest_note { FurthestNote }
import ./in_coffee { InCoffee }
import ./proofs/layout
import ./worksheet { Mark, Worksheet }

pub type Step =
  | bend(page: PageNumber, later: Reader, earlier: Reader)
  | ink(page: PageNumber, Note, Stain)
  | furthest_note(FurthestNote)
  | chain(first: Reader, middle: Reader, last: Reader)
  | one_owner(owner: Reader, Place)
  | one_bookmark(owner: Reader, Place)
  | only_owner_left(owner: Reader, Place)
  | only_bookmark_left(owner: Reader, Place)
  | own_coffee(InCoffee)
  | rules_out(Reader, InCoffee)
  | places_owner(owner: Reader, InCoffee)

// The page of its clue. A step that only combines marks has none.
pub fn Step.page(self) -> PageNumber? {
  match self {
    :bend(page, _, _) | :ink(page, _, _) => page
    :furthest_note(note) => note.page
    :own_coffee(found) | :rules_out(_, found) | :places_owner(_, found) => found.page
    :chain(_, _, _) | :one_owner(_, _) | :one_bookmark(_, _) => none
    :only_owner_left(_, _) | :only_bookmark_left(_, _) => none
  }
}

// The marks that it rests on.
pub fn Step.premises(self) -> List<Mark> {
  match self {
    :bend(_, _, _) | :ink(_, _, _) | :furthest_note(_) | :own_coffee(_) => []
    :chain(first, middle, last) => [before(first, middle, true), before(middle, last, true)]
    :one_owner(owner, place) | :one_bookmark(owner, place) => [owns(owner, place, true)]
    :only_owner_left(owner, place) => nobody_else_owns(owner, place)
    :only_bookmark_left(owner, place) => owns_no_other(owner, place)
    :rules_out(reader, found) => [
      before(reader, found.stain.spiller, not found.bookmark.is_stained),
    ]
    :places_owner(owner, found) => [owns(owner, found.bookmark.place, true)]
  }
}

// The marks that follow from its page and its premises.
pub fn Step.conclusions(self, bookmarks: BookmarkPages) -> List<Mark> {
  match self {
    :bend(_, later, earlier) => [before(earlier, later, true)]
    :ink(_, note, stain) => [before(note.writer, stain.spiller, note.is_soaked)]
    :furthest_note(note) => {
      passed = all_places.filter(place => bookmarks[place] < note.page)
      passed.map(place => owns(note.writer, place, false))
    }
    :chain(first, _, last) => [before(first, last, true)]
    :one_owner(owner, place) => nobody_else_owns(owner, place)
    :one_bookmark(owner, place) => owns_no_other(owner, place)
    :only_owner_left(owner, place) | :only_bookmark_left(owner, place) => [owns(owner, place, true)]
    :own_coffee(found) => [owns(found.stain.spiller, found.bookmark.place, false)]
    :rules_out(reader, found) => [owns(reader, found.bookmark.place, false)]
    :places_owner(owner, found) => [before(owner, found.stain.spiller, found.bookmark.is_stained)]
  }
}

fn before(first: Reader, second: Reader, is_yes: Bool) -> Mark {
  Mark { square: :order(first, second), is_yes }
}

fn owns(owner: Reader, place: Place, is_yes: Bool) -> Mark {
  Mark { square: :bookmark(owner, place), is_yes }
}

fn nobody_else_owns(owner: Reader, place: Place) -> List<Mark> {
  claim every other: Reader {
    if other != owner { result.has(owns(other, place, false)) }
  }

  claim every mark in result {
    mark.square is :bookmark(other, _) and other != owner and mark == owns(other, place, false)
  }

  Reader.all.filter(other => other != owner).map(other => owns(other, place, false))
}

fn owns_no_other(owner: Reader, place: Place) -> List<Mark> {
  claim every other: Place {
    if other != place { result.has(owns(owner, other, false)) }
  }

  claim every mark in result {
    mark.square is :bookmark(_, other) and other != place and mark == owns(owner, other, false)
  }

  all_places.filter(other => other != place).map(other => owns(owner, other, false))
}

// The conclusions whose squares are still empty.
pub fn Step.fills(self, marked: Worksheet, bookmarks: BookmarkPages) -> List<Mark> {
  @conclusions(bookmarks).filter(mark => marked.can_fill(mark.square))
}

// The book has what the step says that it has.
pub spec fn Step.is_shown_by(self, returned: Book) -> Bool {
  match self {
    :bend(page, later, earlier) => {
      notes = returned.page(page).notes
      notes.size == 2 and notes[0].writer == earlier and notes[1].writer == later
    }
    :ink(page, note, stain) => {
      notes = returned.page(page).notes
      notes.size == 1 and notes[0] == note and returned.page(page).stain == stain
    }
    :furthest_note(note) => note.is_shown_by(returned)
    :own_coffee(found) => found.is_shown_by(returned) and found.bookmark.is_stained
    :rules_out(_, found) | :places_owner(_, found) => found.is_shown_by(returned)
    else => true
  }
}

// The answer agrees with its page and its premises, whatever the rest of the book says.
pub spec fn Step.allows(self, guess: Answer, returned: Book) -> Bool {
  @premises().all(mark => mark.agrees_with(guess))
    and if @page() is some(number) { explains(guess, returned.page(number), returned.bookmarks) }
}

pub fn Step.can_be_taken(self, marked: Worksheet, bookmarks: BookmarkPages) -> Bool {
  @premises().all(mark => marked.has(mark)) and not @fills(marked, bookmarks).is_empty()
}

pub spec fn has_none_left(returned: Book, marked: Worksheet) -> Bool {
  every step: Step {
    not (step.is_shown_by(returned) and step.can_be_taken(marked, returned.bookmarks))
  }
}

pub fn next(returned: Book, marked: Worksheet) -> Step? {
  proved require layout.is_sound(returned)
  claim if result is none { has_none_left(returned, marked) }
  claim if result is some(step) {
    step.is_shown_by(returned) and step.can_be_taken(marked, returned.bookmarks)
  }

  all_steps(returned).first_where(step => step.can_be_taken(marked, returned.bookmarks))
}

// They're in the order that hints prefer: by kind, and then by page.
fn all_steps(returned: Book) -> List<Step> {
  proved require layout.is_sound(returned)
  claim every step in result { step.is_shown_by(returned) }
  claim every step: Step {
    if step.is_shown_by(returned) { result.has(step) }
  }

  notes = from_notes(returned) + from_furthest_notes(returned)
  combining = from_chains() + from_owners()
  coffee = from_coffee(returned)

  // These steps keep the proof quick.
  prove every step: Step {
    if step is :bend(_, _, _) | :ink(_, _, _) | :furthest_note(_) and step.is_shown_by(returned) {
      notes.has(step)
    }
  }

  prove every step: Step {
    if step.page() is none { combining.has(step) }
  }

  prove every step: Step {
    if step.is_shown_by(returned) { notes.has(step) or combining.has(step) or coffee.has(step) }
  }

  notes + combining + coffee
}

fn from_notes(returned: Book) -> List<Step> {
  proved require layout.is_sound(returned)
  claim every step in result { step.is_shown_by(returned) }
  claim every step: Step {
    if step is :bend(_, _, _) | :ink(_, _, _) and step.is_shown_by(returned) { result.has(step) }
  }

  returned.pages.filter_map(notes_on)
}

// An apology gives a step too, but that's about the diagonal, and so never fills a square.
fn notes_on(page: Page) -> Step? {
  match (page.notes[..], page.stain) {
    ([note], some(stain)) => :ink(page.number, note, stain)
    ([earlier, later], _) => :bend(page.number, later.writer, earlier.writer)
    else => none
  }
}

fn from_furthest_notes(returned: Book) -> List<Step> {
  proved require layout.is_sound(returned)
  claim every step in result { step.is_shown_by(returned) }
  claim every step: Step {
    if step is :furthest_note(_) and step.is_shown_by(returned) { result.has(step) }
  }

  furthest = Reader.all.filter_map(writer => FurthestNote.by(writer, returned))
  prove every note in furthest { note.is_shown_by(returned) }
  prove every note: FurthestNote {
    if note.is_shown_by(returned) {
      furthest_on(returned.page(note.page), furthest).has(:furthest_note(note))
    }
  } by {
    prove FurthestNote.by(note.writer, returned) == note
    prove furthest.has(note)
  }

  returned.pages.flat_map(page => furthest_on(page, furthest))
}

// Two that share a page come in the order that they were written.
fn furthest_on(page: Page, furthest: [FurthestNote]) -> List<Step> {
  claim every step in result { step is :furthest_note(note) and furthest.has(note) }
  claim every note in furthest {
    if note.page == page.number and page.has_note_by(note.writer) {
      result.has(:furthest_note(note))
    }
  }

  page.notes
    .map(note => FurthestNote { writer: note.writer, page: page.number })
    .filter(note => furthest.has(note))
    .map(note => Step.furthest_note(note))
}

fn from_chains() -> List<Step> {
  claim every step in result { step.page() is none }
  claim every step: Step {
    if step is :chain(_, _, _) { result.has(step) }
  }

  Reader.all.flat_map(first => {
    Reader.all.flat_map(middle => Reader.all.map(last => Step.chain(first, middle, last)))
  })
}

fn from_owners() -> List<Step> {
  claim every step in result { step.page() is none }
  claim every step: Step {
    if step.page() is none and step is not :chain(_, _, _) { result.has(step) }
  }

  steps = Reader.all.flat_map(owner => all_places.flat_map(place => about_owning(owner, place)))
  prove every owner: Reader {
    every place: Place {
      every step in about_owning(owner, place) { steps.has(step) }
    }
  } by {
    prove Reader.all[Int(owner)] == owner and all_places[place] == place
    prove all_places.flat_map(other => about_owning(owner, other)).has(step)
  }

  prove every step: Step {
    if step.page() is none and step is not :chain(_, _, _) { steps.has(step) }
  } by {
    if step is :one_owner(owner, place)
        | :one_bookmark(owner, place)
        | :only_owner_left(owner, place)
        | :only_bookmark_left(owner, place) {
      prove about_owning(owner, place).has(step)
    }
  }

  steps
}

fn about_owning(owner: Reader, place: Place) -> List<Step> {
  [
    :one_owner(owner, place),
    :one_bookmark(owner, place),
    :only_owner_left(owner, place),
    :only_bookmark_left(owner, place),
  ]
}

fn from_coffee(returned: Book) -> List<Step> {
  proved require layout.is_sound(returned)
  claim every step in result { step.is_shown_by(returned) }
  claim every step: Step {
    if step is :own_coffee(_) | :rules_out(_, _) | :places_owner(_, _)
        and step.is_shown_by(returned) {
      result.has(step)
    }
  } by {
    if step.page() is some(number) { prove coffee_on(returned.page(number)).has(step) }
  }

  proof layout.pages_know_their_numbers(returned)
  returned.pages.flat_map(coffee_on)
}

fn coffee_on(page: Page) -> List<Step> {
  found = InCoffee.on(page) else return []
  own: List<Step> = if found.bookmark.is_stained { [:own_coffee(found)] } else { [] }
  own
    + Reader.all.map(reader => Step.rules_out(reader, found))
    + Reader.all.map(owner => Step.places_owner(owner, found))
}
