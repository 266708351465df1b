// Works out from the captions which hint is due, by the rules in NOTES.md. It calls none of the
// game's own reasoning, and it knows a hint only by its words and by the squares that it changed.
import random
import ./answer { Reader, all_places }
import ./captions { of_page }
import ./hint
import ./hint_words
import ./invent { BookNumber }
import ./line_breaks { wrap }
import ./volume { Volume }
import ./worksheet { Cursor, Worksheet }

type Kind = notes | furthest_note | marks | coffee

// `pages` has the clue's page, and then any others that the hint has to name.
data Due { kind: Kind, pages: List<Int> }

// It has a caption for each page from 1.
data Tutor { captions: List<Text> }

fn names_in(caption: Str) -> List<Reader> {
  caption.words()
    .filter_map(word => Reader.all.first_where(reader => word.starts_with(reader.title)))
}

fn Tutor.pages_where(self, test_caption: fn(Text) -> Bool) -> List<Int> {
  List.filled_by(240, at => at + 1).filter(page => test_caption(@captions[page - 1]))
}

// Returns the page of the apology for this page's stain, and who wrote it.
fn Tutor.apology_for(self, page: Int) -> (Int, Reader) {
  apologies = @pages_where(caption => caption.contains("owns up"))
  found = if @captions[page - 1].contains("a later page") {
    apologies.first_where(other => other > page)
  } else {
    apologies.last_where(other => other < page)
  }

  source = found else panic("somebody owns up to every stain")
  (source, names_in(@captions[source - 1])[0])
}

fn Tutor.from_notes(self, marked: Worksheet) -> Due? {
  for page in @pages_where(caption => caption.contains("'s note")) {
    names = names_in(@captions[page - 1])
    if names.size == 2 {
      if marked.at(:order(names[0], names[1])) is none {
        return Due { kind: :notes, pages: [page] }
      }
    } else {
      (source, spiller) = @apology_for(page)
      if marked.at(:order(names[0], spiller)) is none {
        return Due { kind: :notes, pages: [page, source] }
      }
    }
  }

  none
}

fn Tutor.from_furthest_notes(self, marked: Worksheet) -> Due? {
  bookmarks = @pages_where(caption => caption.contains("["))
  useful = Reader.all.filter_map(reader => {
    furthest = try @pages_where(caption => caption.contains(reader.title)).last()
    is_useful = all_places.any(place => {
      bookmarks[place] < furthest and marked.at(:bookmark(reader, place)) is none
    })

    if is_useful { furthest } else { none }
  })

  Due { kind: :furthest_note, pages: [try useful.min()] }
}

fn from_marks(marked: Worksheet) -> Due? {
  has_chain = Reader.all.any(a => Reader.all.any(b => Reader.all.any(c => {
    marked.at(:order(a, b)) == true
      and marked.at(:order(b, c)) == true
      and marked.at(:order(a, c)) is none
  })))

  rows = Reader.all.map(owner => all_places.map(place => marked.at(:bookmark(owner, place))))
  columns = all_places.map(place => rows.map(row => row[place]))
  has_line = (rows + columns).any(line => {
    line.has(none) and (line.has(true) or line.count(mark => mark == false) == 5)
  })

  if has_chain or has_line { Due { kind: :marks, pages: [] } } else { none }
}

fn Tutor.from_coffee(self, marked: Worksheet) -> Due? {
  for place, page in @pages_where(caption => caption.contains("[")) {
    if not @captions[page - 1].contains("coffee") { continue }
    is_stained = @captions[page - 1].contains("stained")
    (source, spiller) = @apology_for(page)
    for reader in Reader.all {
      owns = marked.at(:bookmark(reader, place))
      is_earlier = if reader == spiller { false } else { marked.at(:order(reader, spiller)) }
      if (owns is none and is_earlier == (not is_stained))
          or (owns == true and is_earlier is none) {
        return Due { kind: :coffee, pages: [page, source] }
      }
    }
  }

  none
}

fn Tutor.due(self, marked: Worksheet) -> Due? {
  @from_notes(marked)
    else @from_furthest_notes(marked)
    else from_marks(marked)
    else @from_coffee(marked)
}

fn kind_of(words: Str) -> Kind {
  if words.contains("'s note on page") { return :notes }
  if words.contains("wrote on page") { return :furthest_note }
  if words.contains("coffee") { :coffee } else { :marks }
}

fn pages_in(words: Str) -> List<Int> {
  words.split_text("page ").list()[1..].filter_map(rest => rest[..rest.skip(0, digits)].to_int())
}

const digits = ascii_set("0123456789")

// A hint has this much room under the worksheet, above the line that says what Enter opens.
const hint_width = 78
const hint_rows = 5

fn check_hints(borrowed: Volume, take marked: Worksheet) {
  tutor = Tutor { captions: List.filled_by(240, at => of_page(borrowed, at + 1)) }
  loop {
    due = tutor.due(marked)
    given = hint.give(borrowed.puzzle, edit marked)
    words = hint_words.of(given, borrowed.puzzle.book.bookmarks)
    expect wrap(words, hint_width).size <= hint_rows
    expect words.contains("fill in the card") == (due is none)
    Due { kind, pages } = due else return
    expect kind_of(words) == kind and given.page() == pages.first()
    named = pages_in(words)
    expect named.first_items(pages.size) == pages
    expect kind is :furthest_note or named.size == pages.size
  }
}

test "from an empty worksheet, each hint is the one that's due, and names its pages" {
  check_hints(Volume.new(each(1..=20)), Worksheet.new())
}

type Eighths = Int where 0 <= it <= 8

test "so it is in any book, and from any true marks" (
  number: BookNumber,
  share: Eighths,
  seed: Int,
) {
  borrowed = Volume.new(number)
  var marked = Worksheet.new(), rng = random.new(seed)
  for row in 0..6 {
    for column in 0..12 {
      square = Cursor { row, column }.square()
      marked.set(
        square,
        if rng.below(8) < share { square.is_so(borrowed.puzzle.truth) } else { none },
      )
    }
  }

  check_hints(borrowed, marked)
}
