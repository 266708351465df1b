import ./book { Liquid }
import ./samples { sample_history, unmarked_history }

test "the later note bends around the earlier one" {
  expect sample_history().book().page(5).notes == [Note { writer: :cleo }, Note { writer: :ada }]
}

test "seawater blurs only the ink that was already there" {
  returned = sample_history().book()
  expect returned.page(13).notes == [Note { writer: :ada, is_soaked: true }]
  expect returned.page(15).notes == [Note { writer: :fitz }]
  expect returned.page(17).notes == [Note { writer: :bram }]
}

test "coffee soaks through the neighboring pages, and the bookmark among them" {
  returned = sample_history().book()
  soaked = returned.pages.filter(page => page.stain is some(stain) and stain.liquid is :coffee)
  expect soaked.map(page => page.number) == [28, 29, 30, 31, 32, 33, 34, 35, 36, 37, 38]
  expect returned.page(30).bookmark == Bookmark { place: 0, is_stained: true }
}

test "nobody writes or spills beyond their bookmark" {
  var summer = unmarked_history()
  expect summer.write(:bram, 29) and not summer.write(:bram, 31)
  expect not summer.spill(Stain { liquid: :coffee, source: 61, reach: 2, spiller: :ada })
}

test "a full margin takes no more notes, and stains don't overlap" {
  var summer = sample_history()
  expect not summer.write(:edie, each(5, 13, 15, 30))
  expect not summer.spill(Stain { liquid: :coffee, source: 20, reach: 2, spiller: :ada })
  expect summer.spill(Stain { liquid: :coffee, source: 21, reach: 2, spiller: :ada })
}

// A model that lends the book out six times, and lets each reader mark whatever is in it by then.
fn lend_out(summer: History) -> List<Page> {
  var pages = List.filled_by(page_count, index => Page { number: index + 1 })
  for turn in 0..6 {
    reader = summer.truth.turns.reader_at(turn)
    for spill in summer.spills.filter(spill => spill.spiller == reader) {
      for number in max(spill.source - spill.reach, 1)..=min(spill.source + spill.reach, 240) {
        edit page = pages[number - 1]
        page.stain = spill
        for edit note in page.notes { note.is_soaked = true }
        if edit page.bookmark is some(bookmark) { bookmark.is_stained = spill.liquid is :coffee }
      }
    }

    for jotting in summer.jottings.filter(jotting => jotting.writer == reader) {
      pages[jotting.page - 1].notes.push(Note { writer: reader })
    }

    place = summer.truth.stops.place_of(reader)
    pages[summer.bookmarks[place] - 1].bookmark = Bookmark { place }
  }

  pages
}

// The pages are few, so that marks often meet.
type EarlyPage = Int where 1 <= it <= 24
type ShortReach = Int where 0 <= it <= 4

test "the book is what six loans in a row would leave" (
  truth: Answer,
  spills: List<(Liquid, EarlyPage, ShortReach, Reader)>,
  notes: List<(Reader, EarlyPage)>,
) {
  var summer = History.new(truth, [3, 7, 11, 15, 19, 23])
  for (liquid, source, reach, spiller) in spills {
    _ = summer.spill(Stain { liquid, source, reach, spiller })
  }

  for (writer, page) in notes { _ = summer.write(writer, page) }
  expect summer.book().pages == lend_out(summer)
}
