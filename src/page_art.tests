import ./answer { Reader }
import ./book { Liquid, Stain }
import ./invent { BookNumber }
import ./keepsake { Keepsake }
import ./legibility { check_marks, clear_rows, note_width, plain_rows }
import ./line_breaks { wrap }
import ./voices

fn check_every_page(borrowed: Volume) {
  for page in borrowed.puzzle.book.pages {
    check_marks(page, plain_rows(draw(borrowed, page.number)))
  }
}

// Page 128 of books 55 and 172 has a blot so large that only a few dots of its rim are on the page.
test "every mark shows without color, and only on its own page" {
  check_every_page(Volume.new(each(1, 2, 3, 4, 55, 172)))
}

test "the marks of any book show without color" (number: BookNumber) {
  set_time_limit(120s)
  borrowed = Volume.new(number)
  for page in borrowed.puzzle.book.pages {
    if page.stain is none and not page.has_note_or_bookmark() { continue }
    check_marks(page, plain_rows(draw(borrowed, page.number)))
  }
}

// The tests below try each kind of mark wherever it can be, so they don't depend on a book.

// A page with a letter wherever there could be print or a bookmark, since those hide a rim.
fn crowded_page(has_room_for_bookmark: Bool) -> Sheet {
  var art = Sheet.new(width, clear_rows)
  art.touch_all((x, y, edit cell) => {
    is_print = print_left <= x < print_left + novel.line_width and (y == 2 or y >= print_top)
    is_bookmark = has_room_for_bookmark and (x - note_art.middle_column).abs() <= 5 and y <= 13
    if y == 0 or is_print or is_bookmark { cell.glyph = '#' }
  })

  art
}

// A blot's outline depends on where the spill landed, and its size on how far this page is from it.
test "some of a blot's rim shows, whatever is printed on the page" {
  set_time_limit(120s)
  (liquid, reach) =
    each((Liquid.seawater, 3), (:seawater, 4), (:coffee, 5), (:coffee, 6), (:coffee, 7))
  distance = each(0..=reach)
  crowded = crowded_page(distance > 0)
  for source in 1..=book.page_count - distance {
    page = Page { number: source + distance, stain: Stain { liquid, source, reach, spiller: :ada } }
    var art = copy crowded, rim = 0
    (blot_on(page) else panic("it has a stain")).soak_paper(edit art)
    art.touch_all((_, _, edit cell) => {
      if cell.glyph is '·' | '~' { rim += 1 }
    })

    expect rim >= 2
  }
}

test "the smallest blot shows on any bookmark" {
  keepsake = each(Keepsake.all)
  for source in 1..=book.page_count - 1 {
    page = Page {
      number: source + 1,
      stain: Stain { liquid: :coffee, source, reach: 1, spiller: :ada },
    }

    var art = Sheet.new(width, clear_rows)
    keepsake.draw(edit art, 6, note_art.middle_column, blot_on(page))
    var soaked = 0
    art.touch_all((_, _, edit cell) => {
      if cell.glyph == '░' { soaked += 1 }
    })

    expect soaked >= 10
  }
}

test "any reply fits around any remark, on any row" {
  set_time_limit(120s)
  writer = each(Reader.all)
  remarks = Reader.all.flat_map(reader => voices.of(reader).remarks)
  heights = Map.of(remarks, words => (wrap(words, note_width).size, words))
  rows = List.filled_by(book.page_count, at => middle_row(Page { number: at + 1 }))
  for reply in voices.of(writer).replies {
    for _, remark in heights {
      for row in Set.of(rows) {
        first = Handwriting { writer: :ada, words: remark }
        var art = Sheet.new(width, clear_rows)
        note_art.draw_first(edit art, first, row)
        note_art.draw_bent(edit art, Handwriting { writer, words: reply }, first, row)
        var shown = plain_rows(art)[1..].join(" ")
        for piece in ["╭", "│", "╰", "─"] { shown = shown.replace(piece, " ") }
        written = "{remark} —Ada {reply} —{writer.title}"
        expect shown.words().list().sorted() == written.words().list().sorted()
      }
    }
  }
}
