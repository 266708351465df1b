import ./answer { Answer, Ranking, Reader }
import ./book { Bookmark, Liquid, Note, Page, Stain }
import ./furthest_note { FurthestNote }
import ./in_coffee { InCoffee }
import ./invent { BookNumber }
import ./keepsake { Keepsake }
import ./legibility { check_marks, clear_rows }
import ./objection { CardObjection }
import ./order_verdict { OrderObjection }
import ./player {
  Player, beside_page, columns_of, down, keys_for, reason_on, right, screen_after, story_width, up,
}
import ./rebuttal
import ./samples { all_clues, answer_of, ranking }
import ./shortlist { Shortlist }

test "the page in view is described beside it" {
  expect screen_after(right.repeat(3)).contains("Dev wrote a note.")
}

test "a tall window shows the pages on either side" {
  var tall = Player.new(size: (120, 70))
  shown = tall.press(right)
  expect ["· 1 ·", "· 2 ·", "· 3 ·"].all(folio => shown.contains(folio))
}

// `first` and `second` are positions in the list of readers.
fn trade_places(ranking: Ranking, first: Int, second: Int) -> Ranking {
  var places = ranking.places
  places.swap(first, second)
  Ranking { places }
}

// Answers that are nearly right get past the first pages, to the bookmarks.
fn near_misses(truth: Answer) -> List<Answer> {
  var found = List<Answer>()
  for first in 0..6 {
    for second in 0..first {
      found.push(Answer { ..truth, turns: trade_places(truth.turns, first, second) })
      found.push(Answer { ..truth, stops: trade_places(truth.stops, first, second) })
    }
  }

  found
}

// Hands in a wrong answer, looks at the screen that meets it, and returns the page that's open.
fn check_rebuttal(edit she: Player, guess: Answer, rows: Int) -> Page {
  lines = she.press(keys_for(guess)).lines().map(line => copy line)
  shown = she.state.rebuttal else panic("the guess is wrong")
  page = she.state.volume.puzzle.book.page(shown.page)
  top = 1 + (rows - 2 - page_art.height) / 2
  on_page = lines[top..top + page_art.height].map(line => columns_of(line, 0, page_art.width))
  check_marks(page, on_page[..clear_rows])

  banner_top = on_page.find_where(line => line.contains("NOT SO.")) else panic("it has a banner")
  expect banner_top >= clear_rows
  expect on_page[banner_top..].map(line => line.trim()).join(" ") == "NOT SO. {shown.text}"
  page
}

test "a rebuttal is shown in full, and leaves the notes, the stain and the bookmark in view" {
  set_time_limit(120s)
  rows = each(24, 25, 40)
  var she = Player.new(each(1, 55, 172), (80, rows)), met = List<Page>()
  for guess in near_misses(she.state.volume.puzzle.truth) {
    met.push(check_rebuttal(edit she, guess, rows))
  }

  expect met.any(page => page.bookmark is not none) and met.any(page => page.stain is not none)
}

test "any book's rebuttal leaves its marks in view" (number: BookNumber, choice: u8) {
  var she = Player.new(number)
  guesses = near_misses(she.state.volume.puzzle.truth)
  _ = check_rebuttal(edit she, guesses[choice % guesses.size], 24)
}

type TallRows = Int where 24 <= it <= 100
type ScrollSteps = Int where -30 <= it <= 30

// Her twin has the same card and looks at the same place, but hasn't handed it in.
test "in any window, however it's scrolled, a rebuttal covers only the foot of its own page" (
  rows: TallRows,
  steps: ScrollSteps,
  choice: u8,
) {
  set_time_limit(120s)
  var she = Player.new(1, (80, rows)), twin = Player.new(1, (80, rows))
  guesses = near_misses(she.state.volume.puzzle.truth)
  typed = keys_for(guesses[choice % guesses.size])
  _ = she.press(typed)
  _ = twin.press(typed.replace("\r", "\t"))
  twin.state.open_at(she.state.page_number())

  opened_at = she.state.scroll
  scrolling = (if steps < 0 { up } else { down }).repeat(steps.abs())
  (hers, plain) = (she.press(scrolling), twin.press(scrolling))
  top = 1 + (rows - 2 - page_art.height) / 2 + opened_at - she.state.scroll
  for row, line in hers.lines() {
    unmarked = plain.lines()[row]
    expect line == unmarked or clear_rows <= row - top < page_art.height
    expect beside_page(line) == beside_page(unmarked)
  }
}

test "in a tall window, the banner is on the page that it speaks of, and not on the next" {
  var she = Player.new(1, (80, 70))
  shown = she.press("\tbfacde356124\r")
  (above, below) = shown.cut_text("NOT SO. You had Cleo giving up on page 42")
  expect above.contains("—Cleo") and below?.contains("· 45 ·") == true
}

fn check_banner_is_low(shown: Rebuttal) {
  var art = Sheet.new(page_art.width, page_art.height)
  add_banner(edit art, shown)
  expect legibility.plain_rows(art).first_items(clear_rows).all(row => row.is_blank())
}

test "no rebuttal's banner reaches the rows that hold the marks" {
  (reader, spiller) = (each(Reader.all), each(Reader.all))
  stain = Stain { liquid: each(Liquid.all), source: 239, reach: 1, spiller }
  is_marked = each(true, false)
  found = InCoffee { page: 238, bookmark: Bookmark { place: 0, is_stained: is_marked }, stain }
  reasons: List<CardObjection> = [
    :wrote_beyond(reader),
    :notes(:bends(reader, spiller)),
    :notes(:ink(Note { writer: reader, is_soaked: is_marked }, stain)),
    :bookmark(reader, found),
  ]
  for reason in reasons {
    for order in ["abcdef", "fedcba"] {
      guess = answer_of(order, order)
      text = rebuttal.against_card(reason, guess, [234, 235, 236, 237, 238, 239])
      check_banner_is_low(Rebuttal { page: 238, text })

      // A bookmark has other words when it's against an order alone.
      if reason is :bookmark(_, _) {
        alone = rebuttal.against_order(:spiller_first(found), guess.turns)
        check_banner_is_low(Rebuttal { page: 238, text: alone })
      }
    }
  }
}

test "on any page, the whole reason covers no note, bookmark, caption or banner" {
  set_time_limit(120s)
  var she = Player.new(24)
  _ = she.press("\tefbacd\r")
  whole = she.state.rebuttal?.whole_reason else panic("it takes two bookmarks")
  for page in copy she.state.volume.puzzle.book.pages {
    if not page.has_note_or_bookmark() { continue }
    she.state.open_at(page.number)
    (opened, closed) = (she.press("r"), she.press("r"))
    expect reason_on(opened) == whole
    for row, line in opened.lines() {
      covered = if 1 < row <= clear_rows { story_width } else { 0 }
      expect columns_of(line, covered) == columns_of(closed.lines()[row], covered)
    }

    check_marks(
      page,
      opened.lines()[1..=page_art.height].map(line => columns_of(line, 0, page_art.width)),
    )
  }
}

// Every page has three digits, and every name but Ada's and Dev's has four letters.
test "the longest reasons and their banners fit their room" {
  (first, size) = (each(0..6), each(1, 2))
  if first + size > 6 { return }
  cast: List<Reader> = [:bram, :cleo, :edie, :fitz, :ada, :dev]
  witnesses = cast[if first == 0 { size } else { 0 }..6 - first]
  owners = Shortlist {
    first,
    last: first + size - 1,
    readers: cast[..size],
    notes: witnesses.map(writer => FurthestNote { writer, page: 200 + Int(writer) }),
  }

  coffees = [each(Reader.edie, :bram), :fitz].map(spiller => InCoffee {
    page: 238,
    bookmark: Bookmark { place: first, is_stained: spiller is :bram or each(true, false) },
    stain: Stain { liquid: :coffee, source: 239, reach: 1, spiller },
  })

  var reasons: List<OrderObjection> = [:one_bookmark(owners, coffees[1])]
  if size == 2 {
    reasons.push(:one_bookmark(owners, coffees[0]))
    reasons.push(:two_bookmarks(owners, :bram, coffees[0], coffees[1]))
  }

  turns = ranking(each("abcdef", "fedcba"))
  for reason in reasons {
    whole = rebuttal.whole_reason(reason, turns) else panic("it rests on the notes")
    text = rebuttal.against_order(reason, turns)
    check_banner_is_low(Rebuttal { page: 238, text, whole_reason: whole })

    var slip = Sheet.new(page_art.width, page_art.height)
    add_reason(edit slip, whole)
    expect legibility.plain_rows(slip)[clear_rows..].all(row => row.is_blank())
  }
}

// There are six rows between the page's number and "In your notebook", and a notebook's line is 75
// wide.
test "every caption fits beside the page, and on a line of the notebook" {
  keepsakes = List.filled(6, each(Keepsake.all))
  for told in all_clues() {
    caption = captions.put_in_words(told, keepsakes) else panic("it has marks")
    lines = wrap(caption, side_width)
    expect lines.size <= 6 and lines.all(line => side_left + line.char_count() <= 80)
    expect caption.char_count() <= 75
  }
}
