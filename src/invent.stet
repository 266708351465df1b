// Makes up a summer. This only proposes histories, and `Puzzle.of` decides whether one will do.
//
// Notes alone would make a puzzle that's solved by looking. So each summer leaves two things
// unwritten, which only the coffee on the bookmarks can settle: the order of one pair of neighbors,
// and how far one quiet reader got.
part proofs/invent

import random { Rng }
import ./answer { Answer, Place, Reader, all_places, all_rankings, reader_count }
import ./book { Book, BookmarkPages, Liquid, PageNumber, Stain }
import ./history { History, Jotting }
import ./proofs/nearly_settled { notes_nearly_settle }
import ./puzzle { Puzzle }
import ./wordings

// The same number always gives the same book.
pub type BookNumber = Int where it >= 1

const bookmark_spacing = 35
const bookmark_jitter = 9

// Two turns with the book, the earlier one first.
type TurnPair = (Place, Place)

// Pairs are drawn by position, so another order here would give every number another book.
const all_pairs: List<TurnPair> =
  all_places.flat_map(later => all_places[..later].map(earlier => (earlier, later)))

const neighbor_pairs = all_pairs.filter(((earlier, later)) => later == earlier + 1)
const other_pairs = all_pairs.filter(((earlier, later)) => later > earlier + 1)

// One pair of neighbors is left for the coffee to settle.
const neighbor_links = neighbor_pairs.size - 1

// Pairs who weren't neighbors aren't needed, but they give the player somewhere to start.
const spare_links = 5
const idle_notes_each = 2

pub fn new_puzzle(number: BookNumber) -> Puzzle {
  claim has_one_spill_each(result.book)
  claim wordings.are_enough_for(result.book)
  claim notes_nearly_settle(result)

  var rng = random.new(number)
  rankings = all_rankings()
  loop {
    truth = Answer { turns: pick(edit rng, rankings), stops: pick(edit rng, rankings) }
    summer = propose(edit rng, truth) else continue
    if not has_variety(summer.book()) { continue }
    found = Puzzle.of(summer) else continue
    if not wordings.are_enough_for(found.book) { continue }
    proof a_full_set_has_one_spill_each(found.book, summer.spills)
    proof its_book_is_nearly_settled(summer, found)
    return found
  }
}

// Each borrower spills once, three of them coffee and three seawater.
pub spec fn has_one_spill_each(returned: Book) -> Bool {
  Reader.all.count(reader => has_spilled(returned, reader, :coffee)) == 3
    and Reader.all.count(reader => has_spilled(returned, reader, :seawater)) == 3
    and every stain: Stain {
      every other: Stain {
        if returned.has_stain(stain) and returned.has_stain(other) and stain != other {
          stain.spiller != other.spiller
        }
      }
    }
}

spec fn has_spilled(returned: Book, reader: Reader, liquid: Liquid) -> Bool {
  any stain: Stain {
    returned.has_stain(stain) and stain.spiller == reader and stain.liquid == liquid
  }
}

fn pick<T: Copy>(edit rng: Rng, items: [T]) -> T { items[rng.below(items.size)] }

type Draft { summer: History, quiet_reader: Reader }

// Returns none if the marks didn't fit.
fn propose(edit rng: Rng, truth: Answer) -> History? {
  claim if result is some(summer) { is_full_set(summer.spills) }
  claim if result is some(summer) { leaves_two_things_open(summer) }

  bookmarks = scatter_bookmarks(edit rng)
  quiet_reader = truth.stops.reader_at(1 + rng.below(reader_count - 1))
  var draft = Draft { summer: History.new(truth, bookmarks), quiet_reader }
  is_whole = draft.add_spills(edit rng) and draft.add_links(edit rng) and draft.add_notes(edit rng)
  if is_whole { draft.summer } else { none }
}

fn scatter_bookmarks(edit rng: Rng) -> BookmarkPages {
  claim never panics

  var numbers: [PageNumber; reader_count] = [1; reader_count]
  for place in 0..reader_count {
    invariant every i in 0..place {
      (numbers[i] - (i + 1) * bookmark_spacing).abs() <= bookmark_jitter
    }

    numbers[place] = (place + 1) * bookmark_spacing + rng.between(-bookmark_jitter, bookmark_jitter)
  }

  numbers
}

// The last bookmark that a reader's marks go up to. It's their own, unless they're the quiet one.
fn Draft.last_marked_place(self, reader: Reader) -> Place {
  @summer.truth.stops.place_of(reader) - if reader == @quiet_reader { 1 } else { 0 }
}

fn Draft.page_limit(self, reader: Reader) -> PageNumber {
  @summer.bookmarks[@last_marked_place(reader)]
}

// Half of the readers spill coffee near a bookmark, and the others get the book splashed.
fn Draft.add_spills(edit self, edit rng: Rng) -> Bool {
  claim if result and (old @summer).spills.is_empty() { is_full_set(@summer.spills) }

  spillers = rng.sample(Reader.all, reader_count)
  for index, spiller in spillers {
    invariant if (old @summer).spills.is_empty() {
      @summer.spills.size == index and every i in 0..index {
        @summer.spills[i].spiller == spillers[i]
          and (@summer.spills[i].liquid is :coffee) == (i < 3)
      }
    }

    liquid: Liquid = if index < reader_count / 2 { :coffee } else { :seawater }
    reach = if liquid is :coffee { rng.between(5, 7) } else { rng.between(3, 4) }
    var sources = if liquid is :coffee {
      @pages_near_bookmarks()
    } else {
      pages(6, book.page_count)
    }

    sources.retain(source => source <= @page_limit(spiller))
    rng.shuffle(edit sources)
    if not @spill_at_first(sources, Stain { liquid, source: 1, reach, spiller }) { return false }
  }

  true
}

fn Draft.pages_near_bookmarks(self) -> List<PageNumber> {
  @summer.bookmarks.flat_map(page => pages(page - 4, page - 2) + pages(page + 2, page + 4))
}

fn Draft.spill_at_first(edit self, sources: [PageNumber], stain: Stain) -> Bool {
  claim if result {
    any source: PageNumber {
      @summer.spills == old @summer.spills + [Stain { ..stain, source }]
    }
  }

  for source in sources {
    invariant @summer.spills == old @summer.spills

    if @summer.spill(Stain { ..stain, source }) { return true }
  }

  false
}

// Chooses all but one pair of neighbors, and then some other pairs.
fn choose_pairs(edit rng: Rng) -> List<TurnPair> {
  claim any gap in 1..reader_count { has_neighbors_but(result, gap) }

  pairs = rng.sample(neighbor_pairs, neighbor_links) + rng.sample(other_pairs, spare_links)
  proof one_pair_is_left_out(pairs)
  pairs
}

// Leaves evidence of who came first, in each of the chosen pairs.
fn Draft.add_links(edit self, edit rng: Rng) -> Bool {
  claim only_adds_notes(old @summer, @summer)
  claim if result {
    any gap in 1..reader_count { has_links(@summer, gap) }
  }

  turns = @summer.truth.turns
  pairs = choose_pairs(edit rng)
  for (earlier, later) in pairs {
    if not @link(edit rng, turns.reader_at(earlier), turns.reader_at(later)) { return false }
  }

  proof linked_pairs_leave_one_gap(@summer, pairs)
  true
}

fn Draft.link(edit self, edit rng: Rng, earlier: Reader, later: Reader) -> Bool {
  claim only_adds_notes(old @summer, @summer)
  claim if result { has_link(@summer, earlier, later) }

  is_in_stain = match rng.below(3) {
    0 => @write_in_stain(edit rng, earlier, later)
    1 => @write_in_stain(edit rng, later, earlier)
    else => false
  }

  // This step keeps the proof quick.
  prove if is_in_stain { has_link(@summer, earlier, later) }
  if is_in_stain { return true }

  shared = @empty_pages(1, min(@page_limit(earlier), @page_limit(later)))
  page = rng.choice(shared) else return false
  is_written = @summer.write(earlier, page) and @summer.write(later, page)

  // So does this one.
  prove if is_written { meets(@summer, page, earlier, later) }
  is_written
}

fn Draft.write_in_stain(edit self, edit rng: Rng, writer: Reader, spiller: Reader) -> Bool {
  claim only_adds_notes(old @summer, @summer)
  claim if result {
    any page: PageNumber { meets(@summer, page, writer, spiller) }
  }

  stained = pages(1, @page_limit(writer)).filter(page => {
    @summer.stain_on(page)?.spiller == spiller and @summer.room_on(page) > 0
  })

  page = rng.choice(stained) else return false
  @summer.write(writer, page)
}

// Each reader writes once in the last stretch that they mark, and idly wherever they please.
fn Draft.add_notes(edit self, edit rng: Rng) -> Bool {
  claim only_adds_notes(old @summer, @summer)
  claim if result {
    every reader: Reader { shows_stop(@summer, reader, @quiet_reader) }
  }

  for done, reader in Reader.all {
    invariant every other: Reader {
      if Int(other) < done { shows_stop(@summer, other, @quiet_reader) }
    }

    place = @last_marked_place(reader)
    last_stretch = if place == 0 { 1 } else { @summer.bookmarks[place - 1] + 1 }
    if not @write_alone(edit rng, reader, last_stretch) { return false }
    for _ in 0..idle_notes_each {
      if not @write_alone(edit rng, reader, 1) { return false }
    }
  }

  true
}

fn Draft.write_alone(edit self, edit rng: Rng, writer: Reader, first: PageNumber) -> Bool {
  claim only_adds_notes(old @summer, @summer)
  claim if result {
    any page: PageNumber {
      page >= first and @summer.jottings.has(Jotting { writer, page })
    }
  }

  page = rng.choice(@empty_pages(first, @page_limit(writer))) else return false
  prove page >= first
  @summer.write(writer, page)
}

// Returns the dry pages with nothing in their margins.
fn Draft.empty_pages(self, first: PageNumber, last: PageNumber) -> List<PageNumber> {
  pages(first, last).filter(page => @summer.room_on(page) == 2)
}

fn pages(first: PageNumber, last: PageNumber) -> List<PageNumber> {
  claim every number in result { number >= first }

  var numbers = List<PageNumber>()
  for number in first..=last { numbers.push(number) }
  numbers
}

fn has_variety(returned: Book) -> Bool {
  returned.pages.any(page => page.notes.size > 1)
    and returned.pages.any(page => page.bookmark?.is_stained == true)
    and Liquid.all.all(liquid => returned.pages.any(page => {
      page.stain?.liquid == liquid and page.notes.any(note => note.is_soaked)
    }))
}
