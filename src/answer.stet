// The six borrowers, and what an answer says about them.

pub const reader_count = 6

pub table Reader | title: Str {
  ada            | "Ada"
  bram           | "Bram"
  cleo           | "Cleo"
  dev            | "Dev"
  edie           | "Edie"
  fitz           | "Fitz"
}

// A position among six: a turn with the book, or a bookmark counted from the front cover.
pub type Place = Int where 0 <= it < reader_count

pub const all_places: [Place; reader_count] = [0, 1, 2, 3, 4, 5]

// Gives each reader a different place. It's indexed by reader.
pub data Ranking { places: [Place; reader_count] } where are_distinct(places)

pub fn are_distinct(places: [Place; reader_count]) -> Bool {
  every i in 0..reader_count {
    every j in 0..i { places[i] != places[j] }
  }
}

pub fn Ranking.place_of(self, reader: Reader) -> Place { @places[Int(reader)] }

// Specs use this too. So `came_first` and `is_misplaced` spell it out, and would catch a slip here.
pub fn Ranking.is_before(self, first: Reader, second: Reader) -> Bool {
  @place_of(first) < @place_of(second)
}

pub fn Ranking.reader_at(self, place: Place) -> Reader {
  claim never panics
  claim @place_of(result) == place

  Reader.all.first_where(reader => @place_of(reader) == place)
    else panic("six readers fill all six places")
}

pub spec fn swapped(ranking: Ranking, one: Reader, other: Reader) -> Ranking {
  claim every reader: Reader {
    result.place_of(reader) == ranking.place_of(
      if reader == one { other } else if reader == other { one } else { reader }
    )
  }

  var places = ranking.places
  places.swap(Int(one), Int(other))
  Ranking { places }
}

// `turns` says when each reader had the book, and `stops` says which bookmark each one left.
pub data Answer { turns: Ranking, stops: Ranking }

pub fn Answer.is_before(self, first: Reader, second: Reader) -> Bool {
  @turns.is_before(first, second)
}

pub fn all_rankings() -> List<Ranking> {
  claim every ranking: Ranking { result.has(ranking) }

  completions([0; reader_count], 0)
}

// Returns the rankings that agree with `places` about the first `settled` readers.
fn completions(places: [Place; reader_count], settled: Size) -> List<Ranking> {
  require settled <= reader_count
  claim every ranking: Ranking {
    if starts_with(ranking, places, settled) { result.has(ranking) }
  }

  if settled == reader_count {
    return if ranking_of(places) is some(whole) { [whole] } else { [] }
  }

  var found = List<Ranking>()
  for place in 0..reader_count {
    invariant every ranking: Ranking {
      if starts_with(ranking, places, settled) and ranking.places[settled] < place {
        found.has(ranking)
      }
    }

    if any i in 0..settled { places[i] == place } { continue }
    var longer = places
    longer[settled] = place
    found.append(completions(longer, settled + 1))
  }

  found
}

spec fn starts_with(ranking: Ranking, places: [Place; reader_count], settled: Int) -> Bool {
  every i in 0..reader_count {
    if i < settled { ranking.places[i] == places[i] }
  }
}

pub fn ranking_of(places: [Place; reader_count]) -> Ranking? {
  if are_distinct(places) { Ranking { places } } else { none }
}

test "there are 720 different rankings" {
  expect all_rankings().size == 720 and Set.of(all_rankings()).size == 720
}

test "two readers can't share a place" { expect ranking_of([0, 1, 2, 3, 4, 0]) is none }
