// A small summer, written by hand, for the tests to share.
import ./answer { Answer, Ranking, Reader }
import ./book { Bookmark, Liquid, Note, Stain }
import ./clue { Clue, Direction }
import ./history { History }
import ./keepsake { Keepsake }
import ./puzzle { Puzzle }
import ./volume { Volume }
import ./worksheet { Mark, Worksheet }

// Takes the readers' initials, from the first place to the last.
pub fn ranking(initials: Str) -> Ranking {
  var places: [answer.Place; 6] = [0; 6]
  for place, initial in initials.bytes { places[initial - 'a'] = place }
  Ranking { places }
}

pub fn answer_of(turns: Str, stops: Str) -> Answer {
  Answer { turns: ranking(turns), stops: ranking(stops) }
}

pub const true_turns = "cafbed"
pub const true_stops = "badcfe"

// Bram stops on page 30, Ada on 60, Dev on 90, Cleo on 120, Fitz on 150 and Edie on 180.
pub fn unmarked_history() -> History {
  History.new(answer_of(true_turns, true_stops), [30, 60, 90, 120, 150, 180])
}

// Only Bram's stained bookmark shows that he came before Edie.
pub fn sample_history() -> History {
  var summer = unmarked_history()
  expect summer.spill(Stain { liquid: :seawater, source: 15, reach: 3, spiller: :fitz })
  expect summer.spill(Stain { liquid: :coffee, source: 33, reach: 5, spiller: :edie })
  notes: List<(Reader, Int)> = [
    (:ada, 5),
    (:cleo, 5),
    (:ada, 13),
    (:bram, 17),
    (:dev, 35),
    (:cleo, 36),
    (:ada, 50),
    (:dev, 80),
    (:cleo, 110),
    (:fitz, 140),
    (:edie, 170),
  ]
  for (writer, page) in notes { expect summer.write(writer, page) }
  summer
}

pub fn sample_puzzle() -> Puzzle { Puzzle.of(sample_history()) else panic("it has one answer") }

// It has no wordings of its own, so its pages can't be drawn.
pub fn sample_volume() -> Volume {
  Volume { ..Volume.new(1), puzzle: sample_puzzle(), keepsakes: Keepsake.all }
}

// Everything that a caption could have to say about a page with marks.
pub fn all_clues() -> List<Clue> {
  var found = List<Clue>()
  for writer in Reader.all {
    found.push(:note(writer))
    for earlier in Reader.all { found.push(:bend(writer, earlier)) }
    for liquid in Liquid.all { found.push(:apology(writer, liquid)) }
  }

  for place in 0..6 { found.push(:bookmark(place)) }
  for direction in Direction.all {
    for liquid in Liquid.all { found.push(:stain(liquid, direction)) }
    for is_wet in [true, false] {
      for place in 0..6 {
        found.push(:bookmark_in_coffee(Bookmark { place, is_stained: is_wet }, direction))
      }

      for writer in Reader.all {
        for liquid in Liquid.all {
          found.push(:note_in_stain(Note { writer, is_soaked: is_wet }, liquid, direction))
        }
      }
    }
  }

  found
}

pub fn worksheet_with(marks: [Mark]) -> Worksheet {
  var marked = Worksheet.new()
  marked.fill(marks)
  marked
}
