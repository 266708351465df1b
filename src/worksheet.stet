// The two grids on which the player reasons. This module sees neither the book nor its answer.
import ./answer { Answer, Place, Reader, reader_count }

// Each square stands for something that's either so or not so.
pub type Square = order(first: Reader, second: Reader) | bookmark(owner: Reader, place: Place)

// The order grid's diagonal takes no mark.
pub fn Square.takes_mark(self) -> Bool { not (self is :order(first, second) and first == second) }

// A square of the bookmark grid is its own mirror.
pub fn Square.mirror(self) -> Square {
  if self is :order(first, second) { :order(second, first) } else { self }
}

pub fn Square.is_so(self, answer: Answer) -> Bool {
  match self {
    :order(first, second) => answer.is_before(first, second)
    :bookmark(owner, place) => answer.stops.place_of(owner) == place
  }
}

pub data Mark { square: Square, is_yes: Bool }

pub fn Mark.agrees_with(self, answer: Answer) -> Bool { @is_yes == @square.is_so(answer) }

pub fn Mark.is_about(self, square: Square) -> Bool {
  square == @square or square == @square.mirror()
}

type Grid = [[Bool?; reader_count]; reader_count]

const blank: Grid = [[none; reader_count]; reader_count]

pub type Worksheet { order: Grid = blank, bookmarks: Grid = blank }
  // An order square's mirror has the opposite mark, which leaves none for the diagonal.
  claim every row in 0..reader_count {
    every column in 0..reader_count { @order[row][column] == opposite(@order[column][row]) }
  }

fn opposite(mark: Bool?) -> Bool? {
  if mark is some(is_yes) { not is_yes } else { none }
}

pub fn Worksheet.new() -> Worksheet {
  claim every square: Square { result.at(square) is none }

  Worksheet {}
}

// Returns true for yes, false for no, and none for an empty square.
pub fn Worksheet.at(self, square: Square) -> Bool? {
  match square {
    :order(first, second) => @order[Int(first)][Int(second)]
    :bookmark(owner, place) => @bookmarks[Int(owner)][place]
  }
}

pub fn Worksheet.has(self, mark: Mark) -> Bool { @at(mark.square) == mark.is_yes }

pub fn Worksheet.can_fill(self, square: Square) -> Bool {
  square.takes_mark() and @at(square) is none
}

pub spec fn Worksheet.agrees_with(self, answer: Answer) -> Bool {
  every square: Square { @at(square) != (not square.is_so(answer)) }
}

pub spec fn Worksheet.is_full(self) -> Bool {
  every square: Square { not @can_fill(square) }
}

pub fn Worksheet.has_marks(self) -> Bool { self != Worksheet.new() }

// Marks a square, or erases it if `mark` is none.
pub fn Worksheet.set(edit self, square: Square, mark: Bool?) {
  claim @at(square) == if square.takes_mark() { mark } else { none }

  // Nothing but its mirror fills itself in.
  claim every other: Square {
    if other != square and other != square.mirror() { @at(other) == (old self).at(other) }
  }

  if not square.takes_mark() { return }
  match square {
    :order(first, second) => {
      @order[Int(first)][Int(second)] = mark
      @order[Int(second)][Int(first)] = opposite(mark)
    }
    :bookmark(owner, place) => @bookmarks[Int(owner)][place] = mark
  }
}

pub fn Worksheet.fill(edit self, marks: [Mark]) {
  claim every square: Square {
    if not marks.any(mark => mark.is_about(square)) { @at(square) == (old self).at(square) }
  }

  // Marks that all agree with one answer can't overwrite each other.
  claim every answer: Answer {
    if marks.all(mark => mark.square.takes_mark() and mark.agrees_with(answer)) {
      every square: Square {
        if marks.any(mark => mark.is_about(square)) { @at(square) == square.is_so(answer) }
      }
    }
  }

  for done, mark in marks {
    invariant every answer: Answer {
      if marks.all(other => other.square.takes_mark() and other.agrees_with(answer)) {
        every square: Square {
          if marks[..done].any(other => other.is_about(square)) {
            @at(square) == square.is_so(answer)
          }
        }
      }
    }

    @set(mark.square, mark.is_yes)
  }
}

// The grids are side by side, so the bookmarks' columns follow the order's.
pub const column_count = 2 * reader_count

pub type Column = Int where 0 <= it < column_count

// It starts on the first square that takes a mark.
pub data Cursor { row: Place = 0, column: Column = 1 }

pub fn Cursor.move(edit self, columns: Int, rows: Int) {
  @column = (@column + columns).floor_mod(column_count)
  @row = (@row + rows).floor_mod(reader_count)
}

pub fn Cursor.square(self) -> Square {
  reader = Reader.all[@row]
  if @column < reader_count { return :order(reader, Reader.all[@column]) }
  :bookmark(reader, @column - reader_count)
}
