// Draws a spill on a page. It changes whatever is already on the sheet, as a real one would.
import shading { Rgb, noise, srgb, vec2 }
import ./book { Liquid, PageNumber, Stain }
import ./sheet { Cell, Pen, Sheet }

// In columns. Even the last page that a spill reaches has a blot that's larger than a note.
const smallest_radius: F32 = 11.0
const largest_radius: F32 = 25.0

// A cell is about this many times as tall as it's wide.
const cell_aspect: F32 = 2.1

pub fn color_of(liquid: Liquid) -> Rgb {
  match liquid {
    :coffee => srgb(0xa9713a)
    :seawater => srgb(0x74b9d2)
  }
}

// This is 1 where the spill landed, and 0 on the last pages that it reached.
pub fn strength(stain: Stain, number: PageNumber) -> F32 {
  1.0 - F32(stain.distance_to(number)) / F32(max(stain.reach, 1))
}

// Where a stain lies on one page.
pub data Blot { stain: Stain, page: PageNumber, column: Int, row: Int }

// This is 0 in the middle and 1 at the rim. The outline is the same on each page, but for its size.
fn Blot.distance(self, x: Int, y: Int) -> F32 {
  radius = shading.mix(smallest_radius, largest_radius, strength(@stain, @page))
  across = F32(x - @column) / radius
  down = F32(y - @row) * cell_aspect / radius
  wobble = noise(vec2(across * 1.8 + F32(@stain.source) * 7.0, down * 1.8 + 50.0))
  shading.sqrt(across * across + down * down) * (0.8 + 0.4 * wobble)
}

pub fn Blot.covers(self, x: Int, y: Int) -> Bool { @distance(x, y) < 1.0 }

fn Blot.is_rim(self, x: Int, y: Int) -> Bool {
  not (@covers(x - 1, y) and @covers(x + 1, y) and @covers(x, y - 1) and @covers(x, y + 1))
}

// Soaks the paper, and the print on it. The rim has glyphs, so that it shows without color.
pub fn Blot.soak_paper(self, edit paper: Sheet) {
  color = color_of(@stain.liquid)
  paper.touch_all((x, y, edit cell) => {
    if not @covers(x, y) { return }
    distance = @distance(x, y)
    depth = 0.25 + 0.4 * strength(@stain, @page) + 0.22 * distance * distance * distance
    cell.paper = cell.paper.mix(color, depth)
    if @stain.liquid is :seawater { cell.pen.color = cell.pen.color.mix(cell.paper, 0.3) }
    if cell.glyph == ' ' and @is_rim(x, y) {
      cell.glyph = if @stain.liquid is :coffee { '·' } else { '~' }
      cell.pen = Pen { color: color.mix(sheet.print, 0.55) }
    }
  })
}

// Spoils one letter that was there before the spill. A letter that `must_stay_legible` only fades.
pub fn Blot.soak_ink(self, edit art: Sheet, x: Int, y: Int, must_stay_legible: Bool) {
  luck = shading.random(@page * 10_000 + y * 100 + x)
  art.touch(x, y, (edit cell) => match @stain.liquid {
    :coffee => brown(edit cell)
    :seawater => blur(edit cell, not must_stay_legible and (x + 2 * y) % 3 == 0 and luck < 0.8)
  })
}

pub fn soak_bookmark(edit cell: Cell) {
  cell.paper = cell.paper.mix(color_of(:coffee), 0.75)
  brown(edit cell)
}

fn brown(edit cell: Cell) {
  cell.pen.is_bold = false
  cell.paper = cell.paper.mix(color_of(:coffee), 0.3)
  if cell.glyph == ' ' {
    cell = Cell { ..cell, glyph: '░', pen: Pen { color: color_of(:coffee) } }
  } else {
    cell.pen.color = cell.pen.color.mix(srgb(0x6b4520), 0.85)
  }
}

fn blur(edit cell: Cell, is_washed_away: Bool) {
  cell.pen.is_bold = false
  cell.paper = cell.paper.mix(cell.pen.color, 0.25)
  cell.pen.color = cell.pen.color.mix(cell.paper, 0.25)
  if cell.glyph == ' ' { cell.glyph = '░' } else if is_washed_away { cell.glyph = '▒' }
}

test "the smallest blot covers a whole note" {
  for source in 4..=240 {
    stain = Stain { liquid: :seawater, source, reach: 3, spiller: :ada }
    blot = Blot { stain, page: source - 3, column: 0, row: 0 }
    expect every y in -2..=2 {
      every x in -6..=6 { blot.covers(x, y) }
    }
  }
}
