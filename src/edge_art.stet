// Draws the closed book from the side, with its first page on the left.
import shading { noise, srgb, vec2 }
import ./book { Page, PageNumber, page_count }
import ./keepsake { Keepsake }
import ./page_art
import ./sheet { Cell, Pen, Sheet }
import ./stain_art
import ./voices

pub const width = 80

const cover_width = 2
const page_columns = width - 2 * cover_width
const cloth = srgb(0x8c2f39)
const grime = srgb(0xa89468)

// The rows above the pages, where the bookmarks stick out.
const tab_rows = 3

pub fn column_of(number: PageNumber) -> Int {
  cover_width + (number - 1) * page_columns / page_count
}

pub fn draw(pages: [Page], keepsakes: [Keepsake], height: Size) -> Sheet {
  require height > tab_rows

  var edge = Sheet.new(width, height)
  rows = height - tab_rows
  for left in [0, width - cover_width] {
    edge.paste(left, tab_rows, Sheet.new(cover_width, rows, cloth))
    edge.write(left, tab_rows - 1, "▄".repeat(cover_width), Pen { color: cloth })
  }

  for leaves in pages.chunks_by(page => column_of(page.number)) {
    edge.paste(column_of(leaves[0].number), tab_rows, draw_column(pages, leaves, rows))
  }

  for page in pages {
    bookmark = page.bookmark else continue
    column = column_of(page.number)
    edge.write_centered(column, 0, "{page.number}", Pen { color: sheet.dim_chalk })
    edge.paste(column - 1, 1, Sheet.new(3, tab_rows - 1, keepsakes[bookmark.place].color()))
    edge.write(column - 1, 1, "[{bookmark.place + 1}]", Pen { color: sheet.print, is_bold: true })
  }

  edge
}

// One column stands for a few `leaves`.
fn draw_column(pages: [Page], leaves: [Page], rows: Size) -> Sheet {
  number = leaves[0].number
  var column = Sheet.new(1, rows)

  // The more readers got this far, the more thumbed it is.
  thumbs = pages[number - 1..].count(page => page.bookmark is not none)
  column.touch_all((_, y, edit cell) => {
    wear = F32(thumbs) * (0.04 + 0.05 * noise(vec2(F32(number) / 2.0, F32(y) / 5.0)))
    paper = sheet.cream.mix(grime, wear)
    cell = Cell { glyph: '│', pen: Pen { color: paper.mix(grime, 0.45) }, paper }
    if leaves.max_by(page => wetness(page, y, rows)) is some(wettest) {
      soak(edit cell, wettest, wetness(wettest, y, rows))
    }
  })

  for page in leaves {
    for position, note in page.notes {
      row = page_art.middle_row(page) * rows / page_art.height + position
      column.write(0, row, "•", Pen { color: voices.of(note.writer).ink })
    }
  }

  column
}

// This is above 0 where a page's stain shows at the edge, and about 1 at its heart.
fn wetness(page: Page, row: Int, rows: Size) -> F32 {
  stain = page.stain else return 0.0
  middle = page_art.middle_row(page) * rows / page_art.height
  ragged = 0.2 * shading.random(page.number * 100 + row)
  0.3
    + 0.7 * stain_art.strength(stain, page.number)
    + ragged
    - 2.4 * F32((row - middle).abs()) / F32(rows)
}

fn soak(edit cell: Cell, page: Page, depth: F32) {
  stain = page.stain else return
  if depth <= 0.0 { return }
  color = stain_art.color_of(stain.liquid)
  cell.paper = cell.paper.mix(color, shading.saturate(0.55 + depth / 2.0))
  cell.pen.color = color.mix(sheet.print, 0.6)
  cell.glyph = if stain.liquid is :seawater { '~' } else if depth > 0.6 { '▒' } else { '░' }
}

// The whole edge in one row, with a pointer at the page in view.
pub fn draw_strip(pages: [Page], keepsakes: [Keepsake], number: PageNumber) -> Sheet {
  var strip = Sheet.new(width, 1, cloth)
  strip.paste(cover_width, 0, Sheet.new(page_columns, 1, sheet.cream.mix(grime, 0.5)))
  for page in pages {
    if page.stain is some(stain) {
      strip.paste(column_of(page.number), 0, Sheet.new(1, 1, stain_art.color_of(stain.liquid)))
    }
  }

  pen = Pen { color: sheet.desk, is_bold: true }
  for page in pages {
    bookmark = page.bookmark else continue
    strip.paste(column_of(page.number), 0, Sheet.new(1, 1, keepsakes[bookmark.place].color()))
    strip.write(column_of(page.number), 0, "{bookmark.place + 1}", pen)
  }

  strip.write(column_of(number), 0, "▼", pen)
  strip
}

expect column_of(1) == 2 and column_of(page_count) == 77
