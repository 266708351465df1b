// A grid of colored cells. Unlike a terminal's, its colors can be read back and mixed.
import colors { ColorSupport }
import shading { Rgb, srgb }
import extra/tui { Frame, Style }
import ./palette { terminal_color }

pub const desk = srgb(0x1d2f38)
pub const chalk = srgb(0xe8e2d0)
pub const dim_chalk = srgb(0x93a6ab)
pub const cream = srgb(0xf3ead3)
pub const print = srgb(0x4a4238)
pub const faint_print = srgb(0x857a68)

pub data Pen { color: Rgb, is_bold: Bool = false, is_italic: Bool = false }

pub data Cell { glyph: Char = ' ', pen: Pen = Pen { color: chalk }, paper: Rgb }

pub type Sheet { pub readonly width: Size, pub readonly height: Size, cells: List<Cell> }

pub fn Sheet.new(width: Size, height: Size, paper: Rgb = desk) -> Sheet {
  Sheet { width, height, cells: List.filled(width * height, Cell { paper }) }
}

// Whatever is drawn off the sheet is left out, here and below.
pub fn Sheet.touch(edit self, x: Int, y: Int, change: fn(edit Cell)) {
  if 0 <= x < @width and 0 <= y < @height { change(edit @cells[y * @width + x]) }
}

pub fn Sheet.touch_all(edit self, change: fn(Int, Int, edit Cell)) {
  for index, edit cell in @cells { change(index % @width, index / @width, edit cell) }
}

pub fn Sheet.write(edit self, x: Int, y: Int, text: Str, pen: Pen) {
  for offset, glyph in text.char_list() {
    @touch(x + offset, y, (edit cell) => { cell = Cell { ..cell, glyph, pen } })
  }
}

pub fn Sheet.write_lines(edit self, x: Int, y: Int, lines: [Text], pen: Pen) {
  for row, line in lines { @write(x, y + row, line, pen) }
}

pub fn Sheet.write_centered(edit self, middle: Int, y: Int, text: Str, pen: Pen) {
  @write(middle - text.char_count() / 2, y, text, pen)
}

pub fn Sheet.paste(edit self, x: Int, y: Int, other: Sheet) {
  for index, pasted in other.cells {
    @touch(x + index % other.width, y + index / other.width, (edit cell) => { cell = pasted })
  }
}

pub fn Sheet.show(self, edit frame: Frame, support: ColorSupport = :no_color) {
  for index, cell in @cells {
    style = Style {
      color: terminal_color(cell.pen.color, support),
      background: terminal_color(cell.paper, support),
      bold: cell.pen.is_bold,
      italic: cell.pen.is_italic,
    }

    frame.put(index % @width, index / @width, "{cell.glyph}", style)
  }
}

test "writing is clipped, and doesn't spill onto the next row" {
  var sheet = Sheet.new(4, 2), frame = Frame.new((4, 2))
  sheet.write(-1, 0, "beaches", Pen { color: chalk })
  sheet.show(edit frame)
  expect frame.text().trim() == "each"
}
