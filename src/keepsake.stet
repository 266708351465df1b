// The things that people use as bookmarks. None of them says whose it is.
import shading { Rgb, srgb }
import ./sheet { Pen, Sheet }
import ./stain_art { Blot }

pub table Keepsake | title: Str      | paper: u32 | ink: u32 {
  ticket           | "bus ticket"    | 0xf5b8c4   | 0x7a1f38
  playing_card     | "playing card"  | 0xffffff   | 0xb5121f
  postcard         | "postcard"      | 0xa9d8f0   | 0x14416e
  receipt          | "receipt"       | 0xdfe3ea   | 0x3b3f6b
  wrapper          | "lolly wrapper" | 0xffdd55   | 0xa32c00
  seed_packet      | "seed packet"   | 0xbfe3a6   | 0x1f5a22
}

const width = 11

table face(keepsake: Keepsake) -> [Str; 11] {
  :ticket       => ["    ( )    ", "  COASTAL  ", "   BUSES   ", " --------- ", "  No. 14   ", "  RETURN   ", " --------- ", "  Pier to  ", "  Gasworks ", "           ", "  0 4 7 1  "]
  :playing_card => [" 7         ", " ♥         ", "   ♥   ♥   ", "     ♥     ", "   ♥   ♥   ", "           ", "           ", "   ♥   ♥   ", "           ", "         ♥ ", "         7 "]
  :postcard     => ["  v     O  ", "     v     ", "    |\\     ", "    | \\    ", "    |__\\   ", "  \\_|___/  ", " ^^^^^^^^^ ", "           ", " WISH YOU  ", " WERE HERE ", "           "]
  :receipt      => ["  THE COD  ", "  FATHER   ", " ========= ", " Cod  6.50 ", " Tea  0.90 ", " Peas 1.20 ", " Peas 1.20 ", " Peas 1.20 ", " ========= ", " THANK YOU ", "           "]
  :wrapper      => ["VVVVVVVVVVV", "     ^     ", "    / \\    ", "   |###|   ", "   |:::|   ", "   |___|   ", "     |     ", "  ROCKET   ", "   LOLLY   ", "           ", "VVVVVVVVVVV"]
  :seed_packet  => ["           ", "    SEA    ", "  THRIFT   ", "   @   @   ", "   \\ @ /   ", "    \\|/    ", "   __|__   ", "           ", "  Sow in   ", "  spring   ", "           "]
}

pub fn Keepsake.color(self) -> Rgb { srgb(@paper) }

// Draws it hanging from the top of the page, with its number on the end that sticks out.
pub fn Keepsake.draw(self, edit art: Sheet, number: Int, middle_column: Int, coffee: Blot?) {
  left = middle_column - width / 2
  pen = Pen { color: srgb(@ink), is_bold: true }
  lines = ["    [{number}]", ""] + face(self).map(line => copy line) + [""]
  for y, line in lines {
    art.paste(left, y, Sheet.new(width, 1, @color()))
    art.write(left, y, line, pen)
    if y > 0 and coffee is some(blot) {
      for x in left..left + width {
        if blot.covers(x, y) { art.touch(x, y, stain_art.soak_bookmark) }
      }
    }
  }
}
