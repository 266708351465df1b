// Turns a mixed color into one that the terminal has.
import colors { ColorSupport }
import shading { Rgb }
import extra/tui { Color }

// Left to find the nearest of all 256, paper comes out pink and coffee red. These are the ones that
// suit a book: paper and coffee, seawater, the desk and the print, inks, and bookmarks.
const book_colors: [u8] = [
  230, 223, 187, 180, 137, 94,
  195, 152, 116, 109, 66,
  234, 236, 238, 241, 101,
  124, 88, 25, 91, 22, 130, 95, 60, 96, 65,
  218, 231, 153, 221, 151,
]

pub fn terminal_color(color: Rgb, support: ColorSupport) -> Color {
  shown = color.to_srgb()
  levels = [to_byte(shown.r), to_byte(shown.g), to_byte(shown.b)]
  match support {
    :true_color => :rgb(levels[0], levels[1], levels[2])
    :ansi256 => :numbered(
      book_colors.min_by(number => distance(levels_of(number), levels)) else panic("there are some")
    )
    // Sixteen colors would hide some of the text, and the game reads well with none.
    :ansi16 | :no_color | :plain => :usual
  }
}

fn to_byte(level: F32) -> u8 { u8((F64(level) * 255.0).round().to_int_clamped(0, 255)) }

// The numbered colors from 16 are a cube with six steps on each side, and those from 232 are grays.
fn levels_of(number: u8) -> [u8; 3] {
  require number >= 16

  if number >= 232 { return [8 + 10 * (number - 232); 3] }
  steps: [u8; 6] = [0, 95, 135, 175, 215, 255]
  index = number - 16
  [steps[index / 36], steps[index / 6 % 6], steps[index % 6]]
}

fn distance(a: [u8; 3], b: [u8; 3]) -> Int {
  var total = 0
  for channel in 0..3 { total += (Int(a[channel]) - Int(b[channel])).pow(2) }
  total
}

test "paper is cream on any terminal that can show it" {
  paper = shading.srgb(0xf3ead3)
  expect terminal_color(paper, :true_color) == :rgb(0xf3, 0xea, 0xd3)
  expect terminal_color(paper, :ansi256) == :numbered(230)
  expect terminal_color(paper, :ansi16) == :usual
}
