// Plays generated keys in generated windows, for the tests to share.
import ./player {
  Player, Presses, down, end, home, left, page_down, right, up, wheel_down, wheel_up,
}

pub const any_keys = [
  "\t",
  "\r",
  "n",
  "j",
  "z",
  "p",
  "r",
  "?",
  "x",
  "w",
  "wo",
  "wh",
  "h",
  "o",
  " ",
  "a",
  "f",
  "1",
  "6",
  "123456\r",
  "\x1b",
  "é",
  up,
  down,
  left,
  right,
  home,
  end,
  page_down,
  wheel_up,
  wheel_down,
]

// A window may be too small for the game, or have room for it.
pub type Columns = Int where 10 <= it <= 100
pub type Rows = Int where 1 <= it <= 30

pub fn keys_of(presses: Presses) -> Text {
  presses.map(choice => any_keys[choice % any_keys.size]).join("")
}

// She has something in her notebook, and has then pressed these of `any_keys`.
pub fn at_work(presses: Presses) -> Player {
  var she = Player.new()
  _ = she.press("j" + keys_of(presses))
  she
}
