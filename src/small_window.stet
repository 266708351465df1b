// The room that the game needs, and the notice that stands in for it in a window that's too small.
import extra/tui { Frame, Style }
import ./game { Game }
import ./line_breaks { wrap }
import ./quitting

pub const min_columns = 80
const min_rows = 24

pub fn has_room(columns: Int, rows: Int) -> Bool { columns >= min_columns and rows >= min_rows }

pub fn draw_notice(edit frame: Frame, state: Game) {
  notice = quitting.question(state) else "Needs an {min_columns}x{min_rows} window."
  for row, line in wrap(notice, frame.columns) { frame.put(0, row, line, Style {}) }
}
