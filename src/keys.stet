// What each key does.
import extra/tui { Key }
import ./book
import ./game { Game }

pub const help = "←→ turn  ↑↓ scroll  n/p next/previous mark  q quit"

const scroll_step = 2
const leaf_step = 10

pub fn press(edit state: Game, key: Key) {
  match key {
    :up => state.scroll_by(-scroll_step)
    :down => state.scroll_by(scroll_step)
    :left => state.turn_pages(-1)
    :right | :char(' ') => state.turn_pages(1)
    :page_up => state.turn_pages(-leaf_step)
    :page_down => state.turn_pages(leaf_step)
    :home => state.open_at(1)
    :end => state.open_at(book.page_count)
    :char('n') => state.next_mark()
    :char('p') => state.previous_mark()
    else => {}
  }
}
