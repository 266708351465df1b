// What each key does in the game. q isn't here, since quitting.stet takes it first, on every
// screen.
import extra/tui { Event, Key }
import ./answer { Reader }
import ./book
import ./game { Game, Screen }
import ./worksheet { Square }

pub table help(screen: Screen) -> Str {
  :rules     => "Press any key to go on. ? brings these rules back, and q quits."
  :reading   => "←→ turn  ↑↓ scroll  n/p mark  j jot  z zoom  w sheet  Tab card  ? rules  q quit"
  :edge      => "←→ move  n/p next mark  j jot  z open here  w sheet  Tab card  ? rules  q quit"
  :card      => "↑↓ row  a-f who  1-6 where  x erase  Enter hand in  w sheet  Tab book  q quit"
  :worksheet => "←→↑↓  o yes  x no  Space erase  h hint  Enter clue  w back  ? rules  q quit"
  :ending    => "n another book  Tab back to this one  q quit"
}

const scroll_step = 2
const leaf_step = 10

// About one column of the edge.
const edge_step = 3

// The wheel counts as the arrows.
pub fn of(event: Event) -> Key? {
  match event {
    :key(key, :plain) => key
    :mouse(mouse) if mouse.act is :scroll_up => :up
    :mouse(mouse) if mouse.act is :scroll_down => :down
    else => none
  }
}

pub fn press(edit state: Game, key: Key) {
  // The one way to win is to press Enter on a card that has the true answer, and that always does.
  claim if not old state.is_solved {
    state.is_solved
      == (old state.screen is :card
        and key == :enter
        and (old state.card).says(old state.volume.puzzle.truth))
  }

  spec takes_book = old state.screen is :ending and key == :char('n')
  spec takes_hint = old state.screen is :worksheet and key == :char('h')

  // The worksheet and the card never change each other.
  claim if old state.screen is :worksheet { state.card == old state.card }
  claim if old state.screen is not :worksheet and not takes_book {
    state.worksheet == old state.worksheet
  }

  // Only handing it in confirms an order, and that lasts until she changes it or fills the card.
  claim if not takes_book {
    is_handed_in = old state.screen is :card and key == :enter
    state.is_order_confirmed
      == ((old state.is_order_confirmed or is_handed_in)
        and state.card.says_order(state.volume.puzzle.truth.turns)
        and not state.card.is_full())
  }

  // Until she asks for a hint, her marks depend on her keys alone, and nothing remarks on them.
  claim if old state.screen is :worksheet and not takes_hint {
    here = (old state.cursor).square()
    every square: Square {
      was = (old state.worksheet).at(square)
      if square == here and here.takes_mark() {
        state.worksheet.at(square) == mark_after(key, was)
      } else {
        square == here.mirror() or state.worksheet.at(square) == was
      }
    }
  }

  claim if not takes_book and not takes_hint {
    state.hints_taken == old state.hints_taken
      and state.hint == if state.worksheet == old state.worksheet { old state.hint } else { none }
  }

  if key == :char('?') and state.screen is not :rules { return state.open_rules() }
  match state.screen {
    :rules => state.close_rules()
    :reading => press_while_reading(edit state, key)
    :edge => press_at_edge(edit state, key)
    :card => press_on_card(edit state, key)
    :worksheet => press_on_worksheet(edit state, key)
    :ending => press_at_ending(edit state, key)
  }
}

spec fn mark_after(key: Key, was: Bool?) -> Bool? {
  match key {
    :char('o') => true
    :char('x') => false
    :char(' ') => none
    else => was
  }
}

fn press_while_reading(edit state: Game, key: Key) {
  match key {
    :up => state.scroll_by(-scroll_step)
    :down => state.scroll_by(scroll_step)
    :left => state.turn_pages(-1)
    :right | :char(' ') => state.turn_pages(1)
    :char('z') => state.show(:edge)
    :char('r') => state.toggle_reason()
    else => leaf_through(edit state, key)
  }
}

fn press_at_edge(edit state: Game, key: Key) {
  match key {
    :up => state.turn_pages(-1)
    :down => state.turn_pages(1)
    :left => state.turn_pages(-edge_step)
    :right => state.turn_pages(edge_step)
    :char('z') | :enter | :escape => state.show(:reading)
    else => leaf_through(edit state, key)
  }
}

// These keys work whether the book is open or closed.
fn leaf_through(edit state: Game, key: Key) {
  match key {
    :page_up => state.turn_pages(-leaf_step)
    :page_down => state.turn_pages(leaf_step)
    :home => state.open_at(1)
    :end => state.open_at(book.page_count)
    :char('n') => state.next_mark()
    :char('p') => state.previous_mark()
    :char('j') => state.notebook.toggle(state.page_number())
    :char('w') => state.open_worksheet()
    :tab => state.show(:card)
    else => {}
  }
}

fn press_on_card(edit state: Game, key: Key) {
  match key {
    :up => state.move_pencil(-1)
    :down => state.move_pencil(1)
    :char(initial) if initial is 'a'..='f' | 'A'..='F' => {
      state.enter_reader(Reader.all[Int(initial.lower_ascii()) - Int('a')])
    }
    :char(digit) if digit is '1'..='6' => state.enter_bookmark(Int(digit) - Int('1'))
    :char('x') | :backspace | :delete => state.erase_bookmark()
    :left | :page_up => state.notebook.turn_leaves(-1)
    :right | :page_down => state.notebook.turn_leaves(1)
    :enter => state.hand_in()
    :char('w') => state.open_worksheet()
    :tab | :escape => state.show(:reading)
    else => {}
  }
}

fn press_on_worksheet(edit state: Game, key: Key) {
  match key {
    :up => state.cursor.move(0, -1)
    :down => state.cursor.move(0, 1)
    :left => state.cursor.move(-1, 0)
    :right => state.cursor.move(1, 0)
    :char('o') => state.mark_square(true)
    :char('x') => state.mark_square(false)
    :char(' ') => state.mark_square(none)
    :char('h') => state.take_hint()
    :enter => state.follow_hint()
    :char('w') | :escape => state.close_worksheet()
    else => {}
  }
}

fn press_at_ending(edit state: Game, key: Key) {
  match key {
    :char('n') => state.take_next_book()
    :tab | :escape => state.show(:reading)
    else => {}
  }
}
