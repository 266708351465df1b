// Plays book 1 in the built program, PROGRAM, on a terminal of its own: a look at the pages and the
// edge, every hint that there is, two wrong orders alone and the right one, a wrong answer, and
// then the right one.
import exec
import net
import settings
import tasks
import extra/tui

// Plays the program's output on `screen`, which is a terminal emulator, until that shows `text`.
fn wait_for(terminal: net.Conn, edit screen: tui.Pane, text: Str) {
  while not screen.frame(0).text().contains(text) {
    output = tasks.limit_waits(10s, () => terminal.next()) catch _ { none }
    _ = screen.push(output else panic("it didn't show {text}, but {screen.frame(0).text()}"))
  }
}

fn main() {
  program = settings.program("PROGRAM") else panic("PROGRAM isn't set")
  options = exec.Start {
    input: :terminal,
    output: :terminal,
    rows: 24,
    columns: 80,
    input_permit: exec.any_input(),
  }

  :started(child) = exec.start("{program} 1", options) else panic("it didn't start")
  terminal = Exec.stream(child, :input) else panic("it has no terminal")
  var screen = tui.Pane.new(80, 24, 0)
  wait_for(terminal, edit screen, "THE MUCH BORROWED BOOK")
  terminal.add(" ".bytes)
  wait_for(terminal, edit screen, "· 1 ·")
  terminal.add(" ".bytes)
  wait_for(terminal, edit screen, "· 2 ·")
  terminal.add("z".bytes)
  wait_for(terminal, edit screen, "No. 1")
  terminal.add("wo".bytes)
  wait_for(terminal, edit screen, "before Bram? Marked yes.")
  terminal.add("h".bytes)
  wait_for(terminal, edit screen, "That's untrue, so it's erased.")
  terminal.add("h".repeat(60).bytes)
  wait_for(terminal, edit screen, "Now fill in the card.")
  terminal.add("\x1b".bytes)
  wait_for(terminal, edit screen, "No. 1")
  terminal.add("\t\r".bytes)
  wait_for(terminal, edit screen, "NOT SO. You put")
  terminal.add("\tbfadce\r".bytes)
  wait_for(terminal, edit screen, "Press r for the whole reason.")
  terminal.add("r".bytes)
  wait_for(terminal, edit screen, "The bookmark on page")
  terminal.add("\tbfacde\r".bytes)
  wait_for(terminal, edit screen, "That's the right order.")
  terminal.add("356124\r".bytes)
  wait_for(terminal, edit screen, "You had Cleo giving up on page 42")
  terminal.add("\tbfacde356214\r".bytes)
  wait_for(terminal, edit screen, "Solved in 5 tries, with")
  terminal.add("q".bytes)

  // Read to the end, since it can't end while the terminal's buffer is full.
  while tasks.limit_waits(10s, () => terminal.next()) is not none {}
  if not exec.wait_for_end(child) is :exited(0) { panic("it didn't end cleanly") }
}
