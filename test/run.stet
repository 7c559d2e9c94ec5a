// Types into the built program, PROGRAM, on a terminal of its own, and checks what it draws.
//
// Keep this to starting, a key or two and quitting. Test whole screens with a ui.Session.
import exec
import net
import settings
import tasks
import extra/tui

// Plays the program's output on `screen`, which is a terminal emulator, until that shows `text`.
fn wait_for(terminal: net.Conn, edit screen: tui.Pane, text: Str) {
  var has_shown = screen.frame(0).text().contains(text)
  while not has_shown {
    output = tasks.limit_waits(10s, () => terminal.next()) catch _ { none }
    bytes = output else panic("it didn't show {text}, but {screen.frame(0).text()}")

    // The game doesn't wait, so on a busy machine the text may come and go within one read.
    for piece in bytes.chunks(256) {
      _ = screen.push(piece)
      has_shown = has_shown or screen.frame(0).text().contains(text)
    }
  }
}

fn main() {
  program = settings.program("PROGRAM") else panic("PROGRAM isn't set")
  options = exec.Start {
    input: :terminal,
    output: :terminal,
    rows: 24,
    columns: 80,
    input_permit: exec.any_input(),
  }

  :started(child) = exec.start(program, options) else panic("it didn't start")
  terminal = Exec.stream(child, :input) else panic("it has no terminal")
  var screen = tui.Pane.new(80, 24, 0)
  wait_for(terminal, edit screen, "DOG WALKER")

  // Set off, and shoot up to full height.
  terminal.add(" \x1b[C".bytes)
  wait_for(terminal, edit screen, "Height 9 of 9")

  // Give the dogs the treat that a walk starts with.
  terminal.add("t".bytes)
  wait_for(terminal, edit screen, "Heel!")

  // Twist two leashes into a knot.
  terminal.add("a".repeat(20).bytes)
  wait_for(terminal, edit screen, "WHAT A KNOT!")
  terminal.add("q".bytes)

  // Read to the end, since it can't end while the terminal's buffer is full.
  while tasks.limit_waits(10s, () => terminal.next()) is not none {}
  if not exec.wait_for_end(child) is :exited(0) { panic("it didn't end cleanly") }
}
