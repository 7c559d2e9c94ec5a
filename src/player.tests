// Plays the game through its screen and keys, with no terminal.
import extra/term_ui as ui
import extra/tui { Frame }
import ./crossing { Gap, Way }
import ./game { Game }
import ./keys
import ./view

pub data Player { game: Game, session: ui.Session }

pub fn Player.new(seed: Int, size: (Int, Int) = (80, 24)) -> Player {
  Player { game: Game.new(seed), session: ui.Session.new(size) }
}

pub fn Player.look(edit self) -> Frame {
  @session.render((edit provider) => with ui.View = edit provider { view.show(edit @game) })
}

pub fn Player.sees(edit self, text: Str) -> Bool { @look().text().contains(text) }

pub fn Player.press(edit self, keys: Str) {
  @session.send_keys(keys)
  _ = @look()
}

pub fn Player.expect_ignored(edit self, keys: Str) {
  before = @look().text()
  @press(keys)
  expect @look().text() == before
}

// A real resize is drawn at once, without waiting for the timer.
pub fn Player.resize(edit self, size: (Int, Int)) {
  @session.resize(size)
  _ = @look()
}

// Ctrl-Z, and then fg. A suspended Session takes no more keys, so a new one takes its place.
pub fn Player.suspend(edit self) {
  @session.send_keys("\x1a")
  frame = @look()
  @session = ui.Session.new((frame.columns, frame.rows))
  _ = @look()
}

pub fn Player.wait(edit self, steps: Int) {
  for _ in 0..steps { @let_pass(@game.walk.pace()) }
}

pub fn Player.walk_to(edit self, distance: Int) {
  @wait(distance - @game.walk.distance)
  expect @game.walk.distance == distance
}

pub fn Player.let_pass(edit self, time: Duration) {
  @session.advance(time)
  _ = @look()
}

// A key, or so many milliseconds without one.
pub type Input =
  | pass(Gap, Way)
  | take_back
  | taller
  | shorter
  | tallest
  | lowest
  | treat
  | space
  | enter
  | escape
  | suspend
  | wait(u8)

pub fn Player.give(edit self, input: Input) {
  match input {
    :pass(gap, way) => @press("{keys.pass_key(gap, way)}")
    :take_back => @press(backspace)
    :taller => @press(up)
    :shorter => @press(down)
    :tallest => @press(right)
    :lowest => @press(left)
    :treat => @press("t")
    :space => @press(" ")
    :enter => @press("\r")
    :escape => @press("\x1b")
    :suspend => @suspend()
    :wait(ms) => @let_pass(Duration.from_ms(ms))
  }
}

pub const up = "\x1b[A"
pub const down = "\x1b[B"
pub const right = "\x1b[C"
pub const left = "\x1b[D"
pub const backspace = "\x7f"
