// Plays the game through its screen and keys, with no terminal.
import extra/term_ui as ui
import extra/tui { Frame }
import ./crossing { Crossing, Gap, Way }
import ./fairness { untangled }
import ./game { Game }
import ./keys
import ./onlooker { Screen }
import ./view

pub data Player { game: Game, session: ui.Session }

pub fn Player.new(seed: Int, size: (Int, Int) = (80, 24)) -> Player {
  Player { game: Game.new(seed), session: ui.Session.new(size) }
}

pub fn Player.look(edit self) -> Frame {
  @session.render((edit provider) => with ui.View = edit provider { view.show(edit @game) })
}

pub fn Player.sees(edit self, text: Str) -> Bool { @look().text().contains(text) }

pub fn Player.screen(edit self) -> Screen { Screen.new(@look()) }

// The crossings that are drawn, from the hand to the dogs.
pub fn Player.crossings(edit self) -> List<Crossing> {
  @screen().crossings().map(seen => seen.crossing)
}

// The heights that are marked on the ruler.
pub fn Player.marks(edit self) -> List<Int> { @screen().marked_heights() }

// The line and the column where this text starts, counting from 1 at the top left.
pub fn Player.place_of(edit self, text: Str) -> (Int, Int)? {
  for index, line in @look().text().lines() {
    if line.cut_text(text) is (before, some(_)) { return (index + 1, before.char_count() + 1) }
  }

  none
}

pub fn Player.press(edit self, keys: Str) {
  @session.send_keys(keys)
  _ = @look()
}

pub fn Player.expect_ignored(edit self, keys: Str) {
  before = @look().text()
  @press(keys)
  expect @look().text() == before
}

// A real resize is drawn at once, without waiting for the timer.
pub fn Player.resize(edit self, size: (Int, Int)) {
  @session.resize(size)
  _ = @look()
}

// Makes the window too small for the game.
pub fn Player.shrink(edit self) { @resize((60, 20)) }

pub fn Player.restore(edit self) { @resize((80, 24)) }

// Ctrl-Z, and then fg. A suspended Session takes no more keys, so a new one takes its place.
pub fn Player.suspend(edit self) {
  @session.send_keys("\x1a")
  frame = @look()
  @session = ui.Session.new((frame.columns, frame.rows))
  _ = @look()
}

pub fn Player.wait(edit self, steps: Int) {
  for _ in 0..steps { @let_pass(@game.walk.pace()) }
}

pub fn Player.walk_to(edit self, distance: Int) {
  @wait(distance - @game.walk.distance)
  expect @game.walk.distance == distance
}

pub fn Player.let_pass(edit self, time: Duration) {
  @session.advance(time)
  _ = @look()
}

pub type StepCount = Int where 0 <= it <= 25

// Something that happens to the game. A test that generates these says which kinds, by a `where`.
pub type Input =
  | pass(Gap, Way)
  | take_back
  | taller
  | shorter
  | tallest
  | lowest
  | treat
  | space
  | enter
  | escape
  | q
  | knot  // enough passes to tie one in any braid
  | suspend
  | small_window      // which is then made large again
  | wait(u8)          // milliseconds
  | steps(StepCount)  // with the dogs kept from tying a knot of their own
  | skip_ahead        // 25 steps that aren't drawn

pub fn Player.give(edit self, input: Input) {
  match input {
    :pass(gap, way) => @press("{keys.pass_key(gap, way)}")
    :take_back => @press(backspace)
    :taller => @press(up)
    :shorter => @press(down)
    :tallest => @press(right)
    :lowest => @press(left)
    :treat => @press("t")
    :space => @press(space)
    :enter => @press(enter)
    :escape => @press(escape)
    :q => @press("q")
    :knot => @press("a".repeat(20))
    :suspend => @suspend()
    :small_window => {
      @shrink()
      @restore()
    }
    :wait(ms) => @let_pass(Duration.from_ms(ms))
    :steps(count) => for _ in 0..count {
      if not @game.walk.is_knotted() { @game.walk = untangled(@game.walk) }
      @wait(1)
    }
    :skip_ahead => if @game.phase() is :walking {
      for _ in 0..25 { @game.walk.step() }
    }
  }
}

pub const up = "\x1b[A"
pub const down = "\x1b[B"
pub const right = "\x1b[C"
pub const left = "\x1b[D"
pub const backspace = "\x7f"
pub const space = " "
pub const enter = "\r"
pub const escape = "\x1b"

// Space has three jobs. These names say which one a test means.
pub const start = space
pub const pause = space
pub const resume = space

// The second pause has to wait, so the screen says "Stopping" for the next 20 steps.
pub const pause_too_soon = pause + resume + pause
