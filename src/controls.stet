// What each key does.
import extra/term_ui as ui
import ./braid { full_slack }
import ./crossing { Way, lane_count }
import ./game { Game }
import ./keys { pass_key }
import ./walk { Walk }

pub fn handle_keys(edit game: Game) {
  // Legs and leashes can't be moved before the start or during a pause.
  claim if (old game).phase() is :title | :paused { identical(game.walk, old game.walk) }

  // No key ends a walk short of a knot, or changes a score.
  claim if not (old game.walk).is_knotted() {
    game.walk.street == old game.walk.street and game.walk.distance == old game.walk.distance
  }

  claim game.best() == (old game).best()

  // Leashes are only passed by the key for that pair and that way.
  claim before Walk.pass(_, gap, way) { last is_letter_pressed(pass_key(gap, way)) returned true }

  if game.phase() is :walking {
    steer(edit game.walk)

    // Q is next to A, so it only quits once a pause has been asked for.
    if game.is_stopping() {
      handle_quit_key()
    } else if ui.is_pressed(:char(' ')) or ui.is_pressed(:escape) or is_letter_pressed('Q') {
      game.ask_to_pause()
    }
  } else {
    if game.phase() is :knotted {
      // A Space here may be one that came too late to pause.
      if ui.is_pressed(:enter) { game.start_next_walk() }
    } else if ui.is_pressed(:char(' ')) or ui.is_pressed(:enter) {
      if game.phase() is :title { game.start() } else { game.resume() }
    }

    handle_quit_key()
  }
}

pub fn handle_quit_key() {
  if is_letter_pressed('Q') { ui.quit() }
}

// Whether Ctrl-Z was pressed. The key is passed on, since `ui.run` only suspends the program if no
// handler takes it.
pub fn is_suspending() -> Bool {
  var is_pressed = false
  ui.intercept_keys(event => {
    if event is :key(:char('z'), :ctrl) { is_pressed = true }
    false
  })

  is_pressed
}

fn steer(edit walk: Walk) {
  if ui.is_pressed(:up) { walk.reach_higher() }
  if ui.is_pressed(:down) { walk.reach_lower() }
  if ui.is_pressed(:right) { walk.reach_for(full_slack) }
  if ui.is_pressed(:left) { walk.reach_for(1) }
  if is_letter_pressed('T') { walk.give_treat() }
  if is_backspace_pressed() { walk.take_back_pass() }
  for gap in 0..lane_count - 1 {
    for way in Way.all {
      if is_letter_pressed(pass_key(gap, way)) { walk.pass(gap, way) }
    }
  }
}

// Most terminals send 127 for Backspace. The others send 8, which is read as Ctrl-H.
fn is_backspace_pressed() -> Bool {
  ui.is_pressed(:backspace) or ui.is_pressed(:char('h'), mods: :ctrl)
}

// Caps Lock makes no difference.
fn is_letter_pressed(capital: Char) -> Bool {
  ui.is_pressed(:char(capital.lower_ascii())) or ui.is_pressed(:char(capital))
}
