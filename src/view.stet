// What the screen shows.
import extra/term_ui as ui
import extra/tui { Frame }
import ./controls
import ./game { Game }
import ./layout { min_columns, min_rows }
import ./notice_view
import ./sidewalk_view
import ./street_view
import ./text_view
import ./walk { Walk }

// This runs again after every key or timer, so the walk changes only inside a handler.
pub fn show(edit game: Game) {
  // A walk goes on until its knot, and the best score is never lost.
  claim if not (old game.walk).is_knotted() {
    game.walk.street == old game.walk.street and game.walk.distance >= old game.walk.distance
  }

  claim game.best() >= (old game).best()

  // Nothing moves until the walk starts or goes on.
  claim if (old game).phase() is :title | :paused and game.phase() is :title | :paused {
    identical(game.walk, old game.walk)
  }

  // Only the player starts a walk or ends a pause, by Space or Enter.
  claim if not (old game).phase() is :walking and game.phase() is :walking {
    Game.start called or Game.resume called or Game.start_next_walk called
  }

  claim before Game.start(_) {
    last ui.is_pressed(key) returned true and key is :char(' ') | :enter
  }

  claim before Game.resume(_) {
    last ui.is_pressed(key) returned true and key is :char(' ') | :enter
  }

  claim before Game.start_next_walk(_) { last ui.is_pressed(key) returned true and key is :enter }

  // The score card stays until Enter is pressed.
  claim if (old game).phase() is :knotted {
    ui.is_pressed(:enter) returned true
      or (identical(game.walk, old game.walk) and game.earlier_best == old game.earlier_best)
  }

  // The dogs only come to heel for a treat, and only T gives one.
  claim if game.walk.heel_steps > old game.walk.heel_steps { Walk.give_treat called }
  claim before Walk.give_treat(_) {
    last ui.is_pressed(key) returned true and key is :char('t') | :char('T')
  }

  // Only Backspace takes a pass back, by one of its two codes.
  claim before Walk.take_back_pass(_) {
    last ui.is_pressed(key, mods) returned true
      and (key, mods) is (:backspace, :plain) | (:char('h'), :ctrl)
  }

  // A step is only taken when its timer is due.
  claim before Walk.step(walk) { last ui.every("step", walk.pace()) returned true }

  ui.with_size((columns, rows) => show_in_window(edit game, columns, rows))
}

fn show_in_window(edit game: Game, columns: Size, rows: Size) {
  // A walk that can't be seen waits for the player, just as it was.
  claim if columns < 80 or rows < 24 {
    identical(game.walk, old game.walk) and not game.phase() is :walking
  }

  // So does one that's suspended.
  claim if controls.is_suspending returned true {
    identical(game.walk, old game.walk) and not game.phase() is :walking
  }

  // Going on from a pause is always noted, and the note lasts as long as the walk.
  claim if not (old game.walk).is_knotted() {
    has_gone_on = (old game).phase() is :paused and not game.phase() is :paused
    game.went_on_at == if has_gone_on { some(old game.walk.distance) } else { old game.went_on_at }
  }

  // From there, it's at least 20 steps to the next pause by a key other than Ctrl-Z.
  claim if columns >= 80
      and rows >= 24
      and not (controls.is_suspending returned true)
      and (old game).phase() is :walking
      and game.phase() is :paused {
    if game.went_on_at is some(start) { game.walk.distance >= start + 20 }
  }

  // A pause that has to wait isn't forgotten.
  claim if (old game).is_stopping() and game.phase() is :walking { game.is_stopping() }

  // One beat of the timer is never two steps.
  claim Walk.step.calls.size <= 1

  if columns < min_columns or rows < min_rows {
    ask_for_room(edit game)
    return
  }

  if controls.is_suspending() { game.interrupt() } else { controls.handle_keys(edit game) }
  if game.phase() is :walking and ui.every("step", game.walk.pace()) { game.walk.step() }
  ui.canvas((edit frame) => draw(edit frame, game))
}

fn ask_for_room(edit game: Game) {
  // This needs no handler, since pausing again changes nothing.
  game.interrupt()
  controls.handle_quit_key()
  ui.text(
    "The walker needs {min_columns} columns and {min_rows} rows. Enlarge the window, or press Q to quit."
  )
}

fn draw(edit frame: Frame, game: Game) {
  street_rows = layout.street_rows(frame.rows)
  var street = street_view.paint(game.walk, frame.columns, street_rows)
  text_view.draw_card(edit street, game)
  if game.is_stopping() { notice_view.draw_stopping(edit street) }

  text_view.score_bar(game, frame.columns).show(edit frame, 0)
  street.show(edit frame, 1)
  sidewalk_view.paint(game.walk, frame.columns).show(edit frame, 1 + street_rows)
  text_view.key_bar(frame.columns).show(edit frame, frame.rows - 1)
}
