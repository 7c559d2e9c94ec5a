// What the screen shows.
import extra/term_ui as ui
import ./controls
import ./game { Game }
import ./sidewalk_view

// This runs again after every key or timer, so the game changes only inside a handler.
pub fn show(edit game: Game) {
  controls.handle_keys(edit game)
  if game.phase() is :walking and ui.every("step", game.walk.pace()) { game.walk.step() }
  ui.label("THE VERY TALL DOG WALKER")
  ui.canvas((edit frame) => sidewalk_view.paint(game.walk, frame.columns).show(edit frame, 0))
}
