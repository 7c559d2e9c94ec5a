// What the screen shows, and what each key does.
import extra/term_ui as ui

pub fn show() {
  ui.label("THE VERY TALL DOG WALKER")
  if ui.is_pressed(:char('q')) { ui.quit() }
}
