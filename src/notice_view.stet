// Draws the notices that show over the street while the walk goes on.
import ./canvas { Canvas, Ink }
import ./layout { notice_column, notice_rows }
import ./palette { balloon, bold_white, card, heading }
import ./street { clear_length }
import ./walk { Walk }

// A catch is announced for this many steps.
const catch_notice_steps = 20

pub fn draw_bump(edit canvas: Canvas, walk: Walk) {
  obstacle = walk.bumped else return
  if walk.distance >= obstacle.end() + clear_length { return }
  text = " BONK! The {obstacle.kind.title} startles the dogs. "
  ink = Ink { ..bold_white, background: 160 }
  canvas.write(notice_column, notice_rows(canvas).bump, text, ink)
}

pub fn draw_stopping(edit canvas: Canvas) {
  ink = Ink { ..heading, background: card }
  canvas.write(notice_column, notice_rows(canvas).stopping, " Stopping    Q: quit ", ink)
}

pub fn draw_catch(edit canvas: Canvas, walk: Walk) {
  treat = walk.caught else return
  if walk.distance >= treat.distance + catch_notice_steps { return }
  ink = Ink { ..bold_white, background: balloon }
  canvas.write(notice_column, notice_rows(canvas).caught, " Caught a treat! ", ink)
}
