// Draws the walker, and the ruler and the limit that they're measured against.
import ./canvas { Canvas, Ink }
import ./crossing { lane_count }
import ./layout { handle_column, row_of, ruler_levels, walker_column }
import ./leash_view { color_of, falling, look_of, rising }
import ./palette { bold_white, white }
import ./walk { Walk }

// `side` is -1 for the far leg and 1 for the near one. They take turns to swing out at the knee.
pub fn draw_leg(edit canvas: Canvas, walk: Walk, side: Int) {
  ink = Ink { color: if side < 0 { 248 } else { white } }
  hip = walker_column + side
  knee = (walk.height + 1) / 2
  swing = if (walk.distance / 2 % 2 == 0) == (side < 0) { side } else { 0 }
  for level in 2..=walk.height {
    row = row_of(canvas, level)
    if level > knee {
      canvas.put(hip, row, if level == walk.height { '║' } else { '┃' }, ink)
    } else if level == knee and swing != 0 {
      canvas.put(hip + swing, row, if swing > 0 { falling } else { rising }, ink)
    } else {
      canvas.put(hip + swing, row, '│', ink)
    }
  }

  if walk.height > 0 { canvas.put(hip + swing, row_of(canvas, 1), '▙', ink) }
}

pub fn draw_body(edit canvas: Canvas, walk: Walk) {
  coat = row_of(canvas, walk.height + 1)
  face = if walk.is_knotted() {
    "(x_x)"
  } else if walk.greatest_height() <= 3 {
    "(°o°)"
  } else {
    "(•‿•)"
  }

  canvas.write(walker_column - 2, coat - 2, "▄███▄", Ink { color: 141 })
  canvas.write(walker_column - 2, coat - 1, face, Ink { color: 223, bold: true })
  canvas.write(walker_column - 2, coat, "▐███▙▄", Ink { color: 209 })
}

// From the hand to the ground.
pub fn draw_hanging_leashes(edit canvas: Canvas, walk: Walk) {
  coat = row_of(canvas, walk.height + 1)
  for handle in 0..lane_count {
    look = look_of(walk.braid, handle)
    canvas.put(handle_column(handle), coat, '▄', Ink { color: look.ink.color })
    for row in coat + 1..canvas.rows {
      canvas.put(handle_column(handle), row, look.vertical, look.ink)
    }
  }
}

// The mark beside the ruler is at the height that was asked for, even above the limit.
pub fn draw_ruler(edit canvas: Canvas, walk: Walk) {
  for level in 1..=ruler_levels {
    ink = if level == walk.height { bold_white } else { Ink { color: 244 } }
    canvas.write(
      0,
      row_of(canvas, level),
      if level <= walk.greatest_height() { "{level}" } else { "×" },
      ink,
    )
  }

  canvas.put(1, row_of(canvas, walk.wanted_height), '◄', bold_white)
}

// Whatever stands above this line, in the tightest leash's color, is too tall to stride over.
pub fn draw_limit(edit canvas: Canvas, walk: Walk) {
  ink = Ink { color: color_of(walk.braid.dogs[walk.braid.tightest()]) }
  row = row_of(canvas, walk.greatest_height())
  for column in 1..canvas.columns by 2 { canvas.put(column, row, '¯', ink) }
}
