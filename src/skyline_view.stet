// Draws the buildings behind the street.
import random
import ./canvas { Canvas }
import ./layout { row_of }
import ./walk { Walk }

const building_width = 14

// The buildings are far off, so they go by slowly. They're only background colors, which keeps
// them from being taken for obstacles.
pub fn draw_skyline(edit canvas: Canvas, walk: Walk) {
  scrolled = walk.distance / 3
  for index in scrolled / building_width..=(scrolled + canvas.columns) / building_width {
    var rng = random.stream(walk.street.seed, -1 - index)
    left = index * building_width - scrolled
    height = rng.between(canvas.rows / 3, canvas.rows * 5 / 6)
    top = row_of(canvas, height)
    canvas.fill(
      left,
      top,
      building_width - rng.below(3),
      height,
      if index % 2 == 0 { 233 } else { 234 },
    )
    for row in top + 1..canvas.rows - 1 by 2 {
      for column in left + 2..left + building_width - 3 by 3 {
        canvas.fill(column, row, 2, 1, if rng.chance(0.12) { 58 } else { 235 })
      }
    }
  }
}
