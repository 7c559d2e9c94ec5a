// Draws the obstacles, with the pictures in obstacle_art.stet.
import ./canvas { Canvas, Ink }
import ./layout { row_of, walker_column }
import ./obstacle_art { Picture }
import ./street { Obstacle, lot_length }
import ./walk { Walk, body_rows }

// Nearest first.
pub fn obstacles_in_view(walk: Walk, columns: Size) -> List<Obstacle> {
  var found = List<Obstacle>()
  for lot in max(walk.distance - walker_column, 0) / lot_length
      ..=(walk.distance + columns) / lot_length {
    if walk.street.obstacle_on(lot) is some(obstacle) { found.push(obstacle) }
  }

  found
}

fn left_column(walk: Walk, obstacle: Obstacle) -> Int {
  walker_column + obstacle.start - walk.distance
}

pub fn middle_column(walk: Walk, obstacle: Obstacle) -> Int {
  left_column(walk, obstacle) + obstacle.kind.width / 2
}

pub fn draw_overhead(edit canvas: Canvas, walk: Walk, obstacle: Obstacle) {
  kind = obstacle.kind
  (picture, support) = obstacle_art.overhead(kind) else return
  middle = middle_column(walk, obstacle)
  headroom = kind.highest + body_rows
  match support {
    :trunk => canvas.fill(middle - 1, row_of(canvas, headroom), 2, headroom, 94)
    :rope => for row in 0..row_of(canvas, headroom + picture.size) {
      canvas.put(middle, row, '│', Ink { color: 250 })
    }
  }

  draw_picture(edit canvas, picture, left_column(walk, obstacle), headroom + 1)
}

pub fn draw_standing(edit canvas: Canvas, walk: Walk, obstacle: Obstacle) {
  draw_picture(edit canvas, obstacle_art.standing(obstacle.kind), left_column(walk, obstacle), 1)
}

fn draw_picture(edit canvas: Canvas, picture: Picture, left: Int, bottom_level: Int) {
  top = row_of(canvas, bottom_level + picture.size - 1)
  for index, (color, text) in picture {
    indent = text.size - text.trim_start().size
    canvas.write(left + indent, top + index, text.trim(), Ink { color })
  }
}
