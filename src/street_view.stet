// Draws the street from the side, in layers from the back to the front.
import ./canvas { Canvas, Color }
import ./notice_view { draw_bump, draw_catch }
import ./obstacle_view { draw_overhead, draw_standing, obstacles_in_view }
import ./skyline_view { draw_skyline }
import ./tag_view { draw_tags }
import ./treat_view { draw_treat, treats_in_view }
import ./walk { Walk }
import ./walker_view { draw_body, draw_hanging_leashes, draw_leg, draw_limit, draw_ruler }

const sky: Color = 17

pub fn paint(walk: Walk, columns: Size, rows: Size) -> Canvas {
  var canvas = Canvas.new(columns, rows, sky)
  draw_skyline(edit canvas, walk)
  draw_limit(edit canvas, walk)

  // One leg passes behind an obstacle and the other in front, so that the walker straddles it. Both
  // pass in front of a trunk.
  obstacles = obstacles_in_view(walk, columns)
  for obstacle in obstacles { draw_overhead(edit canvas, walk, obstacle) }
  draw_leg(edit canvas, walk, -1)
  for obstacle in obstacles { draw_standing(edit canvas, walk, obstacle) }
  draw_leg(edit canvas, walk, 1)
  draw_body(edit canvas, walk)

  // A treat floats in front of the walker, and behind the leashes and the ruler.
  for treat in treats_in_view(walk, columns) { draw_treat(edit canvas, walk, treat) }
  draw_hanging_leashes(edit canvas, walk)
  draw_ruler(edit canvas, walk)
  draw_bump(edit canvas, walk)
  if not walk.is_knotted() {
    draw_catch(edit canvas, walk)
    draw_tags(edit canvas, walk, obstacles)
  }

  canvas
}
