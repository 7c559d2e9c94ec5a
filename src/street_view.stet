// Draws the street from the side: the skyline, the obstacles, the treats and the walker.
import random
import ./advice { Advice, advice_for }
import ./canvas { Canvas, Color, Ink }
import ./crossing { lane_count }
import ./layout { first_tag_column, handle_column, row_of, ruler_levels, walker_column }
import ./leash_view { color_of, falling, look_of, rising }
import ./notice_view
import ./obstacle_art { Picture }
import ./palette { balloon, bold_white, white }
import ./street { Kind, Obstacle, Treat, block_length, lot_length }
import ./walk { Walk, body_rows }

const sky: Color = 17
const building_width = 14

const biscuit: Color = 230

const shortest_tag = " 2+ ↑ ".char_count()
const bone_width = "●═6═●".char_count()

pub fn paint(walk: Walk, columns: Size, rows: Size) -> Canvas {
  var canvas = Canvas.new(columns, rows, sky)
  draw_skyline(edit canvas, walk)
  draw_limit(edit canvas, walk)

  // One leg passes behind an obstacle and the other in front, so that the walker straddles it. Both
  // pass in front of a trunk.
  obstacles = obstacles_in_view(walk, columns)
  for obstacle in obstacles { draw_overhead(edit canvas, walk, obstacle) }
  draw_leg(edit canvas, walk, -1)
  for obstacle in obstacles { draw_standing(edit canvas, walk, obstacle) }
  draw_leg(edit canvas, walk, 1)
  draw_body(edit canvas, walk)

  // A treat floats in front of the walker, and behind the leashes and the ruler.
  for treat in treats_in_view(walk, columns) { draw_treat(edit canvas, walk, treat) }
  draw_hanging_leashes(edit canvas, walk)
  draw_ruler(edit canvas, walk)
  notice_view.draw_bump(edit canvas, walk)
  if not walk.is_knotted() {
    notice_view.draw_catch(edit canvas, walk)
    draw_tags(edit canvas, walk, obstacles)
  }

  canvas
}

// Nearest first.
fn obstacles_in_view(walk: Walk, columns: Size) -> List<Obstacle> {
  var found = List<Obstacle>()
  for lot in max(walk.distance - walker_column, 0) / lot_length
      ..=(walk.distance + columns) / lot_length {
    if walk.street.obstacle_on(lot) is some(obstacle) { found.push(obstacle) }
  }

  found
}

// The buildings are far off, so they go by slowly. They're only background colors, which keeps
// them from being taken for obstacles.
fn draw_skyline(edit canvas: Canvas, walk: Walk) {
  scrolled = walk.distance / 3
  for index in scrolled / building_width..=(scrolled + canvas.columns) / building_width {
    var rng = random.stream(walk.street.seed, -1 - index)
    left = index * building_width - scrolled
    height = rng.between(canvas.rows / 3, canvas.rows * 5 / 6)
    top = row_of(canvas, height)
    canvas.fill(
      left,
      top,
      building_width - rng.below(3),
      height,
      if index % 2 == 0 { 233 } else { 234 },
    )
    for row in top + 1..canvas.rows - 1 by 2 {
      for column in left + 2..left + building_width - 3 by 3 {
        canvas.fill(column, row, 2, 1, if rng.chance(0.12) { 58 } else { 235 })
      }
    }
  }
}

// Whatever stands above this line, in the tightest leash's color, is too tall to stride over.
fn draw_limit(edit canvas: Canvas, walk: Walk) {
  ink = Ink { color: color_of(walk.braid.dogs[walk.braid.tightest()]) }
  row = row_of(canvas, walk.greatest_height())
  for column in 1..canvas.columns by 2 { canvas.put(column, row, '¯', ink) }
}

// The mark beside the ruler is at the height that was asked for, even above the limit.
fn draw_ruler(edit canvas: Canvas, walk: Walk) {
  for level in 1..=ruler_levels {
    ink = if level == walk.height { bold_white } else { Ink { color: 244 } }
    canvas.write(
      0,
      row_of(canvas, level),
      if level <= walk.greatest_height() { "{level}" } else { "×" },
      ink,
    )
  }

  canvas.put(1, row_of(canvas, walk.wanted_height), '◄', bold_white)
}

// A tag stays until its obstacle is past. The tags line up beside the leashes, nearest first, so
// that none covers another.
fn draw_tags(edit canvas: Canvas, walk: Walk, obstacles: [Obstacle]) {
  treats = treats_in_view(walk, canvas.columns)
  var free_column = first_tag_column
  for obstacle in obstacles {
    if walk.distance >= obstacle.end() { continue }
    tag = tag_for(obstacle.kind, advice_for(walk, obstacle.kind))
    width = tag.text.char_count()
    left = tag_column(middle_column(walk, obstacle), width, free_column, canvas.columns)

    // It moves up a row while a treat is in its place.
    var level = tag_level(obstacle.kind)
    if treats.any(treat => covers_bone(walk, treat, level, left, width)) { level += 1 }
    canvas.write(left, row_of(canvas, level), tag.text, tag.ink)
    free_column = left + width + 1
  }
}

data Tag { text: Text, ink: Ink }

// A tag gives the heights that get by, and what to do about them.
fn tag_for(kind: Kind, needed: Advice) -> Tag {
  heights = if kind.hangs_overhead() { "{kind.lowest}-{kind.highest}" } else { "{kind.lowest}+" }
  (mark, color) = mark_and_color(needed)
  Tag { text: " {heights} {mark} ", ink: Ink { color: 16, background: color, bold: true } }
}

table mark_and_color(needed: Advice) -> (Str, Color) {
  :stay     => ("ok", 120)
  :rise     => ("↑", 227)
  :duck     => ("↓", 227)
  :untangle => ("untangle!", 203)
}

// Where a tag starts. It's centered on its obstacle's `middle`, but not left of `free_column`.
fn tag_column(middle: Int, width: Size, free_column: Int, columns: Size) -> Int {
  left = max(middle - width / 2, free_column)

  // A tag that has scrolled into view stays whole if its advice gets longer.
  if middle + shortest_tag / 2 <= columns { min(left, columns - width) } else { left }
}

// A tag goes over its obstacle, or under it if it hangs.
fn tag_level(kind: Kind) -> Int {
  // A tag that moves up is still on the ruler's rows, which the pause card and the notices avoid.
  claim 1 <= result < ruler_levels

  if kind.hangs_overhead() { kind.highest + body_rows - 1 } else { kind.lowest + 1 }
}

fn treats_in_view(walk: Walk, columns: Size) -> List<Treat> {
  var found = List<Treat>()
  for block in walk.blocks()..=(walk.distance + columns) / block_length {
    treat = walk.street.treat_in(block)
    if walk.caught != treat { found.push(treat) }
  }

  found
}

fn bone_column(walk: Walk, treat: Treat) -> Int {
  walker_column + treat.distance - walk.distance - bone_width / 2
}

// Whether `width` cells of this level, from column `left` on, have any of the treat's bone in them.
fn covers_bone(walk: Walk, treat: Treat, level: Int, left: Int, width: Size) -> Bool {
  treat.level == level and left - bone_width < bone_column(walk, treat) < left + width
}

// It's a bone with its row's number on it. It has no blocks as an obstacle has, and no box as a tag
// has.
fn draw_treat(edit canvas: Canvas, walk: Walk, treat: Treat) {
  left = bone_column(walk, treat)
  row = row_of(canvas, treat.level)
  for index, line in [" _ ", "(_)", " ┊ "] {
    canvas.stamp(left + 1, row - 3 + index, line, Ink { color: balloon, bold: true })
  }

  canvas.write(left, row, "●═{treat.level}═●", Ink { color: biscuit, bold: true })
}

fn left_column(walk: Walk, obstacle: Obstacle) -> Int {
  walker_column + obstacle.start - walk.distance
}

fn middle_column(walk: Walk, obstacle: Obstacle) -> Int {
  left_column(walk, obstacle) + obstacle.kind.width / 2
}

fn draw_overhead(edit canvas: Canvas, walk: Walk, obstacle: Obstacle) {
  kind = obstacle.kind
  (picture, support) = obstacle_art.overhead(kind) else return
  middle = middle_column(walk, obstacle)
  headroom = kind.highest + body_rows
  match support {
    :trunk => canvas.fill(middle - 1, row_of(canvas, headroom), 2, headroom, 94)
    :rope => for row in 0..row_of(canvas, headroom + picture.size) {
      canvas.put(middle, row, '│', Ink { color: 250 })
    }
  }

  draw_picture(edit canvas, picture, left_column(walk, obstacle), headroom + 1)
}

fn draw_standing(edit canvas: Canvas, walk: Walk, obstacle: Obstacle) {
  draw_picture(edit canvas, obstacle_art.standing(obstacle.kind), left_column(walk, obstacle), 1)
}

fn draw_picture(edit canvas: Canvas, picture: Picture, left: Int, bottom_level: Int) {
  top = row_of(canvas, bottom_level + picture.size - 1)
  for index, (color, text) in picture {
    indent = text.size - text.trim_start().size
    canvas.write(left + indent, top + index, text.trim(), Ink { color })
  }
}

// `side` is -1 for the far leg and 1 for the near one. They take turns to swing out at the knee.
fn draw_leg(edit canvas: Canvas, walk: Walk, side: Int) {
  ink = Ink { color: if side < 0 { 248 } else { white } }
  hip = walker_column + side
  knee = (walk.height + 1) / 2
  swing = if (walk.distance / 2 % 2 == 0) == (side < 0) { side } else { 0 }
  for level in 2..=walk.height {
    row = row_of(canvas, level)
    if level > knee {
      canvas.put(hip, row, if level == walk.height { '║' } else { '┃' }, ink)
    } else if level == knee and swing != 0 {
      canvas.put(hip + swing, row, if swing > 0 { falling } else { rising }, ink)
    } else {
      canvas.put(hip + swing, row, '│', ink)
    }
  }

  if walk.height > 0 { canvas.put(hip + swing, row_of(canvas, 1), '▙', ink) }
}

fn draw_body(edit canvas: Canvas, walk: Walk) {
  coat = row_of(canvas, walk.height + 1)
  face = if walk.is_knotted() {
    "(x_x)"
  } else if walk.greatest_height() <= 3 {
    "(°o°)"
  } else {
    "(•‿•)"
  }

  canvas.write(walker_column - 2, coat - 2, "▄███▄", Ink { color: 141 })
  canvas.write(walker_column - 2, coat - 1, face, Ink { color: 223, bold: true })
  canvas.write(walker_column - 2, coat, "▐███▙▄", Ink { color: 209 })
}

// From the hand to the ground.
fn draw_hanging_leashes(edit canvas: Canvas, walk: Walk) {
  coat = row_of(canvas, walk.height + 1)
  for handle in 0..lane_count {
    look = look_of(walk.braid, handle)
    canvas.put(handle_column(handle), coat, '▄', Ink { color: look.ink.color })
    for row in coat + 1..canvas.rows {
      canvas.put(handle_column(handle), row, look.vertical, look.ink)
    }
  }
}
