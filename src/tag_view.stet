// Draws each obstacle's tag.
import ./advice { Advice, advice_for }
import ./canvas { Canvas, Color, Ink }
import ./layout { first_tag_column, row_of, ruler_levels }
import ./obstacle_view { middle_column }
import ./street { Kind, Obstacle }
import ./treat_view { covers_bone, treats_in_view }
import ./walk { Walk, body_rows }

const shortest_tag = " 2+ ↑ ".char_count()

// A tag stays until its obstacle is past. The tags line up beside the leashes, nearest first, so
// that none covers another.
pub fn draw_tags(edit canvas: Canvas, walk: Walk, obstacles: [Obstacle]) {
  treats = treats_in_view(walk, canvas.columns)
  var free_column = first_tag_column
  for obstacle in obstacles {
    if walk.distance >= obstacle.end() { continue }
    tag = tag_for(obstacle.kind, advice_for(walk, obstacle.kind))
    width = tag.text.char_count()
    left = tag_column(middle_column(walk, obstacle), width, free_column, canvas.columns)

    // It moves up a row while a treat is in its place.
    var level = tag_level(obstacle.kind)
    if treats.any(treat => covers_bone(walk, treat, level, left, width)) { level += 1 }
    canvas.write(left, row_of(canvas, level), tag.text, tag.ink)
    free_column = left + width + 1
  }
}

data Tag { text: Text, ink: Ink }

// A tag gives the heights that get by, and what to do about them.
fn tag_for(kind: Kind, needed: Advice) -> Tag {
  heights = if kind.hangs_overhead() { "{kind.lowest}-{kind.highest}" } else { "{kind.lowest}+" }
  (mark, color) = mark_and_color(needed)
  Tag { text: " {heights} {mark} ", ink: Ink { color: 16, background: color, bold: true } }
}

table mark_and_color(needed: Advice) -> (Str, Color) {
  :stay     => ("ok", 120)
  :rise     => ("↑", 227)
  :duck     => ("↓", 227)
  :untangle => ("untangle!", 203)
}

// Where a tag starts. It's centered on its obstacle's `middle`, but not left of `free_column`.
fn tag_column(middle: Int, width: Size, free_column: Int, columns: Size) -> Int {
  left = max(middle - width / 2, free_column)

  // A tag that has scrolled into view stays whole if its advice gets longer.
  if middle + shortest_tag / 2 <= columns { min(left, columns - width) } else { left }
}

// A tag goes over its obstacle, or under it if it hangs.
fn tag_level(kind: Kind) -> Int {
  // A tag that moves up is still on the ruler's rows, which the pause card and the notices avoid.
  claim 1 <= result < ruler_levels

  if kind.hangs_overhead() { kind.highest + body_rows - 1 } else { kind.lowest + 1 }
}
