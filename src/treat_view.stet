// Draws the treats that hang over the street.
import ./canvas { Canvas, Color, Ink }
import ./layout { row_of, walker_column }
import ./palette { balloon }
import ./street { Treat, block_length }
import ./walk { Walk }

const biscuit: Color = 230

const bone_width = "●═6═●".char_count()

pub fn treats_in_view(walk: Walk, columns: Size) -> List<Treat> {
  var found = List<Treat>()
  for block in walk.blocks()..=(walk.distance + columns) / block_length {
    treat = walk.street.treat_in(block)
    if walk.caught != treat { found.push(treat) }
  }

  found
}

fn bone_column(walk: Walk, treat: Treat) -> Int {
  walker_column + treat.distance - walk.distance - bone_width / 2
}

// Whether `width` cells of this level, from column `left` on, have any of the treat's bone in them.
pub fn covers_bone(walk: Walk, treat: Treat, level: Int, left: Int, width: Size) -> Bool {
  treat.level == level and left - bone_width < bone_column(walk, treat) < left + width
}

// It's a bone with its row's number on it. It has no blocks as an obstacle has, and no box as a tag
// has.
pub fn draw_treat(edit canvas: Canvas, walk: Walk, treat: Treat) {
  left = bone_column(walk, treat)
  row = row_of(canvas, treat.level)
  for index, line in [" _ ", "(_)", " ┊ "] {
    canvas.stamp(left + 1, row - 3 + index, line, Ink { color: balloon, bold: true })
  }

  canvas.write(left, row, "●═{treat.level}═●", Ink { color: biscuit, bold: true })
}
