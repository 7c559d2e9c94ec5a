// Draws the leashes on the sidewalk: each comes down from the hand, turns into its lane and weaves
// through the crossings to its dog.
import ./braid { Braid, Handle }
import ./canvas { Canvas, Color, Ink }
import ./crossing { Gap, Lane, Way, lane_count }
import ./dog { Dog }
import ./keys { pass_key }
import ./layout { first_crossing_column, handle_column }
import ./palette { bold_white }

const highlight: Color = 240

// The diagonals for drawing boxes, which meet at the corners of their cells.
pub const falling = '\u{2572}'
pub const rising = '\u{2571}'

// In 16 colors, these come out as red, cyan, magenta, yellow and green.
pub table color_of(dog: Dog) -> Color {
  :pip   => 215
  :otis  => 117
  :mabel => 219
  :ziggy => 227
  :bean  => 120
}

pub fn lane_row(lane: Lane) -> Int { 2 * lane + 1 }

fn gap_row(gap: Gap) -> Int { lane_row(gap) + 1 }

// How a leash is drawn. The tightest is heavier too, so that it stands out without color.
pub data Look { ink: Ink, horizontal: Char, vertical: Char, corner: Char }

pub fn look_of(braid: Braid, handle: Handle) -> Look {
  color = color_of(braid.dogs[handle])
  if handle == braid.tightest() {
    Look {
      ink: Ink { color, background: highlight, bold: true },
      horizontal: '━',
      vertical: '┃',
      corner: '┗',
    }
  } else {
    Look { ink: Ink { color }, horizontal: '─', vertical: '│', corner: '╰' }
  }
}

// Each crossing has a column of its own, in order. They close up when there are many.
pub fn resting_columns(count: Size, dog_column: Int) -> List<Int> {
  pitch = ((dog_column - first_crossing_column) / max(count, 1)).clamp(2, 5)
  List.filled_by(count, index => first_crossing_column + index * pitch)
}

// A piece of a leash, by the rows that it falls on its way in and on its way out.
table piece(fall_in: Int, fall_out: Int, horizontal: Char) -> Char {
  0  | 0  | _ => horizontal
  -1 | 1  | _ => '^'
  1  | -1 | _ => 'v'
  1  | _  | _ => falling
  _  | 1  | _ => falling
  _  | _  | _ => rising
}

// `columns` has the column of each crossing.
pub fn draw_leash(edit canvas: Canvas, braid: Braid, handle: Handle, columns: [Int], end: Int) {
  look = look_of(braid, handle)
  start = handle_column(handle)
  for row in 0..lane_row(handle) { canvas.put(start, row, look.vertical, look.ink) }
  canvas.put(start, lane_row(handle), look.corner, look.ink)

  var lane: Lane = handle, column = start + 1, fall_in = 0
  for index, each in braid.crossings {
    if not each.touches(lane) { continue }
    fall = each.lane_after(lane) - lane
    for at in column..columns[index] {
      fall_out = if at == columns[index] - 1 { fall } else { 0 }
      canvas.put(at, lane_row(lane), piece(fall_in, fall_out, look.horizontal), look.ink)
      fall_in = 0
    }

    is_on_top = (lane == each.gap) == (each.way is :over)
    if is_on_top {
      canvas.put(columns[index], gap_row(each.gap), piece(fall, fall, look.horizontal), look.ink)
    }

    (lane, column, fall_in) = (each.lane_after(lane), columns[index] + 1, fall)
  }

  for at in column..end {
    canvas.put(at, lane_row(lane), piece(fall_in, 0, look.horizontal), look.ink)
    fall_in = 0
  }
}

// Names each leash beside its handle, with its slack, and puts each pair's keys between them.
pub fn draw_labels(edit canvas: Canvas, braid: Braid) {
  for handle, dog in braid.dogs {
    is_tightest = handle == braid.tightest()
    ink = Ink { color: color_of(dog), bold: is_tightest, reverse: is_tightest }
    canvas.write(0, lane_row(handle), " {dog.title.pad_end(5)} {braid.slack(handle)} ", ink)
  }

  for gap in 0..lane_count - 1 {
    keys = "{pass_key(gap, :over)}{falling} {pass_key(gap, :under)}{rising}"
    canvas.write(2, gap_row(gap), keys, Ink { color: 250 })
  }
}

// Puts a key beside each crossing that it would undo.
pub fn draw_hints(edit canvas: Canvas, braid: Braid, columns: [Int]) {
  for gap in 0..lane_count - 1 {
    for way in Way.all {
      index = braid.undone_by_pass(gap, way) else continue
      canvas.put(columns[index] + 1, gap_row(gap), pass_key(gap, way), bold_white)
    }
  }
}
