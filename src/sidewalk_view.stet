// Draws the sidewalk from above: the paving, the smells, the leashes, the dogs and the pouch.
import ./braid { Handle }
import ./canvas { Canvas, Color, Ink }
import ./crossing { lane_count }
import ./dog { Dog }
import ./layout { first_open_column, notice_column, sidewalk_rows }
import ./leash_view { color_of, lane_row }
import ./palette { bold_white }
import ./street { block_length }
import ./walk { Walk }

const paving: Color = 235
const joint: Color = 236
const slab_length = 12
const curb: Color = 245

// Each block ends at a crosswalk. Its stripes are yellow and lie across the lanes, since a gray
// band along a lane is the highlight.
const stripe: Color = 58
const stripe_width = 2
const crosswalk_length = 8

const dog_width = 7

// How far a dog has surged ahead of the pack, as it goes along.
const surges = [0, 0, 1, 2, 3, 3, 2, 1]

// How many columns a new crossing slides toward the hand in one step.
const slide_speed = 13

// The keys that undo crossings are shown for this many blocks.
const blocks_with_hints = 3

// A dog's back and head, and then its legs in two strides.
table sprite(dog: Dog) -> [Str; 3] {
  :pip   => ["  ▚  ▟▄", "  ▐▛▀█ ", "  ▞▀▀▚ "]
  :otis  => ["▖    ▟▄", "▜▛▀▀▜▛ ", "▟▀▀▀▀▙ "]
  :mabel => [" ●  ▐█▄", " ▐▛▀▜▌ ", " ▞▀▀▀▚ "]
  :ziggy => ["▚▄▄▄▟█▀", "▐▛▀▀▜▌ ", "▞▀▀▀▀▚ "]
  :bean  => [" ▗▄▄▙▙▖", " ▐▛▀▜▘ ", " ▞▀▀▚▘ "]
}

// A wider screen gives half of its extra room to the braid, and half to the smells.
fn dog_column(columns: Size) -> Int { 19 + columns / 2 }

pub fn paint(walk: Walk, columns: Size) -> Canvas {
  var canvas = Canvas.new(columns, sidewalk_rows, paving)
  draw_paving(edit canvas, walk)
  draw_pouch(edit canvas, walk)
  draw_smells(edit canvas, walk)
  leash_view.draw_labels(edit canvas, walk.braid)
  crossings = crossing_columns(walk, dog_column(columns))
  for handle in 0..lane_count { draw_dog(edit canvas, walk, handle, crossings) }

  if walk.blocks() < blocks_with_hints { leash_view.draw_hints(edit canvas, walk.braid, crossings) }
  canvas
}

fn draw_paving(edit canvas: Canvas, walk: Walk) {
  for column in first_open_column..canvas.columns {
    along = (walk.distance + column) % block_length
    into_crosswalk = along - (block_length - crosswalk_length)
    if into_crosswalk >= 0 and into_crosswalk % (stripe_width + 1) < stripe_width {
      canvas.fill(column, 0, 1, canvas.rows, stripe)
    } else if along % slab_length == 0 {
      canvas.fill(column, 0, 1, canvas.rows, joint)
    }
  }

  canvas.write(0, 0, "▔".repeat(canvas.columns), Ink { color: curb })
}

// This goes on the curb between the leashes and the dogs, where no card or obstacle can cover it.
fn draw_pouch(edit canvas: Canvas, walk: Walk) {
  column = notice_column
  pouch = " Treats {walk.treats} "
  ink = Ink { ..bold_white, background: 232 }
  canvas.write(column, 0, pouch, ink)
  if walk.is_at_heel() {
    canvas.write(column + pouch.size, 0, " Heel! {walk.heel_steps} ", Ink { ..ink, background: 28 })
  }
}

// A new crossing starts at the dogs, and slides up the leashes to its place.
fn crossing_columns(walk: Walk, dogs: Int) -> List<Int> {
  var columns = leash_view.resting_columns(walk.braid.crossings.size, dogs)
  if walk.last_crossing_at is some(made) {
    edit last = columns[columns.size - 1]
    last = max(last, dogs - 3 - slide_speed * (walk.distance - made))
  }

  columns
}

fn draw_dog(edit canvas: Canvas, walk: Walk, handle: Handle, crossings: [Int]) {
  dog = walk.braid.dogs[handle]
  row = lane_row(walk.braid.dog_lane(handle))
  column = dog_column(canvas.columns) + surges[(walk.distance / 4 + 3 * Int(dog)) % surges.size]
  back = sprite(dog)[0]
  legs = sprite(dog)[1 + (walk.distance / 2 + Int(dog)) % 2]

  // The leash runs on to the hind legs of a short dog.
  indent = legs.size - legs.trim_start().size
  leash_view.draw_leash(edit canvas, walk.braid, handle, crossings, column + indent)
  canvas.stamp(column, row - 1, back, Ink { color: color_of(dog) })
  canvas.stamp(column, row, legs, Ink { color: color_of(dog) })
}

// A smell arrives at the dogs' noses when the walker has gone its distance.
fn draw_smells(edit canvas: Canvas, walk: Walk) {
  nose = dog_column(canvas.columns) + dog_width
  for block in walk.blocks()..=(walk.distance + canvas.columns - nose) / block_length {
    for smell in walk.street.smells_in(block) {
      if smell.distance <= walk.distance { continue }
      ink = Ink { color: color_of(smell.dog), bold: walk.chased_smell() == smell }
      column = nose + smell.distance - walk.distance - 1
      canvas.write(column, lane_row(smell.lane), "≈{smell.dog.favorite_smell}", ink)
    }
  }
}
