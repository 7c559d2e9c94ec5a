// What's along the street. It all follows from the seed, so any stretch can be looked at in any
// order. Distances are in columns of the screen, and the walker covers one with each step.
import random
import ./braid { full_slack }
import ./crossing { Lane, lane_count }
import ./dog { Dog }

pub const block_length = 120

// The street is divided into lots, with one obstacle on each but the first.
const lots_per_block = 3
pub const lot_length = block_length / lots_per_block

// The start of each lot is clear, which leaves time to change height.
pub const clear_length = 12

// A walker gets by with legs from `lowest` to `highest` rows long.
pub table Kind      | title: Str      | width: Size | lowest: Int | highest: Int | first_block: Size {
  hydrant           | "hydrant"       | 5           | 2           | 9            | 0
  mailbox           | "mailbox"       | 6           | 3           | 9            | 0
  tree              | "tree"          | 16          | 1           | 3            | 0
  bus_shelter       | "bus shelter"   | 16          | 6           | 9            | 0
  hot_dog_cart      | "hot dog cart"  | 12          | 4           | 9            | 1
  piano             | "piano"         | 11          | 1           | 2            | 1
  phone_box         | "phone box"     | 7           | 5           | 9            | 2
  bench_under_tree  | "shady bench"   | 16          | 2           | 4            | 3
  taxi_under_lights | "taxi stand"    | 15          | 3           | 4            | 4
  double_decker     | "double-decker" | 20          | 7           | 9            | 6
}

// With loose leashes, there's a height that gets by each obstacle.
claim every kind: Kind { 1 <= kind.lowest <= kind.highest <= full_slack }

pub fn Kind.lets_by(self, height: Int) -> Bool { @lowest <= height <= @highest }

// Whether there's a part to duck under. Nothing else keeps the tallest walker from getting by.
pub fn Kind.hangs_overhead(self) -> Bool { @highest < full_slack }

pub data Obstacle { kind: Kind, start: Int }

pub fn Obstacle.end(self) -> Int { @start + @kind.width }

// `dog` wants to be in this lane when the walker has gone `distance`.
pub data Smell { dog: Dog, lane: Lane, distance: Int }

// It hangs this many rows above the ground, and reaches the walker when they've gone `distance`.
pub data Treat { level: Int, distance: Int }

pub data Street { seed: Int }

pub fn Street.obstacle_on(self, lot: Size) -> Obstacle? {
  claim (result is none) == (lot == 0)

  // An obstacle stays on its lot, and has at least 12 clear steps before it.
  claim if result is some(found) {
    lot * lot_length + 12 <= found.start
      and found.start + found.kind.width <= (lot + 1) * lot_length
  }

  // Every other block ends at a bus shelter.
  claim if lot % 6 == 2 { result?.kind == :bus_shelter }

  if lot == 0 { return none }
  var rng = random.stream(@seed, 2 * lot)
  kinds = Kind.all.filter(kind => kind.first_block <= lot / lots_per_block)

  // Every other block, starting with the first, ends at a bus stop.
  kind = if lot % (2 * lots_per_block) == lots_per_block - 1 {
    Kind.bus_shelter
  } else {
    rng.choice(kinds) else panic("some kinds start in the first block")
  }

  Obstacle { kind, start: lot * lot_length + rng.between(clear_length, lot_length - kind.width) }
}

pub fn Street.obstacle_at(self, distance: Size) -> Obstacle? {
  claim never panics

  // It finds an obstacle from its first column to its last, and nowhere else.
  claim if result is some(found) {
    @obstacle_on(distance / lot_length) == found
      and found.start <= distance < found.start + found.kind.width
  }

  claim every lot: Size {
    if @obstacle_on(lot) is some(found)
        and found.start <= distance < found.start + found.kind.width {
      result == found
    }
  }

  found = try @obstacle_on(distance / lot_length)
  if found.start <= distance < found.end() { found } else { none }
}

// The sidewalk gets smellier as it goes, until there's hardly room for more.
fn smell_count(block: Size) -> Int { min(4 + block / 2, 15) }

// Returns the block's smells, nearest first. The last is at its very end.
pub fn Street.smells_in(self, block: Size) -> List<Smell> {
  claim 4 <= result.size <= 15
  claim if block == 0 { result.size == 4 }
  claim result[result.size - 1].distance == (block + 1) * block_length
  claim every smell in result {
    block * block_length < smell.distance <= (block + 1) * block_length
  }

  claim every later in 0..result.size {
    every earlier in 0..later { result[earlier].distance < result[later].distance }
  }

  var rng = random.stream(@seed, 2 * block + 1)
  count = smell_count(block)
  List.filled_by(count, index => Smell {
    dog: Dog.all[rng.below(Dog.all.size)],
    lane: rng.below(lane_count),
    distance: block * block_length + (index + 1) * block_length / count,
  })
}

// The nearest smell that the dogs haven't reached yet.
pub fn Street.next_smell(self, distance: Size) -> Smell {
  claim never panics
  spec in_block = @smells_in(distance / block_length)
  claim in_block.has(result) and result.distance > distance
  claim every smell in in_block {
    smell.distance <= distance or result.distance <= smell.distance
  }

  smells = @smells_in(distance / block_length)
  smells.first_where(smell => smell.distance > distance) else panic("a block ends with a smell")
}

// How far into each block its treat hangs. That's in the clear start of a lot.
const treat_step = 46

// Obstacles and smells use the seed's streams from 1 up, and never get as far as this one.
const first_treat_stream = 1 << 60

pub fn Street.treat_in(self, block: Size) -> Treat {
  claim result.distance == 120 * block + 46 and 5 <= result.level <= 9
  claim if block == 0 { result.level == 6 }

  var rng = random.stream(@seed, first_treat_stream + block)
  Treat {
    level: if block == 0 { 6 } else { rng.between(5, 9) },
    distance: block * block_length + treat_step,
  }
}
