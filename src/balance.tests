// Checks that skill pays, with players who have human limits.
import random
import ./street { lot_length }
import ./walk { Walk }

// This player presses a key once in each `key_interval`, and now and then passes the wrong way.
fn blocks_walked(seed: Int, key_interval: Duration, slip_chance: F64) -> Size {
  var walk = Walk.new(seed), rng = random.new(seed), idle = 0s
  while not walk.is_knotted() and walk.blocks() < 200 {
    walk.step()
    idle += walk.pace()
    if idle < key_interval { continue }
    idle -= key_interval
    if adjust_legs(edit walk) { continue }
    nearest = walk.braid.crossings.first() else continue
    walk.pass(
      nearest.gap,
      if rng.chance(slip_chance) { nearest.opposite().way } else { nearest.way },
    )
  }

  walk.blocks()
}

// Returns whether the next obstacle called for a key.
fn adjust_legs(edit walk: Walk) -> Bool {
  lot = walk.distance / lot_length
  is_past = walk.street.obstacle_on(lot) is some(here) and here.end() <= walk.distance
  next = walk.street.obstacle_on(if is_past { lot + 1 } else { lot }) else return false
  if next.kind.lets_by(walk.wanted_height) { return false }
  if next.kind.highest == 9 {
    walk.reach_for(9)
  } else if walk.wanted_height > next.kind.highest {
    walk.reach_for(1)
  } else {
    walk.reach_higher()
  }

  true
}

fn median_blocks(key_interval: Duration, slip_chance: F64) -> Size {
  List.filled_by(21, seed => blocks_walked(seed, key_interval, slip_chance)).sorted()[10]
}

test "a beginner gets a few blocks, and a quicker player gets much further" {
  expect 3 <= median_blocks(1200ms, 0.15) <= 6
  expect 9 <= median_blocks(500ms, 0.05) <= 15
}

test "even five keys a second end in a knot" { expect 20 <= median_blocks(200ms, 0.02) <= 50 }
