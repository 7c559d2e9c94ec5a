// Checks that skill pays, with players who have human limits.
import random
import ./street { block_length, lot_length }
import ./walk { Walk }

// This player presses a key once in each `key_interval`, and now and then passes the wrong way.
fn blocks_walked(seed: Int, key_interval: Duration, slip_chance: F64, uses_treats: Bool) -> Size {
  var walk = Walk.new(seed), rng = random.new(seed), idle = 0s
  while not walk.is_knotted() and walk.blocks() < 200 {
    walk.step()
    idle += walk.pace()
    if idle < key_interval { continue }
    idle -= key_interval
    goes_for_treat = uses_treats and is_treat_next(walk)
    if goes_for_treat and line_up_with_treat(edit walk) { continue }
    if not goes_for_treat and adjust_legs(edit walk) { continue }
    if uses_treats and is_treat_due(walk) {
      walk.give_treat()
      continue
    }

    nearest = walk.braid.crossings.first() else continue
    walk.pass(
      nearest.gap,
      if rng.chance(slip_chance) { nearest.opposite().way } else { nearest.way },
    )
  }

  walk.blocks()
}

// Returns whether the next obstacle called for a key.
fn adjust_legs(edit walk: Walk) -> Bool {
  lot = walk.distance / lot_length
  is_past = walk.street.obstacle_on(lot) is some(here) and here.end() <= walk.distance
  next = walk.street.obstacle_on(if is_past { lot + 1 } else { lot }) else return false
  if next.kind.lets_by(walk.wanted_height) { return false }
  if next.kind.highest == 9 {
    walk.reach_for(9)
  } else if walk.wanted_height > next.kind.highest {
    walk.reach_for(1)
  } else {
    walk.reach_higher()
  }

  true
}

// Whether a treat comes before the next obstacle, with room in the pouch and slack enough for it.
fn is_treat_next(walk: Walk) -> Bool {
  treat = walk.street.treat_in(walk.blocks())
  last = walk.street.obstacle_on(walk.blocks() * block_length / lot_length)
  (last?.end() else 0) <= walk.distance < treat.distance
    and walk.treats < 3
    and treat.level - 3 <= walk.greatest_height()
}

// Returns whether the treat called for a key.
fn line_up_with_treat(edit walk: Walk) -> Bool {
  level = walk.street.treat_in(walk.blocks()).level
  stop = min(walk.wanted_height, walk.greatest_height())
  if level - 3 <= stop <= level - 1 { return false }
  if stop >= level {
    if stop - (level - 1) > level - 3 { walk.reach_for(1) } else { walk.reach_lower() }
  } else if level - 3 - stop > 1 + max(walk.greatest_height() - (level - 1), 0) {
    walk.reach_for(9)
  } else {
    walk.reach_higher()
  }

  true
}

// A treat is given when it has plenty to undo, or when the pouch is full and it has anything to.
fn is_treat_due(walk: Walk) -> Bool {
  count = walk.braid.crossings.size
  walk.treats > 0 and not walk.is_at_heel() and count >= if walk.treats == 3 { 2 } else { 4 }
}

fn median_blocks(key_interval: Duration, slip_chance: F64, uses_treats: Bool = false) -> Size {
  List
    .filled_by(21, seed => blocks_walked(seed, key_interval, slip_chance, uses_treats))
    .sorted()[10]
}

test "a beginner gets a few blocks, and a quicker player gets much further" {
  expect 3 <= median_blocks(1200ms, 0.15) <= 6
  expect 9 <= median_blocks(500ms, 0.05) <= 15
}

test "even five keys a second end in a knot" { expect 20 <= median_blocks(200ms, 0.02) <= 50 }

test "a player who uses treats well gets further, at any speed" {
  (key_interval, slip_chance) = each((1200ms, 0.15), (500ms, 0.05), (200ms, 0.02))
  expect median_blocks(key_interval, slip_chance, uses_treats: true)
    >= median_blocks(key_interval, slip_chance) + 2
}

test "five keys a second end in a knot with treats too, even with no slips" {
  expect blocks_walked(each(0..21), 200ms, 0.0, uses_treats: true) < 100
}
