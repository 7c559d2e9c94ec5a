// Compares walks with ones that were recorded before there were treats. The numbers came from that
// program, so they're never to be worked out again from this one. It had no T or Backspace, and its
// ↓ didn't stop at the limit, so these walks use none of the three.
import random
import ./dog { Dog }
import ./street { Street, lot_length }
import ./walk { Walk }

fn mix(edit digest: u64, number: Int) { digest = (digest ^ u64.wrap(number)) *% 1099511628211 }

// Returns the steps walked on 30 streets, and a digest of the legs and the braid after each. The
// player unpicks a crossing every few steps, and now and then asks for a height that may not do.
fn played(steps_per_pass: Int) -> (Int, u64) {
  var steps = 0, digest: u64 = 1
  for seed in 0..30 {
    var walk = Walk.new(seed), rng = random.new(seed + 1000)
    while not walk.is_knotted() and walk.blocks() < 30 {
      if walk.distance % lot_length == 0
          and walk.street.obstacle_on(walk.distance / lot_length) is some(next) {
        walk.reach_for(if rng.chance(0.2) { rng.between(1, 9) } else { next.kind.lowest })
      }

      if walk.distance % steps_per_pass == 0 and walk.braid.crossings.first() is some(nearest) {
        walk.pass(nearest.gap, nearest.way)
      }

      walk.step()
      mix(edit digest, walk.height)
      for each in walk.braid.crossings { mix(edit digest, 2 * each.gap + Int(each.way)) }
      for dog in Dog.all { mix(edit digest, walk.braid.lane_of(dog)) }
    }

    steps += walk.distance
  }

  (steps, digest)
}

test "a walk without T, Backspace or ↓ goes as it was recorded, crossing for crossing" {
  expect played(2) == (108000, 3063531418593509855)
  expect played(9) == (41294, 9870769797201521764)
  expect played(40) == (10004, 8638054913061559990)
}

test "each seed keeps its obstacles and smells" {
  var digest: u64 = 1
  for seed in -5..30 {
    street = Street { seed }
    for lot in 1..150 {
      obstacle = street.obstacle_on(lot) else panic("the lot is empty")
      for number in [Int(obstacle.kind), obstacle.start] { mix(edit digest, number) }
    }

    for block in 0..50 {
      for smell in street.smells_in(block) {
        for number in [Int(smell.dog), smell.lane, smell.distance] { mix(edit digest, number) }
      }
    }
  }

  expect digest == 2722160277817611906
}
