// What a step of a walk means. Only claims use this, and its numbers are the ones in NOTES.md.
import ./braid { Braid, after_dogs, least_slack_of }
import ./crossing { Crossing, Gap, Way }
import ./street { Obstacle, Smell, Treat }

// The gap that a dog crosses at this distance, if this is the nearest smell. At every third step
// within 14 of it, its dog moves one lane toward it.
pub spec fn swerve_gap(smell: Smell, braid: Braid, distance: Int) -> Gap? {
  lane = braid.lane_of(smell.dog)
  if distance % 3 != 0 or smell.distance > distance + 14 or lane == smell.lane { return none }
  if lane < smell.lane { lane } else { lane - 1 }
}

// The crossings once a dog has swerved across this gap, if any did.
pub spec fn after_swerve(crossings: [Crossing], gap: Gap?, way: Way) -> [Crossing] {
  if gap is some(crossed) {
    after_dogs(crossings, Crossing { gap: crossed, way })
  } else {
    crossings
  }
}

// The crossings once dogs at heel have reached this distance. At every third step, they undo the
// one that's nearest them.
pub spec fn after_step_back(crossings: [Crossing], distance: Int) -> [Crossing] {
  if distance % 3 == 0 and crossings.size > 0 { crossings[..crossings.size - 1] } else { crossings }
}

// Whether `after` is `before` and three new crossings, or fewer if one of them tied the knot.
// There's always at least one, so dogs that are already in a knot can't be startled.
pub spec fn is_startled(before: [Crossing], after: [Crossing]) -> Bool {
  before.is_prefix_of(after)
    and before.size < after.size <= before.size + 3
    and (after.size == before.size + 3 or least_slack_of(after) == 0)
    and every size in before.size..after.size { least_slack_of(after[..size]) > 0 }
}

// Whether legs of this height run into the obstacle that's here, and haven't already.
pub spec fn is_bump(here: Obstacle?, height: Int, bumped: Obstacle?) -> Bool {
  here is some(obstacle)
    and here != bumped
    and (height < obstacle.kind.lowest or height > obstacle.kind.highest)
}

// Whether a walker who ends a step here, at this height and with this many treats, catches this
// one.
pub spec fn is_catch(treat: Treat, distance: Int, height: Int, treats: Int) -> Bool {
  treat.distance == distance and 1 <= treat.level - height <= 3 and treats < 3
}
