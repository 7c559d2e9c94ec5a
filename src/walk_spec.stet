// What a step of a walk means. Only claims use this. It writes out the rules' numbers, and takes no
// constant from the code, so that a slip in one can't change both.
import ./braid { Braid }
import ./braid_spec { after_dogs, least_slack_of }
import ./crossing { Crossing, Gap, Way }
import ./street { Obstacle, Smell, Treat }
import ./walk { Walk }

// The legs move, and then only a tighter leash changes them.
pub spec fn moves_legs(before: Walk, after: Walk) -> Bool {
  after.height == min(moved_height(before), least_slack_of(after.braid.crossings))
    and after.wanted_height == before.wanted_height
}

// A dog may swerve, going this way, or at heel two may step back. Then the walker bumps an obstacle
// that doesn't let legs of that height by, unless it's been bumped already or the swerve tied the
// knot. Nothing else happens to the crossings.
pub spec fn crosses_and_bumps(before: Walk, after: Walk, way: Way) -> Bool {
  gap = swerve_gap(after.street.next_smell(after.distance), before.braid, after.distance)
  swerved = if before.heel_steps > 0 {
    after_step_back(before.braid.crossings, after.distance)
  } else {
    after_swerve(before.braid.crossings, gap, way)
  }

  here = after.street.obstacle_at(after.distance)
  limit = least_slack_of(swerved)
  if limit > 0 and is_bump(here, min(moved_height(before), limit), before.bumped) {
    after.bumped == here and is_startled(swerved, after.braid.crossings)
  } else {
    after.bumped == before.bumped and after.braid.crossings == swerved
  }
}

// A treat is caught just when the step ends with it level with the body, and there's room for it.
pub spec fn catches_treat(before: Walk, after: Walk, treat: Treat) -> Bool {
  if treat.distance == after.distance
      and 1 <= treat.level - after.height <= 3
      and before.treats < 3 {
    after.caught == treat and after.treats == before.treats + 1
  } else {
    after.caught == before.caught and after.treats == before.treats
  }
}

// A step counts the heel down, and a bump ends it.
pub spec fn counts_heel_down(before: Walk, after: Walk) -> Bool {
  after.heel_steps == if after.bumped == before.bumped { max(before.heel_steps - 1, 0) } else { 0 }
}

// A step isn't a pass, and doesn't forget one. What Backspace brings back only changes if the dogs
// change the braid, and even then the hand's order doesn't.
pub spec fn leaves_hand_alone(before: Walk, after: Walk) -> Bool {
  after.braid.dogs == before.braid.dogs
    and after.without_last_pass?.dogs == before.without_last_pass?.dogs
    and (after.braid.crossings != before.braid.crossings
      or after.without_last_pass == before.without_last_pass)
}

// The legs move two rows toward the wanted height, and only the tightest leash holds them back.
pub spec fn moved_height(walk: Walk) -> Int {
  goal = min(walk.wanted_height, least_slack_of(walk.braid.crossings))
  max(min(goal, walk.height + 2), walk.height - 2)
}

// The gap that a dog crosses at this distance, if this is the nearest smell. At every third step
// within 14 of it, its dog moves one lane toward it.
pub spec fn swerve_gap(smell: Smell, braid: Braid, distance: Int) -> Gap? {
  lane = braid.lane_of(smell.dog)
  if distance % 3 != 0 or smell.distance > distance + 14 or lane == smell.lane { return none }
  if lane < smell.lane { lane } else { lane - 1 }
}

// The crossings once a dog has swerved across this gap, if any did.
pub spec fn after_swerve(crossings: [Crossing], gap: Gap?, way: Way) -> [Crossing] {
  if gap is some(crossed) {
    after_dogs(crossings, Crossing { gap: crossed, way })
  } else {
    crossings
  }
}

// The crossings once dogs at heel have reached this distance. At every third step, they undo the
// one that's nearest them.
spec fn after_step_back(crossings: [Crossing], distance: Int) -> [Crossing] {
  if distance % 3 == 0 and crossings.size > 0 { crossings[..crossings.size - 1] } else { crossings }
}

// Whether `after` is `before` and three new crossings, or fewer if one of them tied the knot.
// There's always at least one, so dogs that are already in a knot can't be startled.
pub spec fn is_startled(before: [Crossing], after: [Crossing]) -> Bool {
  before.is_prefix_of(after)
    and before.size < after.size <= before.size + 3
    and (after.size == before.size + 3 or least_slack_of(after) == 0)
    and every size in before.size..after.size { least_slack_of(after[..size]) > 0 }
}

// Whether legs of this height run into the obstacle that's here, and haven't already.
pub spec fn is_bump(here: Obstacle?, height: Int, bumped: Obstacle?) -> Bool {
  here is some(obstacle)
    and here != bumped
    and (height < obstacle.kind.lowest or height > obstacle.kind.highest)
}
