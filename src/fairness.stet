// Proves that the game can be played, by playing it. The game itself runs none of this.
import ./advice { advice_for }
import ./crossing { Gap, Way }
import ./dog { Dog }
import ./street { Kind, lot_length }
import ./walk { Height, Walk }

// Any tangle short of a knot comes undone with one key for each crossing, and no dog moves.
pub fn untangled(tangled: Walk) -> Walk {
  require not tangled.is_knotted()

  claim result.braid.crossings == [] and not result.is_knotted()
  claim every dog: Dog { result.braid.lane_of(dog) == tangled.braid.lane_of(dog) }

  var walk = copy tangled
  for undone in 0..tangled.braid.crossings.size {
    invariant walk.braid.crossings.size == tangled.braid.crossings.size - undone
    invariant not walk.is_knotted()
    invariant every dog: Dog { walk.braid.lane_of(dog) == tangled.braid.lane_of(dog) }

    walk.pass(walk.braid.crossings[0].gap, walk.braid.crossings[0].way)
  }

  walk
}

// Four steps after the key for the tallest, the walker is as tall as the leashes have allowed
// throughout those steps.
pub fn gets_as_tall_as_allowed(take walk: Walk) -> Bool {
  claim result

  var allowed = walk.greatest_height()
  walk.reach_for(9)
  for taken in 0..4 {
    invariant walk.wanted_height == 9 and allowed <= walk.greatest_height()
    invariant walk.height >= min(allowed, 1 + 2 * taken)

    walk.step()
    allowed = min(allowed, walk.greatest_height())
  }

  walk.height >= allowed
}

// A walker of any height and with any tangle, who waits until the last obstacle's lot is behind
// them, has time to get to any height that lets them by the next. That needs one slack to spare,
// for a dog's swerve.
pub fn gets_by(take walk: Walk, height: Height) -> Bool {
  require walk.distance % lot_length == 0 and not walk.is_knotted()

  claim result

  next = walk.street.obstacle_on(walk.distance / lot_length) else return true
  if not next.kind.lets_by(height) { return true }
  bumped = walk.bumped
  spec start = walk.distance
  spec street = walk.street
  walk.reach_for(height)
  while walk.distance < next.end() - 1 and walk.greatest_height() > height {
    invariant walk.street == street and walk.distance >= start
    invariant walk.wanted_height == height and walk.bumped == bumped
    invariant (walk.height - height).abs() <= max(8 - 2 * (walk.distance - start), 0)

    walk.step()
    prove walk.distance / lot_length == start / lot_length
  }

  walk.bumped == bumped
}

// Unless the walker bumps something, one treat undoes the six crossings nearest the dogs, or all
// of them if there are fewer, and the heel is over after just 18 steps.
pub fn undoes_six(take walk: Walk) -> Bool {
  require walk.treats > 0 and not walk.is_at_heel() and not walk.is_knotted()

  claim result

  before = copy walk
  walk.give_treat()
  for taken in 0..18 {
    invariant walk.heel_steps == 18 - taken and walk.distance == before.distance + taken
    invariant walk.bumped == before.bumped and not walk.is_knotted()
    invariant walk.braid.crossings
      == before.braid.crossings[
        ..max(before.braid.crossings.size - (walk.distance / 3 - before.distance / 3), 0)
      ]

    walk.step()
    if walk.bumped != before.bumped { return true }
  }

  left = max(before.braid.crossings.size - 6, 0)
  walk.braid.crossings == before.braid.crossings[..left] and not walk.is_at_heel()
}

pub type Move = pass(Gap, Way) | take_back_pass | give_treat | step

// Once a tag says ok, no run of these moves takes the walker to a height that bumps its obstacle,
// unless new crossings pull the limit below what it needs.
pub fn stays_clear(take walk: Walk, kind: Kind, moves: [Move]) -> Bool {
  require advice_for(walk, kind) is :stay

  claim result

  for move in moves {
    invariant advice_for(walk, kind) is :stay

    match move {
      :pass(gap, way) => walk.pass(gap, way)
      :take_back_pass => walk.take_back_pass()
      :give_treat => walk.give_treat()
      :step => walk.step()
    }

    if walk.greatest_height() < kind.lowest { return true }
    if not kind.lowest <= walk.height <= kind.highest { return false }
  }

  true
}

// If the height that was asked for doesn't get by, one press of the tag's arrow asks for one that's
// nearer, and never skips past those that do.
pub fn arrow_obeyed(misjudged: Walk, kind: Kind) -> Walk {
  require not kind.lets_by(misjudged.wanted_height) and not advice_for(misjudged, kind) is :untangle

  spec asked = misjudged.wanted_height
  claim if asked > kind.highest { kind.lowest <= result.wanted_height < asked }
  claim if asked < kind.lowest { asked < result.wanted_height <= kind.highest }

  var walk = copy misjudged
  match advice_for(walk, kind) {
    :rise => walk.reach_higher()
    :duck => walk.reach_lower()
    :stay | :untangle => {}
  }

  walk
}

// On any street and for any distance, one arrow and one pass at each step are enough to bump
// nothing and tie no knot. This player only starts for an obstacle's height once the last one is
// behind them.
pub fn perfect_walk(seed: Int, steps: Size) -> Walk {
  claim result.street.seed == seed and result.distance == steps
  claim result.bumped is none and not result.is_knotted()

  var walk = Walk.new(seed)
  for taken in 0..steps {
    invariant walk.street.seed == seed and walk.distance == taken
    invariant walk.bumped is none and walk.braid.crossings == []
    invariant walk.height == walk.wanted_height <= 7
    invariant if walk.street.obstacle_on(taken / lot_length) is some(next) {
      (walk.height - next.kind.lowest).abs() <= max(next.start - taken - 1, 0)
    }

    if walk.street.obstacle_on(walk.distance / lot_length) is some(next) {
      if walk.height < next.kind.lowest { walk.reach_higher() }
      if walk.height > next.kind.lowest { walk.reach_lower() }
    }

    walk.step()
    if walk.braid.crossings.first() is some(nearest) { walk.pass(nearest.gap, nearest.way) }
  }

  walk
}
