// The braid of the five leashes. The dogs add crossings at their end, and the walker at the hand.
//
// The brief's main rule is here, in `cross_dogs` and `pass`: every crossing is kept in order, and
// it cancels only against its opposite with no blocking crossing between them.
import ./braid_spec {
  after_dogs, after_pass, are_opposites, cancels_from_dogs, cancels_from_hand, is_clear,
  least_slack_of, moves_dogs, moves_handles,
}
import ./crossing { Crossing, Gap, Lane, Way, lane_count }
import ./dog { Dog }
import ./leash_spec { end_lane, swapped, times_crossed }
import ./take_back_spec { are_a_pass_apart }

// The slack of a leash that isn't in any crossing.
pub const full_slack = 9

// A leash is known by the lane in which it leaves the hand.
pub type Handle = Lane

pub type Braid {
  // In order from the hand to the dogs.
  pub readonly crossings: List<Crossing> = [],
  // The dog that each handle leads to.
  pub readonly dogs: [Dog; lane_count] = [:pip, :otis, :mabel, :ziggy, :bean],
}
  claim every dog: Dog { @dogs.has(dog) }
  // Two crossings that could cancel are never left in the braid.
  claim every last in 0..@crossings.size {
    every first in 0..last {
      not (are_opposites(@crossings[first], @crossings[last])
        and is_clear(@crossings, first + 1, last, @crossings[first].gap))
    }
  }

pub fn Braid.new() -> Braid { Braid {} }

// Two neighboring dogs change places.
pub fn Braid.cross_dogs(edit self, added: Crossing) {
  spec before = old @crossings
  claim every i in 0..before.size {
    if cancels_from_dogs(before, i, added) { @crossings == before[..i] + before[i + 1..] }
  }

  claim (any i in 0..before.size { cancels_from_dogs(before, i, added) })
    or @crossings == before + [added]
  claim @crossings == after_dogs(before, added)

  // Just those two dogs move, and just their leashes lose one slack or get one back.
  claim @dogs == old @dogs
  claim every handle in 0..lane_count { moves_dogs(before, @crossings, added.gap, handle) }

  if @undone_by_dogs(added) is some(index) {
    @crossings.remove(index)
    prove every handle in 0..lane_count { moves_dogs(before, @crossings, added.gap, handle) } by {
      leash_spec.slides_to_dogs(before, index, handle)
    }
  } else {
    @crossings.push(added)
  }
}

// Returns the index of the crossing that the dogs would undo by making this one.
pub fn Braid.undone_by_dogs(self, added: Crossing) -> Size? {
  index = try @crossings.find_last_where(each => each.blocks(added))
  if @crossings[index] == added.opposite() { index } else { none }
}

// The walker passes the leash above the gap over or under the one below it.
pub fn Braid.pass(edit self, gap: Gap, way: Way) {
  spec before = old @crossings
  spec added = Crossing { gap, way: if way is :over { :under } else { :over } }
  claim every i in 0..before.size {
    if cancels_from_hand(before, i, added) { @crossings == before[..i] + before[i + 1..] }
  }

  claim (any i in 0..before.size { cancels_from_hand(before, i, added) })
    or @crossings == [added] + before
  claim @crossings == after_pass(before, gap, way)
  claim are_a_pass_apart(before, @crossings)

  // The nearest crossing can always be undone, so no tangle is stuck.
  claim if before.first() == some(Crossing { gap, way }) { @crossings == before[1..] }

  // No dog moves, and just the two leashes that were passed lose one slack or get one back.
  claim every handle in 0..lane_count { moves_handles(before, @crossings, gap, handle) }
  claim every handle in 0..lane_count { @dogs[swapped(gap, handle)] == (old @dogs)[handle] }

  if @undone_by_pass(gap, way) is some(index) {
    @crossings.remove(index)
    prove every handle in 0..lane_count { moves_handles(before, @crossings, gap, handle) } by {
      leash_spec.slides_to_hand(before, index, handle)
    }
  } else {
    @crossings.insert(0, made_by_pass(gap, way))
    prove every handle in 0..lane_count { moves_handles(before, @crossings, gap, handle) } by {
      leash_spec.follows_on([added], before, swapped(gap, handle))
    }
  }

  @dogs.swap(gap, gap + 1)
}

// Returns the index of the crossing that this pass would undo.
pub fn Braid.undone_by_pass(self, gap: Gap, way: Way) -> Size? {
  added = made_by_pass(gap, way)
  index = try @crossings.find_where(each => each.blocks(added))
  if @crossings[index] == added.opposite() { index } else { none }
}

// The crossing that a pass makes. The two leashes change places at the hand, so the one that went
// over now starts from the lower lane.
fn made_by_pass(gap: Gap, way: Way) -> Crossing { Crossing { gap, way }.opposite() }

pub fn Braid.slack(self, handle: Handle) -> Int {
  claim result == 9 - times_crossed(@crossings, handle)

  full_slack - @follow(handle).1
}

// The leash with the least slack. In a tie, it's the uppermost at the hand.
pub fn Braid.tightest(self) -> Handle {
  claim every other in 0..lane_count { @slack(result) <= @slack(other) }
  claim every other in 0..result { @slack(result) < @slack(other) }

  var found: Handle = 0
  for handle in 1..lane_count {
    if @slack(handle) < @slack(found) { found = handle }
  }

  found
}

pub fn Braid.least_slack(self) -> Int {
  claim result == least_slack_of(@crossings)

  @slack(@tightest())
}

pub fn Braid.lane_of(self, dog: Dog) -> Lane {
  claim every handle in 0..lane_count {
    if @dogs[handle] == dog { result == end_lane(@crossings, handle) }
  }

  @dog_lane(@handle_of(dog))
}

// The lane that the dog on this leash is in.
pub fn Braid.dog_lane(self, handle: Handle) -> Lane {
  claim result == end_lane(@crossings, handle)

  @follow(handle).0
}

pub fn Braid.handle_of(self, dog: Dog) -> Handle {
  claim @dogs[result] == dog

  @dogs.find(dog) else panic("every dog is on a leash")
}

// Follows a leash from the hand. Returns its dog's lane, and the number of crossings on the way.
fn Braid.follow(self, handle: Handle) -> (Lane, Size) {
  claim result.0 == end_lane(@crossings, handle) and result.1 == times_crossed(@crossings, handle)

  var lane: Lane = handle, count: Size = 0
  for each in @crossings {
    if each.touches(lane) { count += 1 }
    lane = each.lane_after(lane)
  }

  (lane, count)
}
