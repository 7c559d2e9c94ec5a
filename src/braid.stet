// The braid of the five leashes. The dogs add crossings at their end, and the walker at the hand.
import ./crossing { Crossing, Gap, Lane, Way, lane_count }
import ./dog { Dog }
import ./leash_spec { end_lane, is_beside, swapped, times_crossed }

// The slack of a leash that isn't in any crossing.
pub const full_slack = 9

// A leash is known by the lane in which it leaves the hand.
pub type Handle = Lane

pub type Braid {
  // In order from the hand to the dogs.
  pub readonly crossings: List<Crossing> = [],
  // The dog that each handle leads to.
  pub readonly dogs: [Dog; lane_count] = [:pip, :otis, :mabel, :ziggy, :bean],
}
  claim every dog: Dog { @dogs.has(dog) }
  // Two crossings that could cancel are never left in the braid.
  claim every last in 0..@crossings.size {
    every first in 0..last {
      not (are_opposites(@crossings[first], @crossings[last])
        and is_clear(@crossings, first + 1, last, @crossings[first].gap))
    }
  }

spec fn are_opposites(a: Crossing, b: Crossing) -> Bool { a.gap == b.gap and a.way != b.way }

// Whether no crossing in `from..to` is at this gap or at one next to it.
spec fn is_clear(crossings: [Crossing], from: Int, to: Int, gap: Int) -> Bool {
  every i in 0..crossings.size {
    if from <= i < to { (crossings[i].gap - gap).abs() >= 2 }
  }
}

// Whether a crossing that's added at the dogs' end cancels the one at this index.
spec fn cancels_from_dogs(crossings: [Crossing], index: Int, added: Crossing) -> Bool {
  0 <= index < crossings.size
    and are_opposites(crossings[index], added)
    and is_clear(crossings, index + 1, crossings.size, added.gap)
}

// Whether a crossing that's added at the hand cancels the one at this index.
spec fn cancels_from_hand(crossings: [Crossing], index: Int, added: Crossing) -> Bool {
  0 <= index < crossings.size
    and are_opposites(crossings[index], added)
    and is_clear(crossings, 0, index, added.gap)
}

// The crossings once the dogs have made this one.
pub spec fn after_dogs(crossings: [Crossing], added: Crossing) -> [Crossing] {
  index = range_list(0, crossings.size).find_where(i => cancels_from_dogs(crossings, i, added))
    else return crossings + [added]
  crossings[..index] + crossings[index + 1..]
}

// The crossings once the walker has passed the leash above `gap` that way.
pub spec fn after_pass(crossings: [Crossing], gap: Gap, way: Way) -> [Crossing] {
  added = Crossing { gap, way: if way is :over { :under } else { :over } }
  index = range_list(0, crossings.size).find_where(i => cancels_from_hand(crossings, i, added))
    else return [added] + crossings
  crossings[..index] + crossings[index + 1..]
}

// Whether one leash fares as it should when the dogs beside `gap` change places.
spec fn moves_dogs(before: [Crossing], after: [Crossing], gap: Int, handle: Int) -> Bool {
  lane = end_lane(before, handle)
  change = if is_beside(gap, lane) { after.size - before.size } else { 0 }
  end_lane(after, handle) == swapped(gap, lane)
    and times_crossed(after, handle) == times_crossed(before, handle) + change
}

// Whether one leash fares as it should when the handles beside `gap` change places.
spec fn moves_handles(before: [Crossing], after: [Crossing], gap: Int, handle: Int) -> Bool {
  change = if is_beside(gap, handle) { after.size - before.size } else { 0 }
  end_lane(after, swapped(gap, handle)) == end_lane(before, handle)
    and times_crossed(after, swapped(gap, handle)) == times_crossed(before, handle) + change
}

pub fn Braid.new() -> Braid { Braid {} }

pub fn Braid.handle_of(self, dog: Dog) -> Handle {
  claim @dogs[result] == dog

  @dogs.find(dog) else panic("every dog is on a leash")
}

// Follows a leash from the hand. Returns its dog's lane, and the number of crossings on the way.
fn Braid.follow(self, handle: Handle) -> (Lane, Size) {
  claim result.0 == end_lane(@crossings, handle) and result.1 == times_crossed(@crossings, handle)

  var lane: Lane = handle, count: Size = 0
  for each in @crossings {
    if each.touches(lane) { count += 1 }
    lane = each.lane_after(lane)
  }

  (lane, count)
}

// The lane that the dog on this leash is in.
pub fn Braid.dog_lane(self, handle: Handle) -> Lane {
  claim result == end_lane(@crossings, handle)

  @follow(handle).0
}

pub fn Braid.lane_of(self, dog: Dog) -> Lane {
  claim every handle in 0..lane_count {
    if @dogs[handle] == dog { result == end_lane(@crossings, handle) }
  }

  @dog_lane(@handle_of(dog))
}

pub fn Braid.slack(self, handle: Handle) -> Int {
  claim result == full_slack - times_crossed(@crossings, handle)

  full_slack - @follow(handle).1
}

// The leash with the least slack. In a tie, it's the uppermost at the hand.
pub fn Braid.tightest(self) -> Handle {
  claim every other in 0..lane_count { @slack(result) <= @slack(other) }
  claim every other in 0..result { @slack(result) < @slack(other) }

  var found: Handle = 0
  for handle in 1..lane_count {
    if @slack(handle) < @slack(found) { found = handle }
  }

  found
}

pub fn Braid.least_slack(self) -> Int {
  claim result == least_slack_of(@crossings)

  @slack(@tightest())
}

pub spec fn least_slack_of(crossings: [Crossing]) -> Int {
  most = max(
    max(times_crossed(crossings, 0), times_crossed(crossings, 1)),
    max(times_crossed(crossings, 2), max(times_crossed(crossings, 3), times_crossed(crossings, 4))),
  )
  full_slack - most
}

// Returns the index of the crossing that the dogs would undo by making this one.
pub fn Braid.undone_by_dogs(self, added: Crossing) -> Size? {
  index = try @crossings.find_last_where(each => each.blocks(added))
  if @crossings[index] == added.opposite() { index } else { none }
}

// Two neighboring dogs change places.
pub fn Braid.cross_dogs(edit self, added: Crossing) {
  spec before = old @crossings
  claim every i in 0..before.size {
    if cancels_from_dogs(before, i, added) { @crossings == before[..i] + before[i + 1..] }
  }

  claim (any i in 0..before.size { cancels_from_dogs(before, i, added) })
    or @crossings == before + [added]
  claim @crossings == after_dogs(before, added)

  // Just those two dogs move, and just their leashes lose one slack or get one back.
  claim @dogs == old @dogs
  claim every handle in 0..lane_count { moves_dogs(before, @crossings, added.gap, handle) }

  if @undone_by_dogs(added) is some(index) {
    @crossings.remove(index)
    prove every handle in 0..lane_count { moves_dogs(before, @crossings, added.gap, handle) } by {
      leash_spec.slides_to_dogs(before, index, handle)
    }
  } else {
    @crossings.push(added)
  }
}

// The crossing that a pass makes. The two leashes change places at the hand, so the one that went
// over now starts from the lower lane.
fn made_by_pass(gap: Gap, way: Way) -> Crossing { Crossing { gap, way }.opposite() }

// Returns the index of the crossing that this pass would undo.
pub fn Braid.undone_by_pass(self, gap: Gap, way: Way) -> Size? {
  added = made_by_pass(gap, way)
  index = try @crossings.find_where(each => each.blocks(added))
  if @crossings[index] == added.opposite() { index } else { none }
}

// The walker passes the leash above the gap over or under the one below it.
pub fn Braid.pass(edit self, gap: Gap, way: Way) {
  spec before = old @crossings
  spec added = Crossing { gap, way: if way is :over { :under } else { :over } }
  claim every i in 0..before.size {
    if cancels_from_hand(before, i, added) { @crossings == before[..i] + before[i + 1..] }
  }

  claim (any i in 0..before.size { cancels_from_hand(before, i, added) })
    or @crossings == [added] + before
  claim @crossings == after_pass(before, gap, way)
  claim are_a_pass_apart(before, @crossings)

  // The nearest crossing can always be undone, so no tangle is stuck.
  claim if before.first() == some(Crossing { gap, way }) { @crossings == before[1..] }

  // No dog moves, and just the two leashes that were passed lose one slack or get one back.
  claim every handle in 0..lane_count { moves_handles(before, @crossings, gap, handle) }
  claim every handle in 0..lane_count { @dogs[swapped(gap, handle)] == (old @dogs)[handle] }

  if @undone_by_pass(gap, way) is some(index) {
    @crossings.remove(index)
    prove every handle in 0..lane_count { moves_handles(before, @crossings, gap, handle) } by {
      leash_spec.slides_to_hand(before, index, handle)
    }
  } else {
    @crossings.insert(0, made_by_pass(gap, way))
    prove every handle in 0..lane_count { moves_handles(before, @crossings, gap, handle) } by {
      leash_spec.follows_on([added], before, swapped(gap, handle))
    }
  }

  @dogs.swap(gap, gap + 1)
}

// Whether `shorter` is `longer` without the crossing at this index, which the hand can reach.
spec fn lacks(shorter: [Crossing], longer: [Crossing], index: Int) -> Bool {
  0 <= index < longer.size
    and is_clear(longer, 0, index, longer[index].gap)
    and shorter == longer[..index] + longer[index + 1..]
}

// Whether a pass that undoes a crossing turns `longer` into `shorter`.
pub spec fn unpicks_to(longer: [Crossing], shorter: [Crossing]) -> Bool {
  any index in 0..longer.size { lacks(shorter, longer, index) }
}

// Whether these have the same crossings in the same order, but for one that the hand can reach.
pub spec fn are_a_pass_apart(a: [Crossing], b: [Crossing]) -> Bool {
  unpicks_to(a, b) or unpicks_to(b, a)
}

// Braids that are a pass apart stay so if the dogs make the same move in both.
pub proof fn stay_a_pass_apart(a: [Crossing], b: [Crossing], added: Crossing) {
  require are_a_pass_apart(a, b)

  claim are_a_pass_apart(after_dogs(a, added), after_dogs(b, added))

  spec goal = are_a_pass_apart(after_dogs(a, added), after_dogs(b, added))
  prove every i in 0..a.size {
    if lacks(b, a, i) { goal }
  } by {
    both_crossed(b, a, i, added)
  }

  // Otherwise it's b that has the extra crossing.
  prove every i in 0..b.size {
    if lacks(a, b, i) { goal }
  } by {
    both_crossed(a, b, i, added)
  }
}

// The cases are by which crossing of the longer the dogs undo, if any.
proof fn both_crossed(shorter: [Crossing], longer: [Crossing], index: Int, added: Crossing) {
  require lacks(shorter, longer, index)

  spec from_shorter = after_dogs(shorter, added)
  spec from_longer = after_dogs(longer, added)
  claim are_a_pass_apart(from_shorter, from_longer)

  if range_list(0, longer.size).find_where(i => cancels_from_dogs(longer, i, added))
      is some(undone) {
    if undone == index {
      // The dogs undo the very crossing that the shorter lacks, so that one becomes the longer.
      prove lacks(from_longer, from_shorter, shorter.size)
    } else if undone < index {
      prove cancels_from_dogs(shorter, undone, added)
      prove from_shorter == shorter[..undone] + shorter[undone + 1..]
      prove lacks(from_shorter, from_longer, index - 1)
    } else {
      prove cancels_from_dogs(shorter, undone - 1, added)
      prove from_shorter == shorter[..undone - 1] + shorter[undone..]
      prove lacks(from_shorter, from_longer, index)
    }
  } else {
    prove every i in 0..shorter.size { not cancels_from_dogs(shorter, i, added) } by {
      spec in_longer = if i < index { i } else { i + 1 }
      prove range_list(0, longer.size)[in_longer] == in_longer
      prove not cancels_from_dogs(longer, in_longer, added)
      prove every later in index + 1..longer.size { longer[later] == shorter[later - 1] }
      cases i < index
    }

    prove from_shorter == shorter + [added]
    prove lacks(from_shorter, from_longer, index)
  }
}

// The one with fewer crossings has the same least slack, or one more.
pub proof fn slack_is_close(a: [Crossing], b: [Crossing]) {
  require are_a_pass_apart(a, b)

  spec gain = least_slack_of(a) - least_slack_of(b)
  spec goal = if a.size < b.size { 0 <= gain <= 1 } else { -1 <= gain <= 0 }
  claim goal

  prove every i in 0..a.size {
    if lacks(b, a, i) { goal }
  } by {
    frees_one(b, a, i)
  }

  // Otherwise it's b that has the extra crossing.
  prove every i in 0..b.size {
    if lacks(a, b, i) { goal }
  } by {
    frees_one(a, b, i)
  }
}

proof fn frees_one(shorter: [Crossing], longer: [Crossing], index: Int) {
  require lacks(shorter, longer, index)

  claim 0 <= least_slack_of(shorter) - least_slack_of(longer) <= 1

  prove every handle in 0..lane_count {
    moves_handles(longer, shorter, longer[index].gap, handle)
  } by {
    leash_spec.slides_to_hand(longer, index, handle)
  }
}
