// What it means for crossings to cancel, and what that does to the leashes. Only claims use this.
import ./crossing { Crossing, Gap, Way }
import ./leash_spec { end_lane, is_beside, swapped, times_crossed }

pub spec fn are_opposites(a: Crossing, b: Crossing) -> Bool { a.gap == b.gap and a.way != b.way }

// Whether no crossing in `from..to` is at this gap or at one next to it.
pub spec fn is_clear(crossings: [Crossing], from: Int, to: Int, gap: Int) -> Bool {
  every i in 0..crossings.size {
    if from <= i < to { (crossings[i].gap - gap).abs() >= 2 }
  }
}

// Whether a crossing that's added at the dogs' end cancels the one at this index.
pub spec fn cancels_from_dogs(crossings: [Crossing], index: Int, added: Crossing) -> Bool {
  0 <= index < crossings.size
    and are_opposites(crossings[index], added)
    and is_clear(crossings, index + 1, crossings.size, added.gap)
}

// Whether a crossing that's added at the hand cancels the one at this index.
pub spec fn cancels_from_hand(crossings: [Crossing], index: Int, added: Crossing) -> Bool {
  0 <= index < crossings.size
    and are_opposites(crossings[index], added)
    and is_clear(crossings, 0, index, added.gap)
}

// The crossings once the dogs have made this one.
pub spec fn after_dogs(crossings: [Crossing], added: Crossing) -> [Crossing] {
  index = range_list(0, crossings.size).find_where(i => cancels_from_dogs(crossings, i, added))
    else return crossings + [added]
  crossings[..index] + crossings[index + 1..]
}

// The crossings once the walker has passed the leash above `gap` that way.
pub spec fn after_pass(crossings: [Crossing], gap: Gap, way: Way) -> [Crossing] {
  added = Crossing { gap, way: if way is :over { :under } else { :over } }
  index = range_list(0, crossings.size).find_where(i => cancels_from_hand(crossings, i, added))
    else return [added] + crossings
  crossings[..index] + crossings[index + 1..]
}

// Whether one leash fares as it should when the dogs beside `gap` change places.
pub spec fn moves_dogs(before: [Crossing], after: [Crossing], gap: Int, handle: Int) -> Bool {
  lane = end_lane(before, handle)
  change = if is_beside(gap, lane) { after.size - before.size } else { 0 }
  end_lane(after, handle) == swapped(gap, lane)
    and times_crossed(after, handle) == times_crossed(before, handle) + change
}

// Whether one leash fares as it should when the handles beside `gap` change places.
pub spec fn moves_handles(before: [Crossing], after: [Crossing], gap: Int, handle: Int) -> Bool {
  change = if is_beside(gap, handle) { after.size - before.size } else { 0 }
  end_lane(after, swapped(gap, handle)) == end_lane(before, handle)
    and times_crossed(after, swapped(gap, handle)) == times_crossed(before, handle) + change
}

pub spec fn least_slack_of(crossings: [Crossing]) -> Int {
  most = max(
    max(times_crossed(crossings, 0), times_crossed(crossings, 1)),
    max(times_crossed(crossings, 2), max(times_crossed(crossings, 3), times_crossed(crossings, 4))),
  )
  9 - most
}
