// The braid of the five leashes. The dogs add crossings at their end, and the walker at the hand.
import ./crossing { Crossing, Gap, Way }

// `crossings` runs from the hand to the dogs.
pub type Braid { pub readonly crossings: List<Crossing> = [] }
  // Two crossings that could cancel are never left in the braid.
  claim every last in 0..@crossings.size {
    every first in 0..last {
      not (are_opposites(@crossings[first], @crossings[last])
        and is_clear(@crossings, first + 1, last, @crossings[first].gap))
    }
  }

spec fn are_opposites(a: Crossing, b: Crossing) -> Bool { a.gap == b.gap and a.way != b.way }

// Whether no crossing in `from..to` is at this gap or at one next to it.
spec fn is_clear(crossings: [Crossing], from: Int, to: Int, gap: Int) -> Bool {
  every i in 0..crossings.size {
    if from <= i < to { (crossings[i].gap - gap).abs() >= 2 }
  }
}

// Whether a crossing that's added at the dogs' end cancels the one at this index.
spec fn cancels_from_dogs(crossings: [Crossing], index: Int, added: Crossing) -> Bool {
  0 <= index < crossings.size
    and are_opposites(crossings[index], added)
    and is_clear(crossings, index + 1, crossings.size, added.gap)
}

// Whether a crossing that's added at the hand cancels the one at this index.
spec fn cancels_from_hand(crossings: [Crossing], index: Int, added: Crossing) -> Bool {
  0 <= index < crossings.size
    and are_opposites(crossings[index], added)
    and is_clear(crossings, 0, index, added.gap)
}

pub fn Braid.new() -> Braid { Braid {} }

// Returns the index of the crossing that the dogs would undo by making this one.
pub fn Braid.undone_by_dogs(self, added: Crossing) -> Size? {
  index = try @crossings.find_last_where(each => each.blocks(added))
  if @crossings[index] == added.opposite() { index } else { none }
}

// Two neighboring dogs change places.
pub fn Braid.cross_dogs(edit self, added: Crossing) {
  spec before = old @crossings
  claim every i in 0..before.size {
    if cancels_from_dogs(before, i, added) { @crossings == before[..i] + before[i + 1..] }
  }

  claim (any i in 0..before.size { cancels_from_dogs(before, i, added) })
    or @crossings == before + [added]

  if @undone_by_dogs(added) is some(index) {
    @crossings.remove(index)
  } else {
    @crossings.push(added)
  }
}

// The crossing that a pass makes. The two leashes change places at the hand, so the one that went
// over now starts from the lower lane.
fn made_by_pass(gap: Gap, way: Way) -> Crossing { Crossing { gap, way }.opposite() }

// Returns the index of the crossing that this pass would undo.
pub fn Braid.undone_by_pass(self, gap: Gap, way: Way) -> Size? {
  added = made_by_pass(gap, way)
  index = try @crossings.find_where(each => each.blocks(added))
  if @crossings[index] == added.opposite() { index } else { none }
}

// The walker passes the leash above the gap over or under the one below it.
pub fn Braid.pass(edit self, gap: Gap, way: Way) {
  spec before = old @crossings
  spec added = Crossing { gap, way: if way is :over { :under } else { :over } }
  claim every i in 0..before.size {
    if cancels_from_hand(before, i, added) { @crossings == before[..i] + before[i + 1..] }
  }

  claim (any i in 0..before.size { cancels_from_hand(before, i, added) })
    or @crossings == [added] + before

  if @undone_by_pass(gap, way) is some(index) {
    @crossings.remove(index)
  } else {
    @crossings.insert(0, made_by_pass(gap, way))
  }
}
