// The proofs that only Backspace needs. The game itself runs none of this.
//
// A walk keeps a second braid, which has all of the dogs' moves but not the last pass, and
// Backspace puts that one in the real one's place. The two start a pass apart. These proofs show
// that they stay so whatever the dogs do, so Backspace never changes more than one crossing or one
// slack.
import ./braid_spec { after_dogs, cancels_from_dogs, is_clear, least_slack_of, moves_handles }
import ./crossing { Crossing }
import ./leash_spec

// Whether these have the same crossings in the same order, but for one that the hand can reach.
pub spec fn are_a_pass_apart(a: [Crossing], b: [Crossing]) -> Bool {
  unpicks_to(a, b) or unpicks_to(b, a)
}

// Whether a pass that undoes a crossing turns `longer` into `shorter`.
spec fn unpicks_to(longer: [Crossing], shorter: [Crossing]) -> Bool {
  any index in 0..longer.size { lacks(shorter, longer, index) }
}

// Whether `shorter` is `longer` without the crossing at this index, which the hand can reach.
spec fn lacks(shorter: [Crossing], longer: [Crossing], index: Int) -> Bool {
  0 <= index < longer.size
    and is_clear(longer, 0, index, longer[index].gap)
    and shorter == longer[..index] + longer[index + 1..]
}

// Braids that are a pass apart stay so if the dogs make the same move in both.
pub proof fn stay_a_pass_apart(a: [Crossing], b: [Crossing], added: Crossing) {
  require are_a_pass_apart(a, b)

  claim are_a_pass_apart(after_dogs(a, added), after_dogs(b, added))

  spec goal = are_a_pass_apart(after_dogs(a, added), after_dogs(b, added))

  // Here it's a that has the extra crossing. The other way round needs no step of its own.
  prove every i in 0..a.size {
    if lacks(b, a, i) { goal }
  } by {
    stay_apart_by_cases(b, a, i, added)
  }
}

// The same, once it's known which braid has the extra crossing, and at which index. The cases are
// by which crossing of the longer the dogs undo, if any.
proof fn stay_apart_by_cases(shorter: [Crossing], longer: [Crossing], index: Int, added: Crossing) {
  require lacks(shorter, longer, index)

  spec from_shorter = after_dogs(shorter, added)
  spec from_longer = after_dogs(longer, added)
  claim are_a_pass_apart(from_shorter, from_longer)

  if range_list(0, longer.size).find_where(i => cancels_from_dogs(longer, i, added))
      is some(undone) {
    if undone == index {
      // The dogs undo the very crossing that the shorter lacks, so that one becomes the longer.
      prove lacks(from_longer, from_shorter, shorter.size)
    } else if undone < index {
      // They undo the same crossing in both, and the extra one is now one nearer the hand.
      prove cancels_from_dogs(shorter, undone, added)
      prove from_shorter == shorter[..undone] + shorter[undone + 1..]
      prove lacks(from_shorter, from_longer, index - 1)
    } else {
      // They undo the same crossing in both, and the extra one stays where it is.
      prove cancels_from_dogs(shorter, undone - 1, added)
      prove from_shorter == shorter[..undone - 1] + shorter[undone..]
      prove lacks(from_shorter, from_longer, index)
    }
  } else {
    // They undo nothing in either, so both gain the same crossing.
    prove every i in 0..shorter.size { not cancels_from_dogs(shorter, i, added) } by {
      spec in_longer = if i < index { i } else { i + 1 }
      prove range_list(0, longer.size)[in_longer] == in_longer
      prove not cancels_from_dogs(longer, in_longer, added)
      prove every later in index + 1..longer.size { longer[later] == shorter[later - 1] }
      cases i < index
    }

    prove from_shorter == shorter + [added]
    prove lacks(from_shorter, from_longer, index)
  }
}

// The one with fewer crossings has the same least slack, or one more.
pub proof fn slack_is_close(a: [Crossing], b: [Crossing]) {
  require are_a_pass_apart(a, b)

  spec gain = least_slack_of(a) - least_slack_of(b)
  spec goal = if a.size < b.size { 0 <= gain <= 1 } else { -1 <= gain <= 0 }
  claim goal

  // Here it's a that has the extra crossing. The other way round needs no step of its own.
  prove every i in 0..a.size {
    if lacks(b, a, i) { goal }
  } by {
    frees_one(b, a, i)
  }
}

proof fn frees_one(shorter: [Crossing], longer: [Crossing], index: Int) {
  require lacks(shorter, longer, index)

  claim 0 <= least_slack_of(shorter) - least_slack_of(longer) <= 1

  prove every handle in 0..5 { moves_handles(longer, shorter, longer[index].gap, handle) } by {
    leash_spec.slides_to_hand(longer, index, handle)
  }
}
