// What a step of a walk means. Only claims use this, and its numbers are the ones in NOTES.md.
import ./braid { least_slack_of }
import ./crossing { Crossing }

// Whether `after` is `before` and three new crossings, or fewer if one of them tied the knot.
pub spec fn is_startled(before: [Crossing], after: [Crossing]) -> Bool {
  before.is_prefix_of(after)
    and after.size <= before.size + 3
    and (after.size == before.size + 3 or least_slack_of(after) == 0)
    and every size in before.size..after.size { least_slack_of(after[..size]) > 0 }
}
