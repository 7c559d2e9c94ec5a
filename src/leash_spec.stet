// What it means to follow one leash through a list of crossings. Only claims use this.
import ./crossing { Crossing }

pub spec fn is_beside(gap: Int, lane: Int) -> Bool { gap <= lane <= gap + 1 }

pub spec fn swapped(gap: Int, lane: Int) -> Int {
  if is_beside(gap, lane) { 2 * gap + 1 - lane } else { lane }
}

// The lane in which the leash that starts in lane `start` ends.
pub spec fn end_lane(crossings: [Crossing], start: Int) -> Int {
  last = crossings.last() else return start
  swapped(last.gap, end_lane(crossings[..crossings.size - 1], start))
}

// How many of the crossings that leash is in.
pub spec fn times_crossed(crossings: [Crossing], start: Int) -> Int {
  claim 0 <= result <= crossings.size

  last = crossings.last() else return 0
  earlier = crossings[..crossings.size - 1]
  times_crossed(earlier, start) + if is_beside(last.gap, end_lane(earlier, start)) { 1 } else { 0 }
}

// A leash can be followed through two stretches of a braid, one after the other.
pub proof fn follows_on(a: [Crossing], b: [Crossing], start: Int) {
  claim end_lane(a + b, start) == end_lane(b, end_lane(a, start))
  claim times_crossed(a + b, start)
    == times_crossed(a, start) + times_crossed(b, end_lane(a, start))

  if b.size > 0 { follows_on(a, b[..b.size - 1], start) }
}

// Crossings that stay clear of a gap leave its two lanes alone, and keep other leashes out of them.
proof fn passes_by(crossings: [Crossing], gap: Int, start: Int) {
  require every each in crossings { (each.gap - gap).abs() >= 2 }

  claim is_beside(gap, end_lane(crossings, start)) == is_beside(gap, start)
  claim if is_beside(gap, start) {
    end_lane(crossings, start) == start and times_crossed(crossings, start) == 0
  }

  if crossings.size > 0 { passes_by(crossings[..crossings.size - 1], gap, start) }
}

// Taking out a crossing that nothing later blocks swaps two dogs, and frees just their leashes.
pub proof fn slides_to_dogs(crossings: [Crossing], index: Int, start: Int) {
  require 0 <= index < crossings.size
  require every each in crossings[index + 1..] { (each.gap - crossings[index].gap).abs() >= 2 }

  spec gap = crossings[index].gap
  spec rest = crossings[..index] + crossings[index + 1..]
  claim end_lane(rest, start) == swapped(gap, end_lane(crossings, start))
  claim times_crossed(rest, start)
    == times_crossed(crossings, start)
      - if is_beside(gap, end_lane(crossings, start)) { 1 } else { 0 }
}

// Taking out a crossing that nothing earlier blocks swaps two handles, and frees just their
// leashes.
pub proof fn slides_to_hand(crossings: [Crossing], index: Int, start: Int) {
  require 0 <= index < crossings.size
  require every each in crossings[..index] { (each.gap - crossings[index].gap).abs() >= 2 }

  spec gap = crossings[index].gap
  spec rest = crossings[..index] + crossings[index + 1..]
  claim end_lane(rest, swapped(gap, start)) == end_lane(crossings, start)
  claim times_crossed(rest, swapped(gap, start))
    == times_crossed(crossings, start) - if is_beside(gap, start) { 1 } else { 0 }

  passes_by(crossings[..index], gap, start)
  passes_by(crossings[..index], gap, swapped(gap, start))
}
