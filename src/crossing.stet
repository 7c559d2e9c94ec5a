// One crossing of two neighboring leashes.

pub const lane_count = 5

// The leashes run side by side in lanes, which are numbered from the top of the screen.
pub type Lane = Int where 0 <= it < lane_count

// A gap has the number of the lane above it.
pub type Gap = Int where 0 <= it < lane_count - 1

pub type Way = over | under

// Going from the hand toward the dogs, the leash above `gap` passes that `way` to the lane below.
pub data Crossing { gap: Gap, way: Way }

pub fn Crossing.opposite(self) -> Crossing {
  Crossing { gap: @gap, way: if @way is :over { :under } else { :over } }
}

pub fn Crossing.touches(self, lane: Lane) -> Bool { lane == @gap or lane == @gap + 1 }

// Two crossings can slide past each other unless they share a lane.
pub fn Crossing.blocks(self, other: Crossing) -> Bool {
  @touches(other.gap) or @touches(other.gap + 1)
}

// Where a leash that comes into the crossing in this lane leaves it.
pub fn Crossing.lane_after(self, lane: Lane) -> Lane {
  if lane == @gap { @gap + 1 } else if lane == @gap + 1 { @gap } else { lane }
}
