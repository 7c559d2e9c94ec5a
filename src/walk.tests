fn Walk.take_steps(edit self, count: Int) {
  for _ in 0..count { @step() }
}

fn Walk.twist(edit self, gap: Gap, count: Int) {
  for _ in 0..count { @pass(gap, :under) }
}

fn Walk.undo_nearest(edit self) {
  if @braid.crossings.first() is some(nearest) { @pass(nearest.gap, nearest.way) }
}

test "the legs shoot up to full height in four steps" {
  var walk = Walk.new(1)
  walk.reach_for(9)
  for expected in [3, 5, 7, 9, 9] {
    walk.step()
    expect walk.height == expected
  }
}

test "a crossing pulls a tall walker down, and undoing it lets them back up" {
  var walk = Walk.new(1)
  walk.reach_for(9)
  walk.take_steps(4)
  walk.twist(2, 3)
  expect walk.height == 6
  walk.undo_nearest()
  walk.step()
  expect walk.height == 7
}

test "reaching lower works at once while the leashes hold the walker down" {
  var walk = Walk.new(1)
  walk.reach_for(9)
  walk.twist(0, 4)
  walk.take_steps(4)
  walk.reach_lower()
  walk.step()
  expect walk.height == 4
}

test "the ninth crossing of a leash is a knot, and nothing moves after it" {
  var walk = Walk.new(1)
  walk.twist(1, 8)
  expect not walk.is_knotted() and walk.height == 1
  walk.twist(1, 1)
  walk.undo_nearest()
  walk.step()
  expect walk.is_knotted() and walk.height == 0 and walk.distance == 0
}

test "each dog gets to its smells" (seed: Int) {
  var walk = Walk.new(seed)
  for smell in walk.street.smells_in(0) {
    while walk.distance < smell.distance {
      walk.step()
      walk.undo_nearest()
    }

    expect walk.braid.dog_lane(walk.braid.handle_of(smell.dog)) == smell.lane
  }

  expect walk.blocks() == 1
}

test "dogs that are left to themselves tie a knot" {
  var walk = Walk.new(each(0..20))
  walk.take_steps(10 * block_length)
  expect walk.is_knotted()
}
