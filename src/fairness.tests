// The proofs cover the calls that return. These show that real ones do.

test "a perfect player gets up to full speed on any street" (seed: Int) {
  expect perfect_walk(seed, 41 * 120).blocks() == 41
}

test "a walk that's been neglected can be untangled" (seed: Int) {
  var walk = Walk.new(seed)
  for _ in 0..lot_length { walk.step() }
  expect untangled(walk).greatest_height() == 9 and gets_as_tall_as_allowed(walk)
}

test "there's time to get from any height to any other" (seed: Int, from: Height, to: Height) {
  var walk = perfect_walk(seed, 30)
  walk.reach_for(from)
  for _ in 30..lot_length { walk.step() }
  expect gets_by(walk, to)
}

test "a treat can be given to dogs that have been neglected" (seed: Int) {
  var walk = Walk.new(seed)
  for _ in 0..lot_length { walk.step() }
  expect undoes_six(walk)
}

test "a walker whose tag says ok can make any run of moves" (
  seed: Int,
  kind: Kind,
  moves: List<Move>,
) {
  var walk = Walk.new(seed)
  walk.reach_for(kind.lowest)
  for _ in 0..4 { walk.step() }
  expect stays_clear(walk, kind, moves)
}

test "a tag's first arrow leads to a height that gets by, under any limit that allows one" {
  kind = each(Kind.all)
  var walk = Walk.new(1)
  for _ in each(kind.lowest..=9)..9 { walk.pass(0, :over) }
  walk.reach_for(each(1, 9))
  arrow = advice_for(walk, kind)
  while advice_for(walk, kind) == arrow and not kind.lets_by(walk.wanted_height) {
    walk = arrow_obeyed(walk, kind)
  }

  expect kind.lets_by(min(walk.wanted_height, walk.greatest_height()))
}
