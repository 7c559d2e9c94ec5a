import ./seeds { quiet_start }

fn Walk.take_steps(edit self, count: Int) {
  for _ in 0..count { @step() }
}

fn Walk.twist(edit self, gap: Gap, count: Int) {
  for _ in 0..count { @pass(gap, :under) }
}

fn Walk.undo_nearest(edit self) {
  if @braid.crossings.first() is some(nearest) { @pass(nearest.gap, nearest.way) }
}

fn Walk.undo_all(edit self) {
  for _ in 0..@braid.crossings.size { @undo_nearest() }
}

// This player only starts for an obstacle's height once the last one is behind them.
fn Walk.step_perfectly(edit self) {
  if @street.obstacle_on(@distance / street.lot_length) is some(next) {
    @reach_for(next.kind.lowest)
  }

  @step()
  @undo_nearest()
}

test "the legs shoot up to full height in four steps" {
  var walk = Walk.new(1)
  walk.reach_for(9)
  for expected in [3, 5, 7, 9, 9] {
    walk.step()
    expect walk.height == expected
  }
}

test "a crossing pulls a tall walker down, and undoing it lets them back up" {
  var walk = Walk.new(1)
  walk.reach_for(9)
  walk.take_steps(4)
  walk.twist(2, 3)
  expect walk.height == 6
  walk.undo_nearest()
  walk.step()
  expect walk.height == 7
}

test "reaching lower stops at the limit first, while the leashes hold the walker down" {
  var walk = Walk.new(1)
  walk.reach_for(9)
  walk.twist(0, 4)
  walk.take_steps(4)
  for expected in [5, 4] {
    walk.reach_lower()
    walk.step()
    expect walk.wanted_height == expected and walk.height == expected
  }
}

test "the ninth crossing of a leash is a knot, and nothing moves after it" {
  var walk = Walk.new(1)
  walk.twist(1, 8)
  expect not walk.is_knotted() and walk.height == 1
  walk.twist(1, 1)
  walk.undo_nearest()
  walk.step()
  expect walk.is_knotted() and walk.height == 0 and walk.distance == 0
}

test "each dog gets to its smells" (seed: Int) {
  var walk = Walk.new(seed)
  for smell in walk.street.smells_in(0) {
    while walk.distance < smell.distance { walk.step_perfectly() }
    expect walk.braid.dog_lane(walk.braid.handle_of(smell.dog)) == smell.lane
  }

  expect walk.blocks() == 1
}

test "dogs that are left to themselves tie a knot" {
  var walk = Walk.new(each(0..20))
  walk.take_steps(10 * block_length)
  expect walk.is_knotted()
}

// Walks up to the first block's bus shelter with loose leashes, and takes the first step onto it.
fn walk_onto_shelter(seed: Int, height: Height) -> (Walk, Obstacle) {
  var walk = Walk.new(seed)
  shelter = walk.street.obstacle_on(2) else panic("the lot is empty")
  while walk.distance < shelter.start {
    walk.undo_all()
    if walk.distance == shelter.start - street.clear_length { walk.reach_for(height) }
    walk.step()
  }

  (walk, shelter)
}

test "legs of six rows clear a bus shelter, and legs of five don't" (seed: Int, height: Height) {
  (walk, shelter) = walk_onto_shelter(seed, height)
  expect (walk.bumped == shelter) == (height <= 5)
}

test "a bump adds three crossings, once for each obstacle" {
  var (walk, shelter) = walk_onto_shelter(each(0..10), 1)
  by_dogs = if walk.distance % steps_per_swerve == 0 { 1 } else { 0 }
  expect 3 <= walk.braid.crossings.size <= 3 + by_dogs
  while walk.distance < shelter.end() {
    walk.undo_all()
    walk.step()
    expect walk.braid.crossings.size <= 1
  }
}

test "a crossing pulls the walker down onto the obstacle below" {
  var (walk, shelter) = walk_onto_shelter(3, 6)
  walk.undo_all()
  walk.twist(0, 4)
  expect walk.height == 5 and walk.bumped != shelter
  walk.step()
  expect walk.bumped == shelter
}

test "swerving dogs go both over and under, and so do startled ones, at every gap" {
  var swerves = Set<Crossing>(), scatters = Set<Crossing>()
  for seed in 0..40 {
    var walk = Walk.new(seed)
    while walk.bumped is none {
      if walk.braid.crossings.first() is some(swerve) { swerves.add(swerve) }
      walk.undo_nearest()
      walk.step()
    }

    scatters.extend(walk.braid.crossings.last_items(3))
  }

  expect swerves.size == 8 and scatters.size == 8
}

test "a walker at full height bumps into whatever hangs overhead" {
  var walk = Walk.new(1)
  walk.reach_for(9)
  while walk.bumped is none {
    walk.step()
    walk.undo_nearest()
  }

  expect walk.bumped?.kind.highest is some(highest) and highest < 9
}

test "a perfect player never bumps into anything" {
  var walk = Walk.new(each(0..5))
  while walk.blocks() < 25 {
    walk.step_perfectly()
    expect walk.bumped is none and not walk.is_knotted()
  }
}

// Walks on, unpicking as it goes, and meets this block's treat with legs of this height.
fn Walk.meet_treat(edit self, block: Size, height: Height) {
  while @distance < 120 * block + 40 { @step_perfectly() }
  @reach_for(height)
  for _ in 0..6 {
    @step()
    @undo_nearest()
  }
}

test "a treat is caught from 1 to 3 rows below it, and from nowhere else" (
  seed: Int,
  height: Height,
) {
  var walk = Walk.new(seed)
  walk.meet_treat(0, 9)
  expect walk.treats == 1 and walk.caught is none
  treat = walk.street.treat_in(1)
  walk.meet_treat(1, height)
  is_level = [height + 1, height + 2, height + 3].has(treat.level)
  expect walk.treats == (if is_level { 2 } else { 1 }) and (walk.caught == treat) == is_level
}

test "it's the height when step 46 is over that catches" {
  // The legs set off from 1 for 9, and are at 3 after one step, 5 after two and 7 after three.
  (start, treats) = each((43, 1), (44, 2), (45, 2), (46, 1))
  var walk = Walk.new(7)
  walk.take_steps(start)
  walk.reach_for(9)
  walk.take_steps(50 - start)
  expect walk.treats == treats
}

test "a treat undoes the six crossings nearest the dogs, whichever step it's given at" {
  var walk = Walk.new(quiet_start)
  walk.take_steps(each(0..6))
  for gap in [0, 1, 2, 3, 0, 1, 2, 3] { walk.twist(gap, 1) }
  before = walk.braid.crossings
  walk.give_treat()
  for left in reverse 1..=18 {
    expect walk.heel_steps == left
    count = walk.braid.crossings.size
    walk.step()
    expect walk.braid.crossings == before[..if walk.distance % 3 == 0 { count - 1 } else { count }]
  }

  expect walk.braid.crossings == before[..2] and not walk.is_at_heel() and walk.treats == 0
}

test "dogs at heel leave a smell alone, and go for it afterward" {
  var walk = Walk.new(7)
  walk.take_steps(3)
  walk.give_treat()
  for _ in 0..18 {
    expect walk.chased_smell() is none
    walk.step()
    expect walk.braid.crossings == []
  }

  expect walk.chased_smell()?.distance == 30
  walk.take_steps(3)
  expect walk.braid.crossings.size == 1
}

test "a bump at heel comes after that step's stepping back" {
  var walk = Walk.new(7)
  while walk.distance < 56 { walk.step_perfectly() }
  walk.twist(3, 1)
  walk.twist(0, 1)
  walk.reach_for(3)
  walk.take_steps(3)
  before = walk.braid.crossings
  expect before.size >= 2 and walk.bumped is none

  // The legs get too long for the tree just at step 60.
  walk.give_treat()
  walk.reach_for(5)
  walk.step()
  expect walk.distance == 60 and walk.bumped?.kind == :tree and not walk.is_at_heel()
  expect walk.braid.crossings.size == before.size - 1 + 3
  expect walk.braid.crossings[..before.size - 1] == before[..before.size - 1]
}

test "a knot ends the heel, and no treat is spent after it" {
  var walk = Walk.new(7)
  walk.meet_treat(0, 4)
  if each(true, false) { walk.give_treat() }
  treats = walk.treats
  walk.twist(0, 9)
  walk.give_treat()
  expect walk.is_knotted() and not walk.is_at_heel() and walk.treats == treats
}

type Move =
  | pass(Crossing)
  | unpick    // the nearest crossing
  | untangle  // all of them
  | take_back
  | reach(Height)
  | treat
  | steps(StepCount)

type StepCount = Int where 0 <= it < 50

fn Walk.make(edit self, move: Move) {
  match move {
    :pass(pass) => @pass(pass.gap, pass.way)
    :unpick => @undo_nearest()
    :untangle => @undo_all()
    :take_back => @take_back_pass()
    :reach(height) => @reach_for(height)
    :treat => @give_treat()
    :steps(count) => @take_steps(count)
  }
}

test "the pouch and the heel agree with a tally, and no leash tightens at heel" (
  seed: Int,
  moves: List<Move>,
) {
  var walk = Walk.new(seed), caught = 0, given = 0, heel_until = 0
  for move in moves {
    match move {
      :treat => {
        if given <= caught and walk.distance >= heel_until and not walk.is_knotted() {
          (given, heel_until) = (given + 1, walk.distance + 18)
        }

        walk.give_treat()
      }
      :steps(count) => for _ in 0..count {
        if walk.is_knotted() { break }
        before = copy walk
        walk.step()
        if walk.bumped != before.bumped { heel_until = 0 }
        if walk.distance <= heel_until {
          for leash in 0..5 { expect walk.braid.slack(leash) >= before.braid.slack(leash) }
        }

        above = walk.street.treat_in(walk.blocks()).level - walk.height
        if walk.distance % 120 == 46 and 1 <= above <= 3 and caught - given < 2 { caught += 1 }
      }
      else => walk.make(move)
    }

    expect walk.treats == 1 + caught - given
    expect walk.heel_steps == if walk.is_knotted() { 0 } else { max(heel_until - walk.distance, 0) }
  }
}

test "a pass that's taken back at once leaves the braid just as it was" (
  earlier: List<Crossing>,
  slip: Crossing,
) {
  var walk = Walk.new(1)
  for each in earlier {
    if walk.greatest_height() > 2 { walk.pass(each.gap, each.way) }
  }

  before = walk.braid
  walk.pass(slip.gap, slip.way)
  for _ in 0..2 {
    walk.take_back_pass()
    expect walk.braid == before
  }
}

// Takes a step that ties no knot, and works out which crossings the dogs made in it.
fn Walk.watch_step(edit self) -> List<Crossing> {
  before = copy self
  @step()
  calm = @braid.crossings.size - if @bumped == before.bumped { 0 } else { 3 }
  var made = List<Crossing>()
  for gap in 0..4 {
    for way in Way.all {
      var tried = copy before.braid
      tried.cross_dogs(Crossing { gap, way })
      if tried.crossings == @braid.crossings[..calm] { made.push(Crossing { gap, way }) }
    }
  }

  made + @braid.crossings[calm..]
}

test "swerves and bumps since the pass are kept, in order" (seed: Int, slip: Crossing, steps: u8) {
  var walk = Walk.new(seed), by_dogs = Braid.new()
  walk.pass(slip.gap, slip.way)

  // A swerve and a bump can take four slack between them.
  while walk.distance < steps and walk.greatest_height() > 4 {
    for made in walk.watch_step() { by_dogs.cross_dogs(made) }
  }

  walk.take_back_pass()
  expect walk.braid == by_dogs
}

fn Walk.lanes(self) -> List<Int> { Dog.all.map(dog => Int(@braid.lane_of(dog))) }

test "if dogs at heel have undone the pass's crossing, they stay where they stepped" {
  var walk = Walk.new(7)
  walk.pass(0, :over)
  walk.give_treat()
  walk.take_steps(3)
  expect walk.braid.crossings == [] and walk.lanes() == [1, 0, 2, 3, 4]
  walk.take_back_pass()
  expect walk.braid.dogs == Braid.new().dogs and walk.lanes() == [1, 0, 2, 3, 4]
  expect walk.braid.crossings == [Crossing { gap: 0, way: :over }] and walk.heel_steps == 15
}

test "a crossing that comes back ties the knot, if the dogs have used up its slack" {
  // Mabel and Ziggy cross at step 18, the same way as these twists.
  var scout = Walk.new(7), walk = Walk.new(7)
  scout.take_steps(18)
  [swerve] = scout.braid.crossings else panic("there's one crossing")
  for _ in 0..8 { walk.pass(swerve.gap, swerve.opposite().way) }
  walk.undo_nearest()
  walk.take_steps(18)
  walk.give_treat()
  expect walk.greatest_height() == 1 and walk.is_at_heel()
  walk.take_back_pass()
  expect walk.is_knotted() and walk.height == 0 and not walk.is_at_heel()
}

// Crossings at separate gaps slide past each other, so this is the order that can't change.
fn order_in_each_lane(braid: Braid) -> List<List<Crossing>> {
  List.filled_by(5, lane => braid.crossings.filter(each => each.touches(lane)))
}

test "whatever came between, taking a pass back once is like making the opposite pass" (
  seed: Int,
  moves: List<Move>,
) {
  var walk = Walk.new(seed), last_pass: Crossing? = none
  for move in moves {
    before = copy walk
    walk.make(move)
    match move {
      :pass(pass) => last_pass = pass
      :unpick => last_pass = before.braid.crossings.first() else last_pass
      :untangle => last_pass = before.braid.crossings.last() else last_pass
      :take_back => {
        var by_hand = copy before
        if last_pass.take() is some(pass) { by_hand.pass(pass.gap, pass.opposite().way) }
        expect order_in_each_lane(walk.braid) == order_in_each_lane(by_hand.braid)
        expect walk.braid.dogs == by_hand.braid.dogs and walk.height == by_hand.height
        expect walk.heel_steps == by_hand.heel_steps
        expect walk.last_crossing_at == by_hand.last_crossing_at
      }
      :reach(_) | :treat | :steps(_) => {}
    }
  }
}
