// One walk, from the first step to the knot.
import random
import ./braid { Braid, full_slack }
import ./braid_spec { after_dogs, after_pass, least_slack_of }
import ./crossing { Crossing, Gap, Way, lane_count }
import ./dog { Dog }
import ./street { Obstacle, Smell, Street, Treat, block_length }
import ./take_back_spec { are_a_pass_apart }
import ./walk_spec { after_swerve, is_bump, is_startled, swerve_gap }

// How many rows the legs grow or shrink in one step.
const leg_speed = 2

// There's time between two obstacles to get from any height to any other.
claim leg_speed * street.clear_length >= full_slack - 1

// A dog picks up a smell this many steps before it, and then changes lanes once every few steps.
const scent_range = 14
const steps_per_swerve = 3

// How many crossings the dogs make when a bump startles them.
const crossings_per_bump = 3

// The walker's coat, face and hat are on top of the legs.
pub const body_rows = 3

const pouch_size = 3

// A treat keeps the dogs at heel for this many steps.
pub const heel_length = 18

pub type Height = Int where 1 <= it <= full_slack

pub type Walk {
  pub readonly street: Street,
  rng: random.Rng,
  pub readonly braid: Braid = Braid.new(),
  // The braid with all of the dogs' moves but not the last pass, while that can be taken back.
  pub readonly without_last_pass: Braid? = none,
  // The number of steps so far.
  pub readonly distance: Size = 0,
  // The length of the legs, in rows.
  pub readonly height: Int = 1,
  // The legs head for this, as far as the leashes let them.
  pub readonly wanted_height: Height = 1,
  // The obstacle that the walker last bumped into.
  pub readonly bumped: Obstacle? = none,
  // The distance at which the braid's last crossing was made, if that was the dogs' latest move.
  pub readonly last_crossing_at: Size? = none,
  // How many treats are in the pouch.
  pub readonly treats: Int = 1,
  // The treat that the walker last caught.
  pub readonly caught: Treat? = none,
  // How many more steps the dogs are at heel for.
  pub readonly heel_steps: Int = 0,
}
  // The walker is never taller than the tightest leash allows, and no leash has less than no slack.
  claim 0 <= @height <= least_slack_of(@braid.crossings)
  // Only a knot takes the walker's legs away.
  claim (@height == 0) == (least_slack_of(@braid.crossings) == 0)
  // What was bumped is on this street, and has been reached.
  claim if @bumped is some(obstacle) {
    0 <= obstacle.start <= @distance
      and @street.obstacle_on(obstacle.start / street.lot_length) == obstacle
  }
  // The screen slides the last crossing in from the dogs, so there has to be one.
  claim if @last_crossing_at is some(made) { made <= @distance and @braid.crossings.size > 0 }
  // The pouch never holds more than three, and what was caught has been reached.
  claim 0 <= @treats <= 3
  claim if @caught is some(treat) { treat.distance <= @distance }
  // A knot ends the heel.
  claim 0 <= @heel_steps <= 18 and (@heel_steps == 0 or least_slack_of(@braid.crossings) > 0)
  // Leaving the last pass out adds or removes one crossing, keeps all the others and moves no dog.
  claim if @without_last_pass is some(other) { are_a_pass_apart(other.crossings, @braid.crossings) }
  claim if @without_last_pass is some(other) {
    every dog: Dog { other.lane_of(dog) == @braid.lane_of(dog) }
  }
  // The pouch gains one for each catch and loses one for each heel, and nothing else changes it.
  claim every method {
    @treats
      == old @treats
        + (if @caught == old @caught { 0 } else { 1 })
        - (if @heel_steps > old @heel_steps { 1 } else { 0 })
  }
  // Nothing changes the street, goes back along it or skips a step. A knot is final.
  claim every method {
    @street == old @street
      and old @distance <= @distance <= old @distance + 1
      and if least_slack_of(old @braid.crossings) == 0 {
        @distance == old @distance and @braid.crossings == old @braid.crossings
      }
  }

pub fn Walk.new(seed: Int) -> Walk {
  claim result.street.seed == seed and result.distance == 0 and result.bumped is none
  claim result.braid.crossings == [] and result.height == 1 and result.wanted_height == 1
  claim result.treats == 1 and result.caught is none and result.heel_steps == 0
  claim result.without_last_pass is none

  Walk { street: Street { seed }, rng: random.new(seed) }
}

pub fn Walk.greatest_height(self) -> Int {
  claim result == least_slack_of(@braid.crossings)

  @braid.least_slack()
}

pub fn Walk.is_knotted(self) -> Bool {
  claim result == (least_slack_of(@braid.crossings) == 0)

  @braid.least_slack() == 0
}

// The score.
pub fn Walk.blocks(self) -> Size {
  // It counts whole blocks of 120 steps.
  claim 120 * result <= @distance < 120 * (result + 1)

  @distance / block_length
}

// The time between steps. The dogs pull harder with each block, until no hands can keep up.
pub fn Walk.pace(self) -> Duration {
  claim 30ms <= result <= 100ms
  claim (result == 100ms) == (@blocks() == 0) and (result == 30ms) == (@blocks() >= 40)

  blocks = @blocks()
  Duration.from_ms(if blocks <= 15 { 100 - 3 * blocks } else { max(70 - blocks, 30) })
}

// A walk never slows down.
pub proof fn never_slows(earlier: Walk, later: Walk) {
  require earlier.distance <= later.distance

  claim later.pace() <= earlier.pace()
}

pub fn Walk.reach_for(edit self, height: Height) {
  claim identical(self, Walk { ..old self, wanted_height: height })

  @wanted_height = height
}

pub fn Walk.reach_higher(edit self) {
  claim identical(self, Walk { ..old self, wanted_height: min(old @wanted_height + 1, 9) })

  @wanted_height = min(@wanted_height + 1, full_slack)
}

pub fn Walk.reach_lower(edit self) {
  // From above the limit it asks for the limit, and otherwise for one row less, down to 1.
  spec limit = least_slack_of(old @braid.crossings)
  spec lower = if old @wanted_height > limit { limit } else { old @wanted_height - 1 }
  claim identical(self, Walk { ..old self, wanted_height: max(lower, 1) })

  @wanted_height = max(min(@wanted_height - 1, @greatest_height()), 1)
}

pub fn Walk.is_at_heel(self) -> Bool { @heel_steps > 0 }

pub fn Walk.give_treat(edit self) {
  // It buys 18 steps at heel, or else it does nothing at all.
  claim if old @treats > 0 and old @heel_steps == 0 and least_slack_of(old @braid.crossings) > 0 {
    identical(self, Walk { ..old self, treats: old @treats - 1, heel_steps: 18 })
  } else {
    identical(self, old self)
  }

  if @treats == 0 or @is_at_heel() or @is_knotted() { return }
  (@treats, @heel_steps) = (@treats - 1, heel_length)
}

pub fn Walk.pass(edit self, gap: Gap, way: Way) {
  // A knot is final.
  claim if (old self).is_knotted() { identical(self, old self) }
  claim @distance == old @distance

  // Short of a knot, the pass is always made, and nothing else happens to the crossings.
  spec before = old @braid.crossings
  claim if not (old self).is_knotted() { @braid.crossings == after_pass(before, gap, way) }

  // No dog moves.
  claim every dog: Dog { @braid.lane_of(dog) == (old @braid).lane_of(dog) }

  // Only a tighter leash changes the legs, and a pass never bumps anything.
  claim @height == min(old @height, least_slack_of(@braid.crossings))
  claim @wanted_height == old @wanted_height and @bumped == old @bumped
  claim @treats == old @treats and @caught == old @caught

  // It's this pass that can now be taken back.
  claim if not (old self).is_knotted() { @without_last_pass == old @braid }

  // A pass only ends the heel by tying the knot.
  claim @heel_steps == if @is_knotted() { 0 } else { old @heel_steps }

  if @is_knotted() { return }
  @change_braid(:pass(gap, way))
}

// Whatever the dogs have done since the pass stays done.
pub fn Walk.take_back_pass(edit self) {
  // Short of a knot, the last pass is always taken back, and then there's none left to take back.
  claim if old @without_last_pass is some(other) and not (old self).is_knotted() {
    @braid == other and @without_last_pass is none
  } else {
    identical(self, old self)
  }

  // No dog moves, and just one crossing comes or goes, however many the dogs have made since.
  claim every dog: Dog { @braid.lane_of(dog) == (old @braid).lane_of(dog) }
  claim identical(self, old self) or are_a_pass_apart(@braid.crossings, old @braid.crossings)

  // It costs nothing, and gives nothing back.
  claim @distance == old @distance and @wanted_height == old @wanted_height
  claim @treats == old @treats and @caught == old @caught and @bumped == old @bumped

  // The legs and the heel fare as they do in a pass.
  claim @height == min(old @height, least_slack_of(@braid.crossings))
  claim @heel_steps == if @is_knotted() { 0 } else { old @heel_steps }

  if @is_knotted() { return }
  @change_braid(:take_back)
}

pub fn Walk.step(edit self) {
  spec before = old self
  spec treat = before.street.treat_in(before.distance / 120)

  // The rules of a step. A knot is final, and walk_spec.stet spells out the rest, by subject.
  claim if before.is_knotted() { identical(self, before) } else { @distance == old @distance + 1 }
  claim walk_spec.moves_legs(before, self)
  claim before.is_knotted() or any way: Way { walk_spec.crosses_and_bumps(before, self, way) }
  claim before.is_knotted() or walk_spec.catches_treat(before, self, treat)
  claim walk_spec.counts_heel_down(before, self)
  claim walk_spec.leaves_hand_alone(before, self)

  // The claims from here on add no rule. These two are consequences that a player relies on.
  // Each bump is further along than the last, so no obstacle is bumped twice.
  claim if old @bumped is some(earlier) {
    @bumped is some(latest) and (latest == earlier or latest.start > earlier.start)
  }

  // Dogs at heel never tighten a leash, unless the walker bumps something.
  claim if old @heel_steps > 0 and @bumped == old @bumped {
    every handle in 0..lane_count { @braid.slack(handle) >= (old @braid).slack(handle) }
  }

  // These two are consequences that the proofs in fairness.stet are slow without.
  // Legs at a height that gets by, with one slack to spare for a swerve, never bump.
  spec moved = walk_spec.moved_height(before)
  claim if moved < least_slack_of(old @braid.crossings)
      and not is_bump(@street.obstacle_at(@distance), moved, old @bumped) {
    @bumped == old @bumped and @height == moved
  }

  // A step never undoes more than one crossing, and only a bump makes more than one.
  spec count = old @braid.crossings.size
  claim count - 1 <= @braid.crossings.size <= count + if @bumped == old @bumped { 1 } else { 4 }

  if @is_knotted() { return }
  @distance += 1
  @move_legs()
  if @distance % steps_per_swerve == 0 {
    if @is_at_heel() { @step_back() } else { @chase_smell() }
  }

  if @is_at_heel() { @heel_steps -= 1 }
  if @obstacle_in_way() is some(obstacle) { @bump(obstacle) }
  if @treat_in_reach() is some(reached) and @treats < pouch_size {
    (@treats, @caught) = (@treats + 1, reached)
  }
}

fn Walk.treat_in_reach(self) -> Treat? {
  treat = @street.treat_in(@blocks())
  if treat.distance == @distance and @height < treat.level <= @height + body_rows {
    treat
  } else {
    none
  }
}

fn Walk.move_legs(edit self) {
  target = min(@wanted_height, @greatest_height())
  @height += (target - @height).clamp(-leg_speed, leg_speed)
}

// The smell that a dog has picked up, if there is one.
pub fn Walk.chased_smell(self) -> Smell? {
  claim if @heel_steps > 0 { result is none }

  if @is_at_heel() { return none }
  smell = @street.next_smell(@distance)
  if smell.distance - @distance <= scent_range { smell } else { none }
}

// The dog moves one lane toward its smell, by hopping over its neighbor or diving under.
fn Walk.chase_smell(edit self) {
  proved require not @is_knotted() and @heel_steps == 0 and @distance % 3 == 0

  spec gap = swerve_gap((old @street).next_smell(old @distance), old @braid, old @distance)
  claim any way: Way {
    @braid.crossings == after_swerve(old @braid.crossings, gap, way)
  }

  claim least_slack_of(@braid.crossings) >= least_slack_of(old @braid.crossings) - 1
  claim @height == min(old @height, least_slack_of(@braid.crossings))
  claim @without_last_pass?.dogs == (old @without_last_pass)?.dogs
  claim if @braid.crossings == old @braid.crossings { @without_last_pass == old @without_last_pass }

  smell = @chased_smell() else return
  lane = @braid.lane_of(smell.dog)
  if lane == smell.lane { return }
  swerve = Crossing { gap: if lane < smell.lane { lane } else { lane - 1 }, way: @random_way() }
  @change_braid(:by_dogs(swerve))
}

// The two dogs in the crossing that's nearest them step back across each other.
fn Walk.step_back(edit self) {
  proved require not @is_knotted()

  spec before = old @braid.crossings
  claim @braid.crossings == before[..max(before.size - 1, 0)] and @height == old @height
  claim every handle in 0..lane_count { @braid.slack(handle) >= (old @braid).slack(handle) }
  claim @without_last_pass?.dogs == (old @without_last_pass)?.dogs

  nearest = @braid.crossings.last() else return
  @change_braid(:by_dogs(nearest.opposite()))
}

// An obstacle counts only once, however long the walker scrapes along it, and never at a knot.
fn Walk.obstacle_in_way(self) -> Obstacle? {
  spec here = @street.obstacle_at(@distance)
  claim result == if not @is_knotted() and is_bump(here, @height, @bumped) { here } else { none }

  if @is_knotted() { return none }
  obstacle = try @street.obstacle_at(@distance)
  if obstacle.kind.lets_by(@height) or @bumped == obstacle { none } else { obstacle }
}

// The dogs scatter, even from heel.
fn Walk.bump(edit self, obstacle: Obstacle) {
  proved require @street.obstacle_at(@distance) == obstacle and not @is_knotted()

  // It adds three crossings, none of which cancels, and stops at a knot.
  claim is_startled(old @braid.crossings, @braid.crossings)
  claim @bumped == obstacle and @heel_steps == 0 and @braid.dogs == old @braid.dogs
  claim @without_last_pass?.dogs == (old @without_last_pass)?.dogs

  // A bump never loosens the tightest leash.
  claim least_slack_of(@braid.crossings) <= least_slack_of(old @braid.crossings)
  claim @height == min(old @height, least_slack_of(@braid.crossings))

  (@bumped, @heel_steps) = (obstacle, 0)
  for made in 0..crossings_per_bump {
    invariant @braid.crossings.size == old @braid.crossings.size + made

    if @is_knotted() { return }
    drawn = Crossing { gap: @rng.below(lane_count - 1), way: @random_way() }
    added = if @braid.undone_by_dogs(drawn) is none { drawn } else { drawn.opposite() }
    spec before = @braid.crossings
    @change_braid(:by_dogs(added))

    // If the drawn crossing would cancel, its opposite can't.
    prove @braid.crossings == before + [added]
  }
}

fn Walk.random_way(edit self) -> Way {
  if @rng.chance(0.5) { :over } else { :under }
}

type BraidChange = pass(Gap, Way) | take_back | by_dogs(Crossing)

// Every change of the braid is made here, with all that follows from it.
fn Walk.change_braid(edit self, change: BraidChange) {
  proved require not @is_knotted()

  // Dogs at heel make no move but to step back.
  proved require if change is :by_dogs(added) and @heel_steps > 0 {
    @braid.crossings.last() == added.opposite()
  }

  // Only a new crossing lowers the limit, and only by one.
  claim least_slack_of(old @braid.crossings) - least_slack_of(@braid.crossings)
    <= if @braid.crossings.size > old @braid.crossings.size { 1 } else { 0 }
  claim @height == min(old @height, least_slack_of(@braid.crossings))
  claim @heel_steps == if least_slack_of(@braid.crossings) == 0 { 0 } else { old @heel_steps }
  claim if change is :by_dogs(added) {
    @braid.crossings == after_dogs(old @braid.crossings, added)
      and @braid.dogs == old @braid.dogs
      and @without_last_pass?.dogs == (old @without_last_pass)?.dogs
  } else {
    every dog: Dog { @braid.lane_of(dog) == (old @braid).lane_of(dog) }
  }

  (count_before, last_before) = (@braid.crossings.size, @braid.crossings.last())
  match change {
    :pass(gap, way) => {
      @without_last_pass = @braid
      @braid.pass(gap, way)
      prove every dog: Dog { @braid.lane_of(dog) == (old @braid).lane_of(dog) }
    }
    :take_back => {
      restored = @without_last_pass.take() else return
      proof take_back_spec.slack_is_close(restored.crossings, @braid.crossings)
      @braid = restored
    }
    :by_dogs(added) => {
      // The move is made in both braids, so that it stays done if the last pass is taken back.
      if edit @without_last_pass is some(other) {
        proof take_back_spec.stay_a_pass_apart(other.crossings, @braid.crossings, added)
        other.cross_dogs(added)
      }

      @braid.cross_dogs(added)
    }
  }

  // Any move by the dogs ends a slide, and starts another if it adds a crossing. The hand works at
  // the other end, so a slide goes on unless a different crossing is now the last.
  if change is :by_dogs(_) {
    @last_crossing_at = if @braid.crossings.size > count_before { @distance } else { none }
  } else if @braid.crossings.last() != last_before {
    @last_crossing_at = none
  }

  // Whoever made the change, a lower limit pulls the walker down, and a knot ends the heel.
  limit = @braid.least_slack()
  @height = min(@height, limit)
  if limit == 0 { @heel_steps = 0 }
}
