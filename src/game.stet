// One sitting, which is a series of walks.
import ./braid_spec { least_slack_of }
import ./walk { Walk }

pub type Phase = title | walking | paused | knotted

// A walk that has gone on from a pause takes this many steps before a key can pause it again.
const steps_between_pauses = 20

pub type Game {
  pub walk: Walk,
  // The most blocks in any earlier walk of this sitting.
  pub readonly earlier_best: Size = 0,
  // The distance at which this walk last went on from a pause, if it has.
  pub readonly went_on_at: Size? = none,
  has_started: Bool = false,
  is_paused: Bool = false,
  // A key has asked for a pause, which begins as soon as one is allowed.
  wants_pause: Bool = false,
}

pub fn Game.new(seed: Int) -> Game {
  claim result.went_on_at is none

  Game { walk: Walk.new(seed) }
}

pub fn Game.phase(self) -> Phase {
  claim (result is :knotted) == (least_slack_of(@walk.braid.crossings) == 0)

  if @walk.is_knotted() { return :knotted }
  if not @has_started { return :title }
  if @is_paused or (@wants_pause and @may_pause()) { :paused } else { :walking }
}

fn Game.may_pause(self) -> Bool {
  start = @went_on_at else return true
  @walk.distance - start >= steps_between_pauses
}

// Whether the walk is going on only until it may pause.
pub fn Game.is_stopping(self) -> Bool {
  // A walk's first pause never waits, and no other waits past the 20th step.
  claim if result { @went_on_at is some(start) and @walk.distance < start + 20 }

  @phase() is :walking and @wants_pause
}

pub fn Game.best(self) -> Size {
  claim result >= @earlier_best and result >= @walk.blocks()
  claim result == @earlier_best or result == @walk.blocks()

  max(@earlier_best, @walk.blocks())
}

pub fn Game.ask_to_pause(edit self) {
  claim not @phase() is :walking or @is_stopping()
  claim identical(@walk, old @walk)

  @wants_pause = true
}

// Pauses at once, however lately the walk went on.
pub fn Game.pause(edit self) {
  claim not @phase() is :walking
  claim identical(@walk, old @walk) and @earlier_best == old @earlier_best

  @is_paused = true
}

// Starts or resumes the walk. After a knot it starts another, on the street with the next seed.
pub fn Game.go(edit self) {
  claim @best() == (old self).best()
  claim @phase() is :walking and not @is_stopping()

  // A new walk hasn't had a pause.
  claim if (old @walk).is_knotted() { @went_on_at is none }

  // Only a knot ends a walk.
  claim if (old @walk).is_knotted() {
    identical(@walk, Walk.new(old @walk.street.seed +% 1))
  } else {
    identical(@walk, old @walk)
  }

  if @phase() is :paused { @went_on_at = @walk.distance }
  if @walk.is_knotted() {
    @earlier_best = @best()
    @walk = Walk.new(@walk.street.seed +% 1)
    @went_on_at = none
  }

  (@has_started, @is_paused, @wants_pause) = (true, false, false)
}
