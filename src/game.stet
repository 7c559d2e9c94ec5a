// One sitting, which is a series of walks.
import ./braid_spec { least_slack_of }
import ./walk { Walk }

pub type Phase = title | walking | paused | knotted

// A walk that has gone on from a pause takes this many steps before a key can pause it again.
const steps_between_pauses = 20

pub type Game {
  pub walk: Walk,
  // The most blocks in any earlier walk of this sitting.
  pub readonly earlier_best: Size = 0,
  // The distance at which this walk last went on from a pause, if it has.
  pub readonly went_on_at: Size? = none,
  has_started: Bool = false,
  // Ctrl-Z or a small window has paused the walk.
  is_interrupted: Bool = false,
  // Space, Esc or Q has asked for a pause, which begins as soon as one is allowed.
  wants_pause: Bool = false,
}

pub fn Game.new(seed: Int) -> Game {
  claim result.went_on_at is none

  Game { walk: Walk.new(seed) }
}

pub fn Game.phase(self) -> Phase {
  claim (result is :knotted) == (least_slack_of(@walk.braid.crossings) == 0)

  if @walk.is_knotted() { return :knotted }
  if not @has_started { return :title }
  if @is_interrupted or (@wants_pause and @may_pause()) { :paused } else { :walking }
}

fn Game.may_pause(self) -> Bool {
  start = @went_on_at else return true
  @walk.distance - start >= steps_between_pauses
}

// Whether the walk is going on only until it may pause.
pub fn Game.is_stopping(self) -> Bool {
  // A walk's first pause never waits, and no other waits past the 20th step.
  claim if result { @went_on_at is some(start) and @walk.distance < start + 20 }

  @phase() is :walking and @wants_pause
}

pub fn Game.best(self) -> Size {
  claim result >= @earlier_best and result >= @walk.blocks()
  claim result == @earlier_best or result == @walk.blocks()

  max(@earlier_best, @walk.blocks())
}

pub fn Game.ask_to_pause(edit self) {
  claim not @phase() is :walking or @is_stopping()
  claim identical(@walk, old @walk)

  @wants_pause = true
}

// Pauses at once, however lately the walk went on.
pub fn Game.interrupt(edit self) {
  claim not @phase() is :walking
  claim identical(@walk, old @walk) and @earlier_best == old @earlier_best

  @is_interrupted = true
}

// Starts the first walk, from the title.
pub fn Game.start(edit self) {
  proved require @phase() is :title

  claim @phase() is :walking and not @is_stopping()
  claim identical(@walk, old @walk) and @best() == (old self).best()

  @has_started = true
  @forget_pause()
}

pub fn Game.resume(edit self) {
  proved require @phase() is :paused

  claim @phase() is :walking and not @is_stopping()
  claim identical(@walk, old @walk) and @best() == (old self).best()

  @went_on_at = @walk.distance
  @forget_pause()
}

pub fn Game.start_next_walk(edit self) {
  // Only a knot ends a walk.
  proved require @phase() is :knotted

  claim @phase() is :walking and not @is_stopping()
  claim @best() == (old self).best()

  // The new walk has the next seed, and hasn't had a pause.
  claim identical(@walk, Walk.new(old @walk.street.seed +% 1)) and @went_on_at is none

  self = Game { walk: Walk.new(@walk.street.seed +% 1), earlier_best: @best(), has_started: true }
}

fn Game.forget_pause(edit self) { (@is_interrupted, @wants_pause) = (false, false) }
