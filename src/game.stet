// One sitting, which is a series of walks.
import ./braid { least_slack_of }
import ./walk { Walk }

pub type Phase = title | walking | paused | knotted

pub type Game {
  pub walk: Walk,
  // The most blocks in any earlier walk of this sitting.
  pub readonly earlier_best: Size = 0,
  // The distance at which this walk last went on from a pause, if it has.
  pub readonly went_on_at: Size? = none,
  has_started: Bool = false,
  is_paused: Bool = false,
}

pub fn Game.new(seed: Int) -> Game { Game { walk: Walk.new(seed) } }

pub fn Game.phase(self) -> Phase {
  claim (result is :knotted) == (least_slack_of(@walk.braid.crossings) == 0)

  if @walk.is_knotted() { return :knotted }
  if not @has_started { return :title }
  if @is_paused { :paused } else { :walking }
}

pub fn Game.best(self) -> Size {
  claim result >= @earlier_best and result >= @walk.blocks()
  claim result == @earlier_best or result == @walk.blocks()

  max(@earlier_best, @walk.blocks())
}

pub fn Game.pause(edit self) {
  claim not @phase() is :walking
  claim identical(@walk, old @walk) and @earlier_best == old @earlier_best

  @is_paused = true
}

// Starts or resumes the walk. After a knot it starts another, on the street with the next seed.
pub fn Game.go(edit self) {
  claim @best() == (old self).best()
  claim @phase() is :walking

  // Only a knot ends a walk.
  claim if (old @walk).is_knotted() {
    identical(@walk, Walk.new(old @walk.street.seed +% 1))
  } else {
    identical(@walk, old @walk)
  }

  if @phase() is :paused { @went_on_at = @walk.distance }
  if @walk.is_knotted() {
    @earlier_best = @best()
    @walk = Walk.new(@walk.street.seed +% 1)
    @went_on_at = none
  }

  (@has_started, @is_paused) = (true, false)
}
