// One sitting, which is a series of walks.
import ./walk { Walk }

pub type Phase = title | walking | paused | knotted

pub type Game {
  pub walk: Walk,
  // The most blocks in any earlier walk of this sitting.
  pub readonly earlier_best: Size = 0,
  has_started: Bool = false,
  is_paused: Bool = false,
}

pub fn Game.new(seed: Int) -> Game { Game { walk: Walk.new(seed) } }

pub fn Game.phase(self) -> Phase {
  if @walk.is_knotted() { return :knotted }
  if not @has_started { return :title }
  if @is_paused { :paused } else { :walking }
}

pub fn Game.best(self) -> Size { max(@earlier_best, @walk.blocks()) }

pub fn Game.pause(edit self) { @is_paused = true }

// Starts or resumes the walk. After a knot it starts another, on the street with the next seed.
pub fn Game.go(edit self) {
  claim @best() == (old self).best()

  if @walk.is_knotted() {
    @earlier_best = @best()
    @walk = Walk.new(@walk.street.seed +% 1)
  }

  (@has_started, @is_paused) = (true, false)
}
