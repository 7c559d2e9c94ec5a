// What the player has to do to get by an obstacle.
import ./street { Kind }
import ./walk { Walk }

pub type Advice = stay | rise | duck | untangle

pub fn advice_for(walk: Walk, kind: Kind) -> Advice {
  if walk.greatest_height() < kind.lowest { return :untangle }

  // The legs head for the height that was asked for as soon as there's slack, so that comes first.
  for height in [Int(walk.wanted_height), walk.height] {
    if height < kind.lowest { return :rise }
    if height > kind.highest { return :duck }
  }

  :stay
}
