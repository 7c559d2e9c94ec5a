// Catches treats and gives them, through the screen and the keys.
import ./dog { Dog }
import ./fairness { untangled }
import ./player { Player, up }

fn Player.walk_to(edit self, distance: Int) {
  @wait(distance - @game.walk.distance)
  expect @game.walk.distance == distance
}

fn Player.gaps(self) -> List<Int> { @game.walk.braid.crossings.map(each => Int(each.gap)) }

// From the top lane down.
fn Player.dogs(self) -> List<Dog> { Dog.all.sorted_by(dog => @game.walk.braid.lane_of(dog)) }

test "the first treat is caught at a height of 3 to 5, and the dogs cross as ever" {
  (ups, is_caught) = each((1, false), (2, true), (4, true), (5, false))
  var player = Player.new(7)
  player.press(" " + up.repeat(ups))
  for step in 0..=51 {
    player.walk_to(step)
    expect player.sees(if is_caught and step >= 46 { "Treats 2" } else { "Treats 1" })
    expect player.dogs() == match step {
      18..=47 => [:pip, :otis, :ziggy, :mabel, :bean]
      51 => [:pip, :mabel, :otis, :ziggy, :bean]
      else => [:pip, :otis, :mabel, :ziggy, :bean]
    }

    expect player.gaps().size == if 18 <= step < 48 or step == 51 { 1 } else { 0 }
  }
}

// Walks to this block's treat with loose leashes, at a height that's level with it.
fn Player.meet_treat(edit self, block: Size) {
  treat = @game.walk.street.treat_in(block)
  while @game.walk.distance < treat.distance {
    @game.walk = untangled(@game.walk)
    @game.walk.reach_for(treat.level - 2)
    @wait(1)
  }

  expect @game.walk.height == treat.level - 2
}

test "a full pouch catches no more" {
  var player = Player.new(7)
  player.press(" ")
  for block, pouch in ["Treats 2", "Treats 3", "Treats 3"] {
    player.meet_treat(block)
    expect player.sees(pouch)
  }

  expect player.game.walk.distance == 286
}

test "the pouch is shown with every card, and isn't carried to the next walk" {
  var player = Player.new(7)
  expect player.sees("DOG WALKER") and player.sees("Treats 1")
  player.press(" ")
  player.meet_treat(0)
  player.press(" ")
  expect player.sees("SIT. STAY.") and player.sees("Treats 2")
  player.press(" " + "a".repeat(20))
  expect player.sees("WHAT A KNOT!") and player.sees("Treats 2")
  player.press("\r")
  expect player.sees("Treats 1")
}
