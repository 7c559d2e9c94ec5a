// Catches treats and gives them, through the screen and the keys.
import ./dog { Dog }
import ./fairness { perfect_walk, untangled }
import ./onlooker { Screen, SeenTreat }
import ./player { Player, up }

fn Player.walk_to(edit self, distance: Int) {
  @wait(distance - @game.walk.distance)
  expect @game.walk.distance == distance
}

// Whether any of a bone shows on the walker's side of the street.
fn Player.sees_bone(edit self) -> Bool {
  screen = Screen.new(@look())
  [5, 6, 7, 8, 9].any(level => screen.street_line(level).char_list()[..9].has('●'))
}

fn Player.gaps(self) -> List<Int> { @game.walk.braid.crossings.map(each => Int(each.gap)) }

// From the top lane down.
fn Player.dogs(self) -> List<Dog> { Dog.all.sorted_by(dog => @game.walk.braid.lane_of(dog)) }

test "the first treat is caught at a height of 3 to 5, and the dogs cross as ever" {
  (ups, is_caught) = each((1, false), (2, true), (4, true), (5, false))
  var player = Player.new(7)
  player.press(" " + up.repeat(ups))
  for step in 0..=51 {
    player.walk_to(step)
    expect player.sees(if is_caught and step >= 46 { "Treats 2" } else { "Treats 1" })
    expect player.sees("Caught a treat!") == (is_caught and step >= 46)

    // Its last piece goes behind the ruler after step 51.
    if step >= 46 { expect player.sees_bone() == not is_caught }
    expect player.dogs() == match step {
      18..=47 => [:pip, :otis, :ziggy, :mabel, :bean]
      51 => [:pip, :mabel, :otis, :ziggy, :bean]
      else => [:pip, :otis, :mabel, :ziggy, :bean]
    }

    expect player.gaps().size == if 18 <= step < 48 or step == 51 { 1 } else { 0 }
  }
}

// Walks to this block's treat with loose leashes, at a height that's level with it.
fn Player.meet_treat(edit self, block: Size) {
  treat = @game.walk.street.treat_in(block)
  while @game.walk.distance < treat.distance {
    @game.walk = untangled(@game.walk)
    @game.walk.reach_for(treat.level - 2)
    @wait(1)
  }

  expect @game.walk.height == treat.level - 2
}

test "a full pouch catches no more" {
  var player = Player.new(7)
  player.press(" ")
  for block, pouch in ["Treats 2", "Treats 3", "Treats 3"] {
    player.meet_treat(block)
    expect player.sees(pouch)
  }

  expect player.game.walk.distance == 286 and not player.sees("Caught")
  for _ in 0..3 {
    expect player.sees_bone()
    player.wait(1)
  }
}

test "the pouch is shown with every card, and isn't carried to the next walk" {
  var player = Player.new(7)
  expect player.sees("DOG WALKER") and player.sees("Treats 1")
  player.press(" ")
  player.meet_treat(0)
  player.press(" ")
  expect player.sees("SIT. STAY.") and player.sees("Treats 2")
  player.press(" " + "a".repeat(20))
  expect player.sees("WHAT A KNOT!") and player.sees("Treats 2")
  player.press("\r")
  expect player.sees("Treats 1")
}

test "a treat scrolls in on its row, under a balloon, as many columns off as it is steps away" {
  (seed, block) = each((7, 0), (7, 1), (7, 2), (3, 1), (4, 1), (5, 8))
  var player = Player.new(seed, each((80, 24), (131, 30)))
  player.game.walk = perfect_walk(seed, max(120 * block - 34, 0))
  treat = player.game.walk.street.treat_in(block)
  player.press(" ")

  // The walker's face is in column 5, and the leashes end in column 13.
  while treat.distance - player.game.walk.distance > 10 {
    screen = Screen.new(player.look())
    column = 5 + treat.distance - player.game.walk.distance
    if column < screen.columns {
      expect screen.treats().has(SeenTreat { number: treat.level, level: treat.level, column })
      expect screen.street_line(treat.level + 2).char_list()[column - 1] == '('
    }

    player.game.walk = perfect_walk(seed, player.game.walk.distance + 1)
  }
}

test "a wide window shows the later blocks' treats too" {
  var player = Player.new(7, (300, 24))
  player.press(" ")
  expect Screen.new(player.look()).treats().map(seen => seen.column) == [51, 171, 291]
}

test "a catch is announced for 20 steps, beside a bump and Stopping" {
  var player = Player.new(7)
  player.press(" " + up.repeat(4))
  player.walk_to(50)
  player.press("   ")
  player.walk_to(65)
  expect ["Caught a treat!", "BONK! The tree", "Stopping"].all(text => player.sees(text))
  player.wait(1)
  expect not player.sees("Caught")
}
