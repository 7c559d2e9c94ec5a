// Catches treats and gives them, through the screen and the keys.
import ./crossing { Crossing }
import ./dog { Dog }
import ./fairness { perfect_walk, untangled }
import ./onlooker { SeenTreat }
import ./player { Input, Player, enter, pause, pause_too_soon, resume, right, start, up }

// Whether any of a bone shows on the walker's side of the street.
fn Player.sees_bone(edit self) -> Bool {
  screen = @screen()
  [5, 6, 7, 8, 9].any(level => screen.street_line(level).char_list()[..9].has('●'))
}

fn Player.gaps(self) -> List<Int> { @game.walk.braid.crossings.map(each => Int(each.gap)) }

// From the top lane down.
fn Player.dogs(self) -> List<Dog> { Dog.all.sorted_by(dog => @game.walk.braid.lane_of(dog)) }

test "the first treat is caught at a height of 3 to 5, and the dogs cross as ever" {
  (ups, is_caught) = each((1, false), (2, true), (4, true), (5, false))
  var player = Player.new(7)
  player.press(start + up.repeat(ups))
  for step in 0..=51 {
    player.walk_to(step)
    expect player.sees(if is_caught and step >= 46 { "Treats 2" } else { "Treats 1" })
    expect player.sees("Caught a treat!") == (is_caught and step >= 46)

    // Its last piece goes behind the ruler after step 51.
    if step >= 46 { expect player.sees_bone() == not is_caught }
    expect player.dogs() == match step {
      18..=47 => [:pip, :otis, :ziggy, :mabel, :bean]
      51 => [:pip, :mabel, :otis, :ziggy, :bean]
      else => [:pip, :otis, :mabel, :ziggy, :bean]
    }

    expect player.gaps().size == if 18 <= step < 48 or step == 51 { 1 } else { 0 }
  }
}

// Walks to this block's treat with loose leashes, at a height that's level with it.
fn Player.meet_treat(edit self, block: Size) {
  treat = @game.walk.street.treat_in(block)
  while @game.walk.distance < treat.distance {
    @game.walk = untangled(@game.walk)
    @game.walk.reach_for(treat.level - 2)
    @wait(1)
  }

  expect @game.walk.height == treat.level - 2
}

test "a full pouch catches no more" {
  var player = Player.new(7)
  player.press(start)
  for block, pouch in ["Treats 2", "Treats 3", "Treats 3"] {
    player.meet_treat(block)
    expect player.sees(pouch)
  }

  expect player.game.walk.distance == 286 and not player.sees("Caught")
  expect player.sees_bone()

  // Making room afterward is too late.
  player.press("t")
  for _ in 0..10 {
    expect player.sees("Treats 2") and not player.sees("Caught")
    if player.game.walk.distance < 289 { expect player.sees_bone() }
    player.wait(1)
  }
}

test "the pouch is shown with every card, and isn't carried to the next walk" {
  var player = Player.new(7)
  expect player.sees("DOG WALKER") and player.sees("Treats 1")
  player.press(start)
  player.meet_treat(0)
  player.press(pause)
  expect player.sees("SIT. STAY.") and player.sees("Treats 2")
  player.press(resume + "a".repeat(20))
  expect player.sees("WHAT A KNOT!") and player.sees("Treats 2")
  player.press(enter)
  expect player.sees("Treats 1")
}

test "a treat scrolls in on its row, under a balloon, as many columns off as it is steps away" {
  (seed, block) = each((7, 0), (7, 1), (7, 2), (3, 1), (4, 1), (5, 8))
  var player = Player.new(seed, each((80, 24), (131, 30)))
  player.game.walk = perfect_walk(seed, max(120 * block - 34, 0))
  treat = player.game.walk.street.treat_in(block)
  player.press(start)

  // The walker's face is in column 5, and the leashes end in column 13.
  while treat.distance - player.game.walk.distance > 10 {
    screen = player.screen()
    column = 5 + treat.distance - player.game.walk.distance
    if column < screen.columns {
      expect screen.treats().has(SeenTreat { number: treat.level, level: treat.level, column })
      expect screen.street_line(treat.level + 2).char_list()[column - 1] == '('
    }

    player.game.walk = perfect_walk(seed, player.game.walk.distance + 1)
  }
}

test "a treat's number and the bus shelter's tag can both be read as they meet" {
  var player = Player.new(114)
  player.press("{start}{right}")
  for step in 94..=157 {
    player.walk_to(step)
    screen = player.screen()
    expect screen.treats().has(SeenTreat { number: 7, level: 7, column: 171 - step })
    if 143 <= step <= 156 { expect screen.tags()[0].text == " 6+ untangle! " }
  }
}

test "the bus shelter's tag moves up a row just when the treat gets to it" {
  var player = Player.new(114)
  player.press("{start}{right}")
  for step in 138..=156 {
    player.walk_to(step)
    screen = player.screen()
    levels = [7, 8].filter(level => screen.street_line(level).contains(" 6+ untangle! "))
    expect levels == [if step <= 140 { 7 } else { 8 }]
  }
}

test "a wide window shows the later blocks' treats too" {
  var player = Player.new(7, (300, 24))
  player.press(start)
  expect player.screen().treats().map(seen => seen.column) == [51, 171, 291]
}

test "a catch is announced for 20 steps, beside a bump and Stopping" {
  var player = Player.new(7)
  player.press(start + up.repeat(4))
  player.walk_to(50)
  player.press(pause_too_soon)
  player.walk_to(65)
  expect ["Caught a treat!", "BONK! The tree", "Stopping"].all(text => player.sees(text))
  player.wait(1)
  expect not player.sees("Caught")
}

test "dogs at heel untwist, and really change lanes" {
  var player = Player.new(7)
  player.press("{start}aaaaaa" + each("t", "T"))
  expect ["Treats 0", "Heel! 18 ", " Pip   3 ", " Otis  3 "].all(text => player.sees(text))
  player.walk_to(3)
  expect ["Heel! 15 ", " Pip   4 ", " Otis  4 "].all(text => player.sees(text))
  expect player.dogs()[0] == :otis and player.screen().leash(0).times_crossed == 5
  for step in 4..18 {
    player.walk_to(step)
    expect player.sees(" Heel! {18 - step} ")
  }

  for step in 18..=20 {
    player.walk_to(step)
    expect player.gaps() == [] and not player.sees("Heel!") and player.dogs() == Dog.all
  }

  player.walk_to(21)
  expect player.gaps() == [2] and player.dogs() == [:pip, :otis, :ziggy, :mabel, :bean]
}

test "one treat undoes six crossings, and the legs spring back up" {
  var player = Player.new(7)
  player.press("{start}{right}aaaaaaaat")
  player.walk_to(5)
  player.expect_ignored("t")
  player.walk_to(18)
  expect player.gaps() == [0, 0] and player.sees("Height 6 of 7")
  player.walk_to(19)
  expect player.sees("Height 7 of 7") and player.sees("Treats 0")
  player.expect_ignored("t")
}

test "I can unpick my end while the dogs unpick theirs" {
  var player = Player.new(7)
  player.press("{start}asdt")
  player.walk_to(3)
  expect player.game.walk.braid.crossings
    == [Crossing { gap: 2, way: :under }, Crossing { gap: 1, way: :under }]
  player.press("c")
  player.walk_to(5)
  expect player.gaps() == [1]
  for step in 6..=18 {
    player.walk_to(step)
    expect player.gaps() == [] and player.dogs() == [:otis, :mabel, :pip, :ziggy, :bean]
  }
}

test "a second T spends nothing, and a bump ends the heel" {
  var player = Player.new(7)
  player.press(start + up.repeat(4))
  player.walk_to(46)
  player.press("tt")
  expect player.sees("Treats 1") and player.sees("Heel! 18")
  for step in 48..=54 {
    player.walk_to(step)
    expect player.gaps() == [] and player.dogs() == Dog.all and player.sees("Heel!")
  }

  player.walk_to(55)
  expect player.sees("BONK! The tree") and player.gaps().size == 3
  expect player.sees("Treats 1") and not player.sees("Heel!")
}

test "T does nothing on the title or in a pause, and works while the walk is stopping" {
  var player = Player.new(7)
  player.press("t{start}{pause}t")
  expect player.sees("SIT. STAY.") and player.sees("Treats 1") and not player.sees("Heel!")
  player.press("{resume}{pause}t")
  expect player.sees("Stopping") and player.sees("Treats 0") and player.sees("Heel! 18")
}

test "any pause holds the count of steps at heel" {
  var player = Player.new(7)
  player.press("{start}t")
  player.give(each(Input.space, Input.suspend, Input.small_window))
  player.wait(50)
  expect player.sees("SIT. STAY.") and player.sees("Heel! 18")
  player.press(resume)
  player.wait(1)
  expect player.sees("Heel! 17")
}

test "a knot ends the heel, and the next walk starts afresh" {
  var player = Player.new(7)
  player.press("{start}taaaaaaaaa")
  player.wait(20)
  expect player.sees("WHAT A KNOT!") and not player.sees("Heel!") and player.gaps().size == 9
  player.press(enter)
  expect player.game.walk.street.seed == 8 and player.sees("Treats 1") and not player.sees("Heel!")
}

test "no smell is shown as being chased at heel" {
  var player = Player.new(7)
  player.press(start)
  player.walk_to(22)
  for (keys, is_chased) in [("", true), ("t", false)] {
    player.press(keys)
    smells = player.screen().rows.flat_map(row => row.filter(cell => cell.glyph == '≈'))
    expect smells.map(cell => cell.style.bold) == [is_chased]
  }
}
