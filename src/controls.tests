import ./crossing { Crossing }
import ./player { Player, down, enter, escape, left, pause, resume, right, space, start, up }

test "nothing moves before the start or during a pause" {
  var player = Player.new(1)
  player.press("a{up}")
  player.wait(3)
  expect player.game.walk.distance == 0
  player.press(start)
  player.wait(3)
  player.press(each(space, escape, "q"))
  player.press("a{up}")
  player.wait(3)
  expect player.game.walk.distance == 3 and not player.session.has_quit()
  player.press(resume)
  player.wait(1)
  walk = player.game.walk
  expect walk.distance == 4 and walk.height == 1 and walk.braid.crossings == []
}

test "the arrows work the legs" {
  var player = Player.new(1)
  player.press(start)
  for (keys, height) in [(up + up, 3), (down + "", 2), (right + "", 9), (left + "", 1)] {
    player.press(keys)
    player.wait(4)
    expect player.game.walk.height == height
  }
}

test "↓ from above the limit asks for the limit, and then for a row less" {
  var player = Player.new(7)
  for (keys, mark, step, height) in [
    ("{start}{right}aaa", 9, 5, 6),
    ("{down}", 6, 8, 6),
    ("{down}", 5, 9, 5),
  ] {
    player.press(keys)
    expect player.marks() == [mark]
    player.walk_to(step)
    expect player.sees("Height {height} of 6")
  }
}

test "↓ never asks for less than 1" {
  var player = Player.new(7)
  player.press("{start}{right}aaaaaaaa")
  for _ in 0..2 {
    player.press(down)
    expect player.marks() == [1]
  }
}

test "each pair of leashes has a key for over, and one for under that undoes it" {
  gap = each(0..4)
  var player = Player.new(1)
  player.press(start + each("asdf", "ASDF")[gap..gap + 1])
  expect player.game.walk.braid.crossings == [Crossing { gap, way: :under }]
  player.press("zxcv"[gap..gap + 1])
  expect player.game.walk.braid.crossings == []
}

test "it takes a second Q to quit in the middle of a walk" {
  var player = Player.new(1)
  player.press("{start}qq")
  expect player.session.has_quit()
}

test "Enter after a knot starts a new walk on another street" {
  var player = Player.new(1)
  player.press("{start}aaaaaaaaa")
  expect player.game.phase() is :knotted
  player.press(enter)
  expect player.game.phase() is :walking and player.game.walk.street.seed == 2
  expect player.game.walk.greatest_height() == 9
}

test "the walk after the greatest seed has the least" {
  var player = Player.new(Int.max_value()), fresh = Player.new(Int.min_value())
  player.press("{start}aaaaaaaaa{enter}{pause}")
  fresh.press(start + pause)
  expect player.sees("SIT. STAY.") and player.screen() == fresh.screen()
}

test "Enter starts a walk, goes on after a pause or a knot, and doesn't pause" {
  var player = Player.new(1)
  player.press(enter + enter)
  player.wait(2)
  player.press(pause)
  expect player.game.phase() is :paused
  player.press(enter)
  player.wait(1)
  expect player.game.walk.distance == 3
  player.press("aaaaaaaaa")
  expect player.game.phase() is :knotted
  player.press(enter)
  expect player.game.phase() is :walking and player.game.walk.street.seed == 2
}

test "Caps Lock makes no difference to any letter" {
  letter = "{each("asdfzxcvq".char_list())}"
  var small = Player.new(1), capital = Player.new(1)
  small.press(start + letter.repeat(2))
  capital.press(start + letter.upper_ascii().repeat(2))
  expect capital.game.walk.braid.crossings == small.game.walk.braid.crossings
  expect capital.session.has_quit() == small.session.has_quit()
  expect capital.session.has_quit() or capital.game.walk.braid.crossings.size == 2
}

test "a Space that comes too late to pause leaves the score card up" {
  var player = Player.new(7)
  player.press("{start}aaaaaaaaa" + space.repeat(3))
  expect player.sees("WHAT A KNOT!") and player.sees("Enter: another walk")
  expect not player.sees("Space:")
  player.press(enter)
  expect player.game.phase() is :walking and player.game.walk.street.seed == 8
  player.press(pause)
  expect player.sees("SIT. STAY.")
}
