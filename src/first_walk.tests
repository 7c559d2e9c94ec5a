// Plays the first walk in README.md, with each key pressed promptly and a second or two late.
import ./player { Player, right, start, up }

test "the first walk in README.md runs as shown" {
  var player = Player.new(7)
  expect player.sees("THE VERY TALL DOG WALKER")
  player.press(start)
  player.walk_to(each(0, 15))
  player.press(up + up)
  player.wait(1)
  expect player.sees("Height 3 of 9") and player.sees("1-3 ok")

  player.walk_to(18)
  expect player.sees("Height 3 of 8") and player.sees("Tightest leash: Mabel")
  expect player.screen().crossings().map(seen => seen.hint) == ['C']

  player.walk_to(each(18, 45))
  player.press("c")
  expect player.crossings() == [] and player.sees("Height 3 of 9")

  player.walk_to(46)
  expect player.sees("Caught a treat!") and player.sees("Treats 2")

  // The tree's tag goes once the tree is past.
  while player.sees("1-3 ok") { player.wait(1) }
  player.wait(each(0, 10, 20))
  expect player.crossings() != []
  player.press("t{right}")
  expect player.sees("Heel! 18")
  while player.game.walk.street.obstacle_at(player.game.walk.distance) is none { player.wait(1) }
  expect player.sees("6+ ok")

  player.walk_to(each(120, 140))
  expect player.sees("Blocks 1") and player.game.walk.bumped is none
  player.press("q")
  expect player.sees("SIT. STAY.")
  player.press("q")
  expect player.session.has_quit() and player.game.best() == 1
}
