// Checks when a walk pauses, through its screen and keys.
import ./crossing { Crossing }
import ./player { Player, up }

test "tapping pause doesn't hold the street still" {
  var player = Player.new(7)
  player.press(" aaaaaaaa ")
  expect player.sees("SIT. STAY.")
  player.press(" z  ")
  for steps in 0..20 {
    expect player.game.walk.distance == steps
    expect player.sees("Stopping") and not player.sees("SIT. STAY.")
    player.wait(1)
  }

  expect player.sees("SIT. STAY.") and not player.sees("Stopping")
  player.wait(5)
  expect player.game.walk.distance == 20
  expect player.game.walk.braid.crossings == List.filled(7, Crossing { gap: 0, way: :under })
}

// This player has paused, gone on, and pressed this key five steps later.
fn stopping(key: Str) -> Player {
  var player = Player.new(7)
  player.press("   ")
  player.wait(5)
  player.press(key)
  expect player.sees("Stopping") and not player.session.has_quit()
  player
}

test "legs and leashes still work while the walk is stopping" {
  var player = stopping(each(" ", "\x1b", "q"))
  player.press("{up}f")
  player.wait(1)
  expect player.sees("Height 2 of 8") and player.sees("Stopping")
}

test "Q quits at once while the walk is stopping" {
  var player = stopping(each(" ", "\x1b", "q"))
  player.press("q")
  expect player.session.has_quit()
}

test "a knot ends the wait, and the next walk doesn't pause by itself" {
  var player = stopping("q")
  player.press("aaaaaaaaa")
  expect player.sees("WHAT A KNOT!") and not player.sees("Stopping")
  player.press("\r")
  player.wait(30)
  expect player.game.walk.distance == 30 and not player.sees("Stopping")
}
