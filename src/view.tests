import ./player { Player, right }

fn row_with(frame: Frame, text: Str) -> Size? {
  frame.text().lines().find_where(line => line.contains(text))
}

test "the tallest walker fits on the smallest screen" {
  var player = Player.new(1)
  expect row_with(player.look(), "▄███▄") == 9
  player.press(" {right}")
  player.wait(4)
  expect row_with(player.look(), "▄███▄") == 1
}

test "the bus shelter scrolls into view" {
  var player = Player.new(1)
  player.press(" ")
  expect not player.sees("BUS STOP")
  player.wait(60)
  expect player.sees("BUS STOP")
}

test "a window that's too small pauses the walk" {
  var player = Player.new(1)
  player.press(" ")
  player.wait(2)
  player.session.resize(each((79, 24), (80, 23), (1, 1), (0, 0)))
  _ = player.look()  // A real resize is drawn at once, without waiting for the timer.
  player.wait(5)
  expect player.game.phase() is :paused and player.game.walk.distance == 2
  player.session.resize((60, 20))
  expect player.sees("needs 80 columns and 24 rows")
  player.session.resize((200, 60))
  expect player.sees("Mabel")
}
