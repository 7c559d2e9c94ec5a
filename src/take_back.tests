// Takes passes back with Backspace, through the screen and the keys.
import ./crossing { Crossing, Gap }
import ./player { Input, Player, backspace, enter, pause, resume, right, start, up }

// What A, S, D or F leaves between loose leashes.
fn rising(gap: Gap) -> Crossing { Crossing { gap, way: :under } }

// The labels at the left, from the top, with the highlighted one in brackets.
fn Player.hand(edit self) -> Text {
  screen = @screen()
  leashes = List.filled_by(5, lane => screen.leash(lane))
  leashes
    .map(leash => if leash.label_style.reverse { "[{leash.label}]" } else { leash.label })
    .join(", ")
}

test "either code for Backspace takes back a pass, once" {
  key = each("\x7f", "\x08")
  var player = Player.new(7)
  player.press("{start}a")
  expect player.crossings() == [rising(0)]
  expect player.hand() == "[Otis 8], Pip 8, Mabel 9, Ziggy 9, Bean 9"
  player.press(key)
  expect player.crossings() == []
  expect player.hand() == "[Pip 9], Otis 9, Mabel 9, Ziggy 9, Bean 9"
  player.expect_ignored(key)
}

test "H and Delete take nothing back" {
  var player = Player.new(7)
  player.press("{start}a")
  player.expect_ignored(each("h", "H", "\x1b[3~"))
}

test "only the last pass is taken back, until there's another" {
  var player = Player.new(7)
  player.press("{start}as{backspace}{backspace}")
  expect player.crossings() == [rising(0)]
  expect player.hand() == "[Otis 8], Pip 8, Mabel 9, Ziggy 9, Bean 9"
  player.press("z")
  expect player.crossings() == []
  player.press(backspace)
  expect player.crossings() == [rising(0)]
}

test "a crossing that the pass undid comes back in its old place" {
  var player = Player.new(7)
  player.press("{start}adz")
  expect player.crossings() == [rising(2)]
  expect player.hand() == "Pip 9, Otis 9, [Ziggy 8], Mabel 8, Bean 9"
  player.press(backspace)
  expect player.crossings() == [rising(2), rising(0)]
  expect player.hand() == "[Otis 8], Pip 8, Ziggy 8, Mabel 8, Bean 9"
}

test "the legs spring back or are pulled down, as after any pass" {
  var player = Player.new(7)
  player.press("{start}{right}")
  player.walk_to(5)
  for (keys, step, height) in [
    ("aaa{backspace}", 5, "Height 6 of 7"),
    ("", 6, "Height 7 of 7"),
    ("z", 7, "Height 8 of 8"),
    (backspace, 7, "Height 7 of 7"),
  ] {
    player.press(keys)
    player.walk_to(step)
    expect player.sees(height) and player.marks() == [9]
  }
}

test "Backspace does nothing on the title or in a pause, and works while the walk is stopping" {
  var player = Player.new(7)
  player.expect_ignored(backspace)
  player.press("{start}a{pause}{backspace}")
  expect player.sees("SIT. STAY.") and player.crossings() == [rising(0)]
  player.press(resume + pause + backspace)
  expect player.sees("Stopping") and player.crossings() == []
}

test "the last pass outlasts a small window and Ctrl-Z" {
  var player = Player.new(7)
  player.press("{start}a")
  player.give(each(Input.suspend, Input.small_window))
  player.expect_ignored(backspace)
  player.press(resume + backspace)
  expect player.crossings() == []
}

test "T and the height keys aren't taken back, and the last pass outlasts them" {
  var player = Player.new(7)
  player.press("{start}at{up}{up}{backspace}")
  expect player.crossings() == [] and player.marks() == [3]
  expect player.sees("Treats 0") and player.sees("Heel! 18")
}

test "the dogs' crossing isn't a pass, and there's no time limit" {
  var player = Player.new(7)
  player.press(start)
  player.walk_to(20)
  player.expect_ignored(backspace)
  by_dogs = player.crossings()
  expect player.hand() == "Pip 9, Otis 9, [Mabel 8], Ziggy 8, Bean 9"
  player.press("c")
  player.walk_to(40)
  expect player.crossings() == []
  player.press(backspace)
  for step in 40..=48 {
    player.walk_to(step)
    expect player.crossings() == if step < 48 { by_dogs } else { [] }
  }
}

test "a crossing that the dogs made after the pass stays, and slides on" {
  var player = Player.new(7), careful = Player.new(7)
  player.press("{start}{each("asdfzxv".char_list())}")
  careful.press(start)
  player.walk_to(19)
  careful.walk_to(19)
  player.press(backspace)
  expect player.crossings().size == 1 and player.look().text() == careful.look().text()
}

test "a crossing of the dogs' that cancelled the pass's is there once the pass is taken back" {
  var player = Player.new(7)
  player.press("{start}c")
  player.walk_to(19)
  expect player.crossings() == []
  player.press(backspace)
  expect player.crossings() == [rising(2)]
  expect player.hand() == "Pip 9, Otis 9, [Mabel 8], Ziggy 8, Bean 9"
}

test "a knot isn't taken back, and the next walk has no pass to take back" {
  var player = Player.new(7)
  player.press("{start}aaaaaaaaa")
  player.expect_ignored(backspace)
  expect player.sees("WHAT A KNOT!")
  player.press(enter)
  player.expect_ignored(backspace)
  expect player.game.walk.street.seed == 8 and player.crossings() == []
}
