import extra/tui { Frame }

fn shows(walk: Walk, text: Str) -> Bool {
  var frame = Frame.new((80, 12))
  paint(walk, 80, 12).show(edit frame, 0)
  frame.text().contains(text)
}

// On this street, the first obstacle is a bus shelter, and no dog swerves before it.
const quiet_start = 3

test "a tag says what to do about an obstacle" {
  var walk = Walk.new(quiet_start)
  expect shows(walk, " 6+ ↑")
  walk.reach_for(6)
  for _ in 0..3 { walk.step() }
  expect shows(walk, " 6+ ok") and advice(walk, :tree) == :duck
  for _ in 0..4 { walk.pass(0, :over) }
  expect shows(walk, " 6+ untangle!")
}

test "a bump is announced, and then forgotten" {
  var walk = Walk.new(quiet_start)
  while walk.bumped is none {
    expect not shows(walk, "BONK!")
    walk.step()
  }

  expect shows(walk, "BONK! The bus shelter")
  for _ in 0..28 { walk.step() }
  expect not shows(walk, "BONK!")
}
