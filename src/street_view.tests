import extra/tui { Frame }
import ./walk { Height }

fn shows(walk: Walk, text: Str) -> Bool {
  var frame = Frame.new((80, 12))
  paint(walk, 80, 12).show(edit frame, 0)
  frame.text().contains(text)
}

// On this street, the first obstacle is a bus shelter, and no dog swerves before it.
const quiet_start = 3

test "a tag says what to do about an obstacle" {
  var walk = Walk.new(quiet_start)
  expect shows(walk, " 6+ ↑")
  walk.reach_for(6)
  for _ in 0..3 { walk.step() }
  expect shows(walk, " 6+ ok") and advice(walk, :tree) == :duck
  for _ in 0..4 { walk.pass(0, :over) }
  expect shows(walk, " 6+ untangle!")
}

test "a bump is announced, and then forgotten" {
  var walk = Walk.new(quiet_start)
  while walk.bumped is none {
    expect not shows(walk, "BONK!")
    walk.step()
  }

  expect shows(walk, "BONK! The bus shelter")
  for _ in 0..28 { walk.step() }
  expect not shows(walk, "BONK!")
}

// A walker of this height at the start of the street, whose leashes allow no more than `limit`.
fn standing_at(height: Height, limit: Height) -> Walk {
  var walk = Walk.new(quiet_start)
  walk.reach_for(height)
  for _ in 0..4 { walk.step() }
  for _ in limit..9 { walk.pass(0, :over) }
  walk
}

// The rows of a street that has only this on it.
fn alone(draw: fn(edit Canvas)) -> List<Text> {
  var canvas = Canvas.new(80, 12, sky), frame = Frame.new((80, 12))
  draw(edit canvas)
  canvas.show(edit frame, 0)
  frame.runs().map(runs => runs.map(run => run.text).join(""))
}

test "a tag gives just the heights that get by, and the way to one of them" {
  (kind, height, limit) = (each(Kind.all), each(1..=9), each(1..=9))
  walk = standing_at(height, limit)
  good = List.filled_by(9, index => index + 1).filter(level => kind.lets_by(level))
  heights = if good.has(9) { "{good[0]}+" } else { "{good[0]}-{good[good.size - 1]}" }
  mark = if good.has(walk.height) {
    "ok"
  } else if good.all(level => level > limit) {
    "untangle!"
  } else if good.all(level => level > walk.height) {
    "↑"
  } else {
    "↓"
  }

  rows = alone((edit canvas) => draw_obstacle(edit canvas, walk, Obstacle { kind, start: 30 }))
  expect rows.any(row => "{row} ".contains(" {heights} {mark} "))
}

test "the walker's body is drawn clear of an obstacle at just the heights that get by" {
  kind = each(Kind.all)
  walk = standing_at(each(1..=9), 9)
  underfoot = Obstacle { kind, start: walk.distance }
  obstacle = alone((edit canvas) => draw_obstacle(edit canvas, walk, underfoot))
  body = alone((edit canvas) => draw_body(edit canvas, walk))
  hat = body.find_where(row => row.contains("▄███▄")) else panic("there's no hat")
  coat = body.find_where(row => row.contains("▐███▙")) else panic("there's no coat")
  expect obstacle[hat..coat + 1].all(row => row.is_blank()) == kind.lets_by(walk.height)
}
