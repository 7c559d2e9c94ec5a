import extra/tui { Frame }
import ./advice { advice_for }
import ./fairness { perfect_walk, untangled }
import ./onlooker { Screen, SeenTreat }
import ./player { Player, down, pause, pause_too_soon, resume, right, start }
import ./seeds { quiet_start, tree_first }
import ./street { Kind, Obstacle, Street }
import ./walk { Height }

fn shows(walk: Walk, text: Str) -> Bool {
  var frame = Frame.new((80, 12))
  paint(walk, 80, 12).show(edit frame, 0)
  frame.text().contains(text)
}

test "a tag says what to do about an obstacle" {
  var walk = Walk.new(quiet_start)
  expect shows(walk, " 6+ ↑")
  walk.reach_for(6)
  for _ in 0..3 { walk.step() }
  expect shows(walk, " 6+ ok") and advice_for(walk, :tree) == :duck
  for _ in 0..4 { walk.pass(0, :over) }
  expect shows(walk, " 6+ untangle!")
}

test "a bump is announced, and then forgotten" {
  var walk = Walk.new(quiet_start)
  while walk.bumped is none {
    expect not shows(walk, "BONK!")
    walk.step()
  }

  expect shows(walk, "BONK! The bus shelter")
  for _ in 0..28 { walk.step() }
  expect not shows(walk, "BONK!")
}

test "the bump into the first tree is announced after just the steps from 55 to 82" {
  var player = Player.new(7)
  player.press("{start}{right}")
  for step in 1..=89 {
    player.walk_to(step)
    expect player.sees("BONK!") == (55 <= step <= 82)
  }
}

test "a knot that a swerve ties under a tree or a piano isn't called a bump" {
  (seed, twists, step, kind, score) =
    each((217, 8, 78, Kind.tree, "0 blocks"), (59, 0, 141, Kind.piano, "1 block"))
  var player = Player.new(seed)
  player.press(start + "a".repeat(twists))
  player.walk_to(step)
  expect player.game.walk.street.obstacle_at(step)?.kind == kind
  expect player.sees("WHAT A KNOT!") and player.sees("You covered {score}.")
  expect not player.sees("BONK!")
}

test "a bump whose crossings tie the knot is announced with the score" {
  var player = Player.new(7)
  player.press("{start}{right}")
  player.walk_to(55)
  expect player.sees("BONK! The tree startles the dogs.")
  player.walk_to(102)
  expect player.sees("BONK! The bus shelter startles the dogs.") and player.sees("WHAT A KNOT!")
}

test "the walker's face shows how near the knot is" {
  var player = Player.new(7)
  for (keys, face) in [
    ("{start}aaaaa", "(•‿•)"),
    ("a", "(°o°)"),
    ("z", "(•‿•)"),
    ("aaaa", "(x_x)"),
  ] {
    player.press(keys)
    expect player.sees(face)
  }

  expect player.sees("WHAT A KNOT!")
}

// A walker of this height at the start of the street, whose leashes allow no more than `limit`.
fn standing_at(height: Height, limit: Height) -> Walk {
  var walk = Walk.new(quiet_start)
  walk.reach_for(height)
  for _ in 0..4 { walk.step() }
  for _ in limit..9 { walk.pass(0, :over) }
  walk
}

// The rows of a street that has only this on it.
fn alone(draw: fn(edit Canvas)) -> List<Text> {
  var canvas = Canvas.new(80, 12, sky), frame = Frame.new((80, 12))
  draw(edit canvas)
  canvas.show(edit frame, 0)
  frame.runs().map(runs => runs.map(run => run.text).join(""))
}

// What the tag of this kind of obstacle should say.
fn true_tag(walk: Walk, kind: Kind) -> Text {
  good = List.filled_by(9, index => index + 1).filter(level => kind.lets_by(level))
  heights = if good.has(9) { "{good[0]}+" } else { "{good[0]}-{good[good.size - 1]}" }
  wrong = [Int(walk.wanted_height), walk.height].filter(level => not good.has(level))
  mark = if good.all(level => level > walk.greatest_height()) {
    "untangle!"
  } else if wrong.is_empty() {
    "ok"
  } else if good.all(level => level > wrong[0]) {
    "↑"
  } else {
    "↓"
  }

  " {heights} {mark} "
}

test "a tag gives just the heights that get by, and the way to one of them" {
  kind = each(Kind.all)
  var walk = standing_at(each(1..=9), each(1..=9))
  walk.reach_for(each(1..=9))
  rows = alone((edit canvas) => draw_tags(edit canvas, walk, [Obstacle { kind, start: 30 }]))
  expect rows.any(row => "{row} ".contains(true_tag(walk, kind)))
}

test "the height that was asked for is marked, wherever the legs and the limit are" {
  var player = Player.new(quiet_start)
  player.game.walk = standing_at(each(1..=9), each(1, 5, 9))
  asked = each(1..=9)
  player.game.walk.reach_for(asked)
  expect player.marks() == [asked]
}

test "the walker's body is drawn clear of an obstacle at just the heights that get by" {
  kind = each(Kind.all)
  walk = standing_at(each(1..=9), 9)
  underfoot = Obstacle { kind, start: walk.distance }
  obstacle = alone((edit canvas) => {
    draw_overhead(edit canvas, walk, underfoot)
    draw_standing(edit canvas, walk, underfoot)
  })

  body = alone((edit canvas) => draw_body(edit canvas, walk))
  hat = body.find_where(row => row.contains("▄███▄")) else panic("there's no hat")
  coat = body.find_where(row => row.contains("▐███▙")) else panic("there's no coat")
  expect obstacle[hat..coat + 1].all(row => row.is_blank()) == kind.lets_by(walk.height)
}

fn first_obstacle(walk: Walk) -> Obstacle {
  walk.street.obstacle_on(1) else panic("the lot is empty")
}

test "a tag doesn't say ok while the legs are set to spring up into the tree" {
  var player = Player.new(tree_first)
  tree = first_obstacle(player.game.walk)
  player.press("{start}{right}aaaaaa")
  player.wait(4)
  expect player.sees("Height 3 of 3") and player.sees("1-3 ↓")
  expect player.marks() == [9]

  player.wait(each(0, 35))
  player.press(down)
  expect player.marks() == [3] and player.sees("1-3 ok")

  player.wait(tree.start - player.game.walk.distance)
  player.press("zzzzzz")
  while player.game.walk.distance < tree.end() {
    player.wait(1)
    expect player.game.walk.height == 3 and player.game.walk.bumped is none
  }

  expect player.game.walk.greatest_height() > 3
}

test "obeying the taxi stand's ↓ gets the walker by" {
  var player = Player.new(18)
  player.game.walk = perfect_walk(18, 502)
  player.press("{start}aaaaaa{right}")
  player.walk_to(503)
  expect player.sees("Height 3 of 3") and player.sees("3-4 ↓")
  player.press(down)
  expect player.marks() == [3]
  expect player.sees("3-4 ok")

  // Step 518 is its last column, and the tag goes with the next.
  player.walk_to(519)
  expect player.game.walk.bumped is none and not player.sees("3-4")
}

test "a tag says untangle even if the height that was asked for would get by" {
  var player = Player.new(tree_first)
  player.press("{start}{right}aaaaaa")
  while not player.sees("6+") { player.wait(1) }

  // The rest of the tag scrolls in.
  player.wait(10)
  expect player.sees("6+ untangle!")
}

test "the tree's tag, the walker and the leashes are whole until the tree is past" {
  var player = Player.new(tree_first)
  tree = first_obstacle(player.game.walk)
  player.press(start)
  while player.game.walk.distance < tree.end() {
    screen = player.screen()
    expect screen.street_line(5).contains(" 1-3 ok ")
    expect screen.has_whole_walker(1)
    for lane in 0..5 { expect screen.leash(lane).drop == 1 }
    player.wait(1)
  }

  expect not player.sees("1-3")
}

// Checks the tags from left to right against the obstacles that aren't past, nearest first.
fn expect_whole_tags(screen: Screen, walk: Walk) {
  lots = List.filled_by(screen.columns / 40 + 3, index => walk.distance / 40 + index)
  ahead = lots
    .filter_map(lot => walk.street.obstacle_on(lot))
    .filter(obstacle => walk.distance < obstacle.start + obstacle.kind.width)
  tags = screen.tags()
  expect not tags.is_empty() or ahead[0].start - walk.distance > screen.columns - 20
  for index, tag in tags {
    expected = true_tag(walk, ahead[index].kind)
    is_scrolling_in = tag.column + tag.text.char_count() == screen.columns
    expect tag.text == expected or (is_scrolling_in and expected.starts_with(tag.text))

    // The walker and the leashes are to the left of this.
    expect tag.column >= 14
  }
}

// Each treat between the leashes and the right edge has its number in its own row and column.
fn expect_treats_readable(screen: Screen, walk: Walk) {
  seen = screen.treats()
  for block in walk.blocks()..=(walk.distance + screen.columns) / 120 {
    treat = walk.street.treat_in(block)
    column = 5 + treat.distance - walk.distance
    if 14 <= column < screen.columns {
      expect seen.has(SeenTreat { number: treat.level, level: treat.level, column })
    }
  }
}

type Lot = Int where 0 <= it < 30

// From these, a bump and a swerve together can't tie a knot.
type Limit = Int where 5 <= it <= 9

// The player asks for a height, and has the leashes allow no more than `limit`.
data Stance { asked: Height, limit: Limit }

fn take_up(edit walk: Walk, stance: Stance) {
  walk = untangled(walk)
  walk.reach_for(stance.asked)
  for _ in stance.limit..9 { walk.pass(0, :over) }
}

// Takes this many steps. Before each, it lets `prepare` change the walk, and then checks that every
// treat's number, tag and leash can be read.
fn expect_readable_steps(edit player: Player, count: Int, prepare: fn(edit Walk, Int)) {
  for step in 0..count {
    if player.game.phase() is :paused { player.press(resume) }
    prepare(edit player.game.walk, step)
    screen = player.screen()
    expect_treats_readable(screen, player.game.walk)
    expect_whole_tags(screen, player.game.walk)
    for lane in 0..5 { expect screen.leash(lane).drop == player.game.walk.height }
    player.game.walk.step()
  }
}

test "every tag is whole and true until its obstacle is past, and hides no leash" (
  seed: Int,
  lot: Lot,
  first: Stance,
  second: Stance,
) {
  set_time_limit(120s)  // It draws a screen at each step.
  var player = Player.new(seed, if seed % 4 == 0 { (131, 30) } else { (80, 24) })
  player.game.walk = perfect_walk(seed, 40 * lot)

  // For the first 20 steps, the screen says "Stopping" too.
  player.press(start + pause_too_soon)
  expect_readable_steps(edit player, 45, (edit walk, step) => {
    take_up(edit walk, if step % 10 < 5 { first } else { second })
  })
}

type Distance = Int where 0 <= it < 1200
type Columns = Int where 80 <= it <= 200
type Rows = Int where 24 <= it <= 50

test "a pause hides no tag, treat's number, walker or leash, in a window of any size" (
  seed: Int,
  distance: Distance,
  stance: Stance,
  columns: Columns,
  rows: Rows,
) {
  var player = Player.new(seed, (columns, rows))
  player.game.walk = perfect_walk(seed, distance)

  // The legs get where they're going, and may bump or catch something.
  for _ in 0..4 {
    take_up(edit player.game.walk, stance)
    player.game.walk.step()
  }

  player.press(start)
  expect_pause_hides_nothing(edit player)
}

test "a pause leaves the highest treat and the highest tag in view, with any number of rows" {
  var player = Player.new(1, (80, each(24..=40)))
  street = player.game.walk.street
  var block = 0, lot = 0
  while street.treat_in(block).level < 9 { block += 1 }
  while street.obstacle_on(lot)?.kind != :double_decker { lot += 1 }

  // Either is then near the middle of the street.
  player.game.walk = perfect_walk(1, each(120 * block + 5, 40 * lot - 15))
  player.press(start)
  expect_pause_hides_nothing(edit player)
}

fn expect_pause_hides_nothing(edit player: Player) {
  walking = player.screen()
  player.press(pause)
  frame = player.look()
  paused = Screen.new(frame)
  for text in ["SIT. STAY.", "Space: walk on", "Q: quit"] { expect frame.text().contains(text) }
  expect paused.tags() == walking.tags() and paused.treats() == walking.treats()

  // The walker and the leashes are in the first 14 columns, and on the sidewalk.
  for index, row in paused.rows { expect row[..14] == walking.rows[index][..14] }
  expect paused.rows.last_items(11) == walking.rows.last_items(11)
}

test "a tag that has just come into view stays whole when it grows" {
  var player = Player.new(each(0..40))
  kind = first_obstacle(player.game.walk).kind
  player.press(start)
  while not player.screen().tags().any(tag => tag.text == true_tag(player.game.walk, kind)) {
    player.wait(1)
  }

  player.press("aaaaaaaa")
  expect player.screen().tags()[0].text == true_tag(player.game.walk, kind)
}

type Block = Int where 1 <= it < 10

test "a treat's number and every tag can be read, all the way to the leashes" (
  seed: Int,
  block: Block,
  first: Stance,
  second: Stance,
) {
  set_time_limit(120s)  // It draws a screen at each step.
  var player = Player.new(seed, if seed % 4 == 0 { (131, 30) } else { (80, 24) })
  player.game.walk = perfect_walk(seed, 120 * block - 30)
  player.press(start)
  expect_readable_steps(edit player, 70, (edit walk, step) => {
    take_up(edit walk, if step % 10 < 5 { first } else { second })
  })
}

// Finds a street where the third block's treat is on the row of a phone box's tag, and just before
// it.
fn crowded_start() -> Int {
  for seed in 0..10_000 {
    street = Street { seed }
    if street.treat_in(2).level == 6
        and street.obstacle_on(7) == Obstacle { kind: :phone_box, start: 292 } {
      return seed
    }
  }

  panic("no street is so crowded")
}

test "a treat hides no tag or leash on its way past, at any height" {
  seed = crowded_start()
  stance = Stance { asked: each(1..=9), limit: each(5, 9) }
  var player = Player.new(seed)
  player.game.walk = perfect_walk(seed, 268)
  player.press(start)
  expect_readable_steps(edit player, 292 - 268, (edit walk, _) => {
    take_up(edit walk, stance)

    // One more crossing makes the tag as long as it gets.
    if stance.limit == 5 { walk.pass(0, :over) }
  })
}
