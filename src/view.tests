import extra/tui
import ./braid { Braid }
import ./crossing { Crossing, Gap, Way }
import ./fairness { perfect_walk }
import ./onlooker { Screen }
import ./player { Input, Player, enter, pause, pause_too_soon, resume, right, space, start, up }
import ./seeds { busy_start }
import ./walk { Walk }

test "the tallest walker fits on the smallest screen" {
  var player = Player.new(1)
  expect player.place_of("▄███▄")?.0 == 10
  player.press("{start}{right}")
  player.wait(4)
  expect player.place_of("▄███▄")?.0 == 2
}

test "the bus shelter scrolls into view" {
  var player = Player.new(1)
  player.press(start)
  expect not player.sees("BUS STOP")
  player.wait(60)
  expect player.sees("BUS STOP")
}

test "an obstacle is as many columns from the walker as it is steps away" {
  var player = Player.new(3)
  player.press(start)
  player.wait(each(0, 30))
  shelter = player.game.walk.street.obstacle_on(1) else panic("the lot is empty")
  screen = player.screen()
  roof = screen.street_line(6).char_list().find('▟') else panic("there's no roof")
  mouth = screen.street_line(3).char_list().find('‿') else panic("there's no face")
  expect roof - mouth == shelter.start - player.game.walk.distance
  expect screen.street_line(9).contains("¯")
}

test "a window that's too small pauses the walk" {
  var player = Player.new(1)
  player.press(start)
  player.wait(2)
  player.resize(each((79, 24), (80, 23), (1, 1), (0, 0)))
  player.wait(5)
  expect player.game.phase() is :paused and player.game.walk.distance == 2
  player.shrink()
  expect player.sees("needs 80 columns and 24 rows")
  player.resize((200, 60))
  expect player.sees("Mabel")
}

test "keys can't tie a knot in a walk that a small window hides" {
  var player = Player.new(1)
  player.press(start)
  player.shrink()
  player.wait(each(0, 1))
  player.press(each("", resume) + "aaaaaaaaa")
  expect player.game.walk.braid.crossings == [] and player.game.phase() is :paused
}

test "a knot's score is still there when the window is large again" {
  var player = Player.new(1)
  player.press("{start}aaaaaaaaa")
  player.shrink()
  player.press(each(space, enter))
  player.restore()
  expect player.sees("You covered 0 blocks.")
}

test "Q quits from a small window, as it says" {
  var player = Player.new(1)
  player.press(start)
  player.shrink()
  expect player.sees("press Q to quit")
  player.press(each("q", "Q"))
  expect player.session.has_quit()
}

// Any one key but Q, or some time without one.
type KeyOrWait = Input where it is not :q | :knot | :small_window | :steps(_) | :skip_ahead

test "whatever happens while a small window hides the game, it comes back as it was left" (
  columns: u8,
  rows: u8,
  hidden: List<KeyOrWait>,
) {
  set_time_limit(120s)  // It draws a screen after each input.

  // It's hidden at the title, on the way, in a pause or at a knot.
  opening = each("", "{start}as{right}", "{start}as{pause}", "{start}aaaaaaaaa")
  var player = Player.new(1), undisturbed = Player.new(1)
  player.press(opening)
  undisturbed.press(opening)
  if undisturbed.game.phase() is :walking { undisturbed.press(pause) }

  player.resize(each((columns % 80, Int(rows)), (Int(columns), rows % 24)))
  for input in hidden { player.give(input) }
  player.restore()
  expect player.look().text() == undisturbed.look().text()
  expect player.game.walk.wanted_height == undisturbed.game.walk.wanted_height
}

test "a step takes 100 ms at first, and 30 ms from block 40" {
  (block, step_time) =
    each((0, 100ms), (1, 97ms), (15, 55ms), (16, 54ms), (39, 31ms), (40, 30ms), (60, 30ms))
  var player = Player.new(1)
  player.game.walk = perfect_walk(1, 120 * block)
  player.press(start)
  for steps in 0..3 {
    player.let_pass(step_time - 1ms)
    expect player.game.walk.distance == 120 * block + steps
    player.let_pass(1ms)
    expect player.game.walk.distance == 120 * block + steps + 1
  }
}

test "a card explains the game, and another shows a pause" {
  var player = Player.new(1)
  expect player.sees("THE VERY TALL DOG WALKER")
  player.press(start)
  expect not player.sees("THE VERY TALL DOG WALKER")
  player.press(pause)
  expect player.sees("SIT. STAY.")
}

test "the title card explains the game, with Backspace and treats, and all of it fits in 80 by 24" {
  var player = Player.new(7)
  for line in [
    "THE VERY TALL DOG WALKER",
    "Stride over what stands in your way, and duck what hangs.",
    "Each crossing uses up slack, and the tightest leash limits",
    "your height. Run out of slack and it all ends in a knot.",
    "A S D F pass a leash over the next, which undoes a \u{2572}",
    "Z X C V pass it under the next one, which undoes a \u{2571}",
    "Start with the crossings nearest your hand.",
    "Backspace takes back your last pass.",
    "Catch treats from balloons with your coat, face or hat.",
    "T gives one: the dogs heel for 18 steps, undoing crossings.",
    "Space: walkies!    Q: quit",
  ] {
    expect player.sees(line)
  }
}

test "the bottom bar names the keys" {
  var player = Player.new(7)
  expect player.screen().line(23)
    == " ↑↓ height  → tallest  ← lowest  ASDF over \u{2572}  ZXCV under \u{2571}  T treat  Space pause"
}

test "the card and the bottom bar name the stroke that each row of keys undoes" {
  (on_card, on_bar, twist) = each(("A S D F", "ASDF over", "z"), ("Z X C V", "ZXCV under", "a"))
  var player = Player.new(1)
  title = player.look().text()
  player.press("{start}{twist}")
  [seen] = player.crossings() else panic("there's one crossing")
  stroke = if seen.way is :over { '\u{2572}' } else { '\u{2571}' }
  expect title.lines().any(line => line.contains(on_card) and line.contains("undoes a {stroke}"))
  expect player.sees("{on_bar} {stroke}")
  player.press(on_card[..1])
  expect player.game.walk.braid.crossings == []
}

test "a knot shows the whole blocks covered, and the best outlasts a worse walk" {
  var player = Player.new(1)
  player.press(start)
  player.wait(119)
  expect player.sees("Blocks 0")
  player.wait(1)
  player.press("a".repeat(20))
  player.wait(5)
  expect player.sees("You covered 1 block.") and player.sees("That's your best yet!")
  player.press("{enter}fffffffff")
  expect player.sees("Bean's leash ran out") and player.sees("You covered 0 blocks.")
  expect player.sees("Your best is 1.")
  expect_true_picture(player.look(), player.game)
}

test "the score card stays just as it is, whatever is pressed but Enter" (inputs: List<KeyOrWait>) {
  set_time_limit(120s)  // It draws a screen after each input.
  var player = Player.new(1)
  player.press("{start}aaaaaaaaa")
  card = player.look().text()
  for input in inputs {
    player.give(input)
    if input is :enter {
      expect not player.sees("WHAT A KNOT!")
      return
    }

    expect player.look().text() == card
  }
}

// Follows every leash through the crossings, as a player would by eye.
fn slacks_by_name(braid: Braid) -> Map<Text, Int> {
  var order = braid.dogs, slacks = Map.of(braid.dogs, dog => (Text(dog.title), 9))
  for each in braid.crossings {
    for lane in [each.gap + 0, each.gap + 1] { slacks.get_or_insert(order[lane].title, 9) -= 1 }
    order.swap(each.gap, each.gap + 1)
  }

  slacks
}

fn expect_tightest_highlighted(frame: Frame, braid: Braid) {
  slacks = slacks_by_name(braid)
  least = slacks.values().min() else panic("there are five")
  [name, shown] = ui.highlighted_text(frame).words().list() else panic("one label is highlighted")
  expect slacks.get(name) == least and shown == "{least}"
  expect frame.text().contains("of {least}   Tightest leash: {name}")

  // The heavy line starts beside that label, and no other does.
  heavy = frame.text().lines().filter(line => line.contains("┗"))
  expect heavy.size == 1 and heavy[0].starts_with(" {name} ")
}

// For three blocks, a crossing has its key beside it if no crossing before it shares a lane.
fn expect_hints(screen: Screen, walk: Walk) {
  crossings = screen.crossings()
  for index, seen in crossings {
    Crossing { gap, way } = seen.crossing
    is_free = crossings[..index].all(earlier => (earlier.crossing.gap - gap).abs() >= 2)
    key = (if way is :over { "ASDF" } else { "ZXCV" }).char_list()[gap]
    expect seen.hint == if is_free and walk.distance < 3 * 120 { key } else { ' ' }
  }
}

// The ruler counts up to the limit, and the dotted line is at no other height.
fn expect_limit_shown(screen: Screen, limit: Int) {
  for level in 1..=9 {
    line = screen.street_line(level)
    expect line.starts_with(if level <= limit { "{level}" } else { "×" })
    expect level == limit or not line.contains("¯")
  }
}

// The gray behind the tightest leash, which is lighter than anything on the sidewalk.
const highlight: tui.Color = :numbered(240)

// Checks the screen's crossings against the braid's, and follows each leash from the hand to its
// dog.
fn expect_true_picture(frame: Frame, game: Game) {
  walk = game.walk
  expect_tightest_highlighted(frame, walk.braid)
  screen = Screen.new(frame)
  expect screen.crossings().map(seen => seen.crossing) == walk.braid.crossings

  expect_hints(screen, walk)

  leashes = List.filled_by(5, lane => screen.leash(lane))
  most = leashes.map(leash => leash.times_crossed).max() else panic("there are five")
  tightest = leashes.find_where(leash => leash.times_crossed == most) else panic("one has the most")
  expect Set.of(leashes.map(leash => "{leash.dog_style.color}")).size == 5
  for lane, leash in leashes {
    is_tightest = lane == tightest
    expect leash.label == "{leash.dog} {9 - leash.times_crossed}"
    expect leash.label_style.reverse == is_tightest
    expect leash.label_style.color == leash.dog_style.color
    expect leash.drop == walk.height and leash.drop <= 9 - most
    for cell in leash.cells {
      expect cell.style.color == leash.dog_style.color
      expect cell.style.bold == is_tightest and (cell.style.background == highlight) == is_tightest
      expect not if is_tightest {
        cell.glyph is '─' | '│' | '╰'
      } else {
        cell.glyph is '━' | '┃' | '┗'
      }
    }
  }

  expect_limit_shown(screen, 9 - most)
  blocks = walk.distance / 120
  expect screen.line(0).words().list()[..8].join(" ")
    == "Blocks {blocks} Best {max(blocks, game.earlier_best)} Height {walk.height} of {9 - most}"

  expect frame.text().contains(" Treats {walk.treats} ")
  expect frame.text().contains("Heel!") == walk.is_at_heel()

  // Nothing else has the highlight.
  lit = screen.rows.sum(row => row.count(cell => cell.style.background == highlight))
  expect lit == leashes[tightest].cells.size

  // Nothing else makes a band along a lane, in any color.
  for lane in 0..5 {
    expect screen.band(lane).all(cell => cell.style.background == highlight)
  }
}

// The inputs that change the braid or the card.
type Action = Input where it is :pass(_, _) | :take_back | :treat | :space | :enter | :skip_ahead

test "the leash with the least slack is highlighted on every screen" (
  seed: Int,
  actions: List<Action>,
) {
  set_time_limit(120s)  // It draws a whole screen after each action.
  var player = Player.new(seed)
  expect_true_picture(player.look(), player.game)
  player.press(start)
  for action in actions {
    player.give(action)
    expect_true_picture(player.look(), player.game)
  }
}

test "only the tightest leash has a band along its lane as the first crosswalk goes by" {
  var player = Player.new(7)
  player.press(start)
  for _ in 0..120 {
    expect_true_picture(player.look(), player.game)
    player.wait(1)
  }

  expect player.game.walk.distance >= 107
}

// Passes at these gaps put every leash in eight crossings, which is the most short of a knot.
const longest_tangle: List<Gap> = [1, 1, 0, 2, 0, 0, 2, 2, 1, 3, 2, 1, 0, 0, 1, 3, 1, 0, 3, 2]

// Adds a crossing at this gap. Overs and unders take turns, unless that would cancel one.
fn tighten(edit walk: Walk, gap: Gap) {
  way = Way.all[walk.braid.crossings.size % 2]
  other = Way.all[1 - Int(way)]
  walk.pass(gap, if walk.braid.undone_by_pass(gap, way) is none { way } else { other })
}

test "a braid of any length is drawn as it is, up to the knot" {
  var player = Player.new(1, each((80, 24), (81, 25), (130, 30)))
  player.press(start)
  for index, gap in longest_tangle + [0] {
    tighten(edit player.game.walk, gap)
    expect player.game.walk.braid.crossings.size == index + 1
    expect_true_picture(player.look(), player.game)
  }

  expect player.game.phase() is :knotted
}

test "a braid is drawn as it is while a new crossing slides along it" {
  var player = Player.new(busy_start, each((80, 24), (130, 30)))
  player.game.walk = perfect_walk(busy_start, 17)
  for gap in longest_tangle[..each(0, 4, 9, 14)] { tighten(edit player.game.walk, gap) }
  player.press("{start}{right}")

  var last_columns = List<Int>()
  for step in 18..=24 {
    player.game.walk.step()

    // A pass moves the others along while the new one is on its way.
    if step == 22 { tighten(edit player.game.walk, 3) }
    frame = player.look()
    expect_true_picture(frame, player.game)
    last_columns.push(Screen.new(frame).crossings().last()?.column else panic("there's none"))
  }

  expect last_columns[1] < last_columns[0]
}

test "a crossing that the dogs add to the longest braids is drawn too" {
  var player = Player.new(busy_start)
  player.game.walk = perfect_walk(busy_start, 17)
  count = each(17..=20)
  for gap in longest_tangle[..count] { tighten(edit player.game.walk, gap) }
  player.press(start)
  for _ in 0..2 {
    player.wait(1)
    expect_true_picture(player.look(), player.game)
  }

  expect player.game.walk.braid.crossings.size == count + 1
}

test "the hints end after three blocks" {
  var player = Player.new(1)
  player.game.walk = perfect_walk(1, 359)
  player.press("{start}av")
  expect player.screen().crossings().map(seen => seen.hint) == ['F', 'Z']
  player.wait(1)
  expect player.sees("Blocks 3")
  expect player.screen().crossings().map(seen => seen.hint) == [' ', ' ']
}

test "following the hints undoes the longest braid, a crossing at a time" {
  var player = Player.new(1)
  for gap in longest_tangle { tighten(edit player.game.walk, gap) }
  player.press(start)
  for _ in longest_tangle {
    seen = player.screen().crossings()
    furthest = seen.find_last_where(each => each.hint != ' ') else panic("there's no hint")
    var rest = seen.map(each => each.crossing)
    rest.remove(furthest)
    player.press("{seen[furthest].hint}")
    expect player.game.walk.braid.crossings == rest
  }
}

test "the top bar names the tightest leash, and has a meter of its slack" {
  var player = Player.new(7)
  for (keys, shown) in [
    (start, "Pip   ■■■■■■■■■"),
    ("aaa", "Otis  ■■■■■■···"),
    ("aaaaaa", "Otis  ·········"),
  ] {
    player.press(keys)
    expect player.screen().line(0).trim_end().ends_with("Tightest leash: {shown}")
  }
}

test "equaling the best isn't beating it" {
  var player = Player.new(7)
  player.press("{start}aaaaaaaaa")
  expect player.sees("Your best is 0.") and not player.sees("That's your best yet!")
}

test "the three notices line up, each on a line of its own" {
  var player = Player.new(7)
  player.press(start + up.repeat(4))
  player.walk_to(50)
  player.press(pause_too_soon)
  player.walk_to(60)
  expect player.place_of("BONK!") == (2, 18)
  expect player.place_of("Stopping") == (3, 18)
  expect player.place_of("Caught a treat!") == (4, 18)
}

test "the pause card is in the middle of the street, or as near as the ruler's rows allow" {
  (rows, line) = each((24, 2), (30, 8), (50, 20))
  var player = Player.new(7, (80, rows))
  player.press(start + pause)
  expect player.place_of("SIT. STAY.")?.0 == line
}
