import extra/tui
import ./braid { Braid }
import ./crossing { Gap, Way }
import ./keys
import ./onlooker { Screen }
import ./player { Player, right }
import ./walk { Walk }

fn row_with(frame: Frame, text: Str) -> Size? {
  frame.text().lines().find_where(line => line.contains(text))
}

test "the tallest walker fits on the smallest screen" {
  var player = Player.new(1)
  expect row_with(player.look(), "▄███▄") == 9
  player.press(" {right}")
  player.wait(4)
  expect row_with(player.look(), "▄███▄") == 1
}

test "the bus shelter scrolls into view" {
  var player = Player.new(1)
  player.press(" ")
  expect not player.sees("BUS STOP")
  player.wait(60)
  expect player.sees("BUS STOP")
}

test "a window that's too small pauses the walk" {
  var player = Player.new(1)
  player.press(" ")
  player.wait(2)
  player.session.resize(each((79, 24), (80, 23), (1, 1), (0, 0)))
  _ = player.look()  // A real resize is drawn at once, without waiting for the timer.
  player.wait(5)
  expect player.game.phase() is :paused and player.game.walk.distance == 2
  player.session.resize((60, 20))
  expect player.sees("needs 80 columns and 24 rows")
  player.session.resize((200, 60))
  expect player.sees("Mabel")
}

test "a card explains the game, and another shows a pause" {
  var player = Player.new(1)
  expect player.sees("THE VERY TALL DOG WALKER")
  player.press(" ")
  expect not player.sees("THE VERY TALL DOG WALKER")
  player.press(" ")
  expect player.sees("SIT. STAY.")
}

test "a knot shows the whole blocks covered, and the best outlasts a worse walk" {
  var player = Player.new(1)
  player.press(" ")
  player.wait(119)
  expect player.sees("Blocks 0")
  player.wait(1)
  player.press("a".repeat(20))
  player.wait(5)
  expect player.sees("You covered 1 block.") and player.sees("That's your best yet!")
  player.press(" fffffffff")
  expect player.sees("Bean's leash ran out") and player.sees("You covered 0 blocks.")
  expect player.sees("Your best is 1.")
}

type Action = pass(Gap, Way) | space | wait

// Follows every leash through the crossings, as a player would by eye.
fn slacks_by_name(braid: Braid) -> Map<Text, Int> {
  var order = braid.dogs, slacks = Map.of(braid.dogs, dog => (Text(dog.title), 9))
  for each in braid.crossings {
    for lane in [each.gap + 0, each.gap + 1] { slacks.get_or_insert(order[lane].title, 9) -= 1 }
    order.swap(each.gap, each.gap + 1)
  }

  slacks
}

fn expect_tightest_highlighted(frame: Frame, braid: Braid) {
  slacks = slacks_by_name(braid)
  least = slacks.values().min() else panic("there are five")
  [name, shown] = ui.highlighted_text(frame).words().list() else panic("one label is highlighted")
  expect slacks.get(name) == least and shown == "{least}"
  expect frame.text().contains("of {least}   Tightest leash: {name}")

  // The heavy line starts beside that label, and no other does.
  heavy = frame.text().lines().filter(line => line.contains("┗"))
  expect heavy.size == 1 and heavy[0].starts_with(" {name} ")
}

// The gray behind the tightest leash, which is lighter than anything on the sidewalk.
const highlight: tui.Color = :numbered(240)

// Checks the screen's crossings against the braid's, and follows each leash from the hand to its
// dog.
fn expect_true_picture(frame: Frame, walk: Walk) {
  expect_tightest_highlighted(frame, walk.braid)
  screen = Screen.new(frame)
  expect screen.crossings().map(seen => seen.crossing) == walk.braid.crossings

  leashes = List.filled_by(5, lane => screen.leash(lane))
  most = leashes.map(leash => leash.times_crossed).max() else panic("there are five")
  tightest = leashes.find_where(leash => leash.times_crossed == most) else panic("one has the most")
  expect Set.of(leashes.map(leash => "{leash.dog_style.color}")).size == 5
  for lane, leash in leashes {
    is_tightest = lane == tightest
    expect leash.label == "{leash.dog} {9 - leash.times_crossed}"
    expect leash.is_label_lit == is_tightest
    expect leash.drop == walk.height and leash.drop <= 9 - most
    for cell in leash.cells {
      expect cell.style.color == leash.dog_style.color
      expect cell.style.bold == is_tightest and (cell.style.background == highlight) == is_tightest
      expect not if is_tightest {
        cell.glyph is '─' | '│' | '╰'
      } else {
        cell.glyph is '━' | '┃' | '┗'
      }
    }
  }

  // Nothing else has the highlight.
  lit = screen.rows.sum(row => row.count(cell => cell.style.background == highlight))
  expect lit == leashes[tightest].cells.size
}

test "the leash with the least slack is highlighted on every screen" (
  seed: Int,
  actions: List<Action>,
) {
  set_time_limit(120s)  // It draws a whole screen after each action.
  var player = Player.new(seed)
  expect_true_picture(player.look(), player.game.walk)
  player.press(" ")
  for action in actions {
    match action {
      :pass(gap, way) => player.press("{keys.pass_key(gap, way)}")
      :space => player.press(" ")
      :wait => if player.game.phase() is :walking {
        for _ in 0..25 { player.game.walk.step() }
      }
    }

    expect_true_picture(player.look(), player.game.walk)
  }
}
