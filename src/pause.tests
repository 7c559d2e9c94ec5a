// Checks when a walk pauses, through its screen and keys.
import ./crossing { Crossing }
import ./onlooker { SeenTreat }
import ./player { Input, Player, enter, escape, pause, resume, right, space, start, up }

test "tapping pause doesn't hold the street still" {
  var player = Player.new(7)
  player.press("{start}aaaaaaaa{pause}")
  expect player.sees("SIT. STAY.")
  player.press("{resume}z{pause}{resume}")
  for steps in 0..20 {
    expect player.game.walk.distance == steps
    expect player.sees("Stopping") and not player.sees("SIT. STAY.")
    player.wait(1)
  }

  expect player.sees("SIT. STAY.") and not player.sees("Stopping")
  player.wait(5)
  expect player.game.walk.distance == 20

  // Seven are left between Pip and Otis, and two other dogs have crossed on the way.
  expect player.game.walk.braid.crossings
    == List.filled(7, Crossing { gap: 0, way: :under }) + [Crossing { gap: 2, way: :under }]
}

// This player has paused, gone on, and pressed this key five steps later.
fn stopping(key: Str) -> Player {
  var player = Player.new(7)
  player.press(start + pause + resume)
  player.wait(5)
  player.press(key)
  expect player.sees("Stopping") and not player.session.has_quit()
  player
}

test "legs and leashes still work while the walk is stopping" {
  var player = stopping(each(space, escape, "q"))
  player.press("{up}f")
  player.wait(1)
  expect player.sees("Height 2 of 8") and player.sees("Stopping")
}

test "Q quits at once while the walk is stopping" {
  var player = stopping(each(space, escape, "q"))
  player.press("q")
  expect player.session.has_quit()
}

test "a knot ends the wait, and the next walk doesn't pause by itself" {
  var player = stopping("q")
  player.press("aaaaaaaaa")
  expect player.sees("WHAT A KNOT!") and not player.sees("Stopping")
  player.press(enter)
  player.wait(30)
  expect player.game.walk.distance == 30 and not player.sees("Stopping")
}

// The inputs that start, pause or end a walk, and the steps between them.
type Event = Input
  where it is :space | :enter | :escape | :q | :steps(_) | :knot | :small_window | :suspend

// When a walk pauses, as NOTES.md and README.md put it.
type Model {
  card: Card = :title,
  distance: Int = 0,
  // The steps that are left before a key can pause.
  owed: Int = 0,
  has_quit: Bool = false,
}

type Card = title | nothing | stopping | paused | score

const headings: List<(Card, Text)> = [
  (:title, "DOG WALKER"),
  (:stopping, "Stopping"),
  (:paused, "SIT. STAY."),
  (:score, "WHAT A KNOT!"),
]

fn Model.follow(edit self, event: Input) {
  match (@card, event) {
    (:title, :space | :enter) | (:score, :enter) => self = Model { card: :nothing }
    (:paused, :space | :enter) => (@card, @owed) = (:nothing, 20)
    (:nothing, :space | :escape | :q) => @card = if @owed == 0 { :paused } else { :stopping }
    (_, :q) => @has_quit = true
    (:nothing | :stopping, :knot) => @card = :score
    (:nothing | :stopping, :small_window | :suspend) => @card = :paused
    (_, :steps(count)) => for _ in 0..count {
      if not @card is :nothing | :stopping { return }
      (@distance, @owed) = (@distance + 1, max(@owed - 1, 0))
      if @card is :stopping and @owed == 0 { @card = :paused }
    }
    else => {}
  }
}

// Returns false once the player has quit.
fn play_both(edit player: Player, edit model: Model, event: Input) -> Bool {
  player.give(event)
  model.follow(event)
  expect player.session.has_quit() == model.has_quit
  if model.has_quit { return false }

  screen = player.look().text()
  for (card, heading) in headings { expect screen.contains(heading) == (card == model.card) }
  expect player.game.walk.distance == model.distance
  true
}

test "whatever is pressed, a walk pauses just when the rules say" (events: List<Event>) {
  set_time_limit(120s)  // It draws a screen at each step.
  var player = Player.new(7), model = Model {}
  for event in [Input.space] + events.first_items(30) {
    if not play_both(edit player, edit model, event) { return }
  }
}

test "each kind of pause is followed by 20 steps, whenever the next is asked for" {
  var player = Player.new(7), model = Model {}
  first_pause = each(Input.space, Input.small_window, Input.suspend)
  key = each(Input.space, Input.escape, Input.q)
  sooner = each(0, 19, 20, 21)
  for event in [
    :space,
    :steps(3),
    first_pause,
    :enter,
    :steps(sooner),
    key,
    :steps(21),
    :space,
    key,
  ] {
    expect play_both(edit player, edit model, event)
  }
}

test "time away at the title or at a knot doesn't make a walk's first pause wait" {
  var player = Player.new(7)
  player.press(each("", "{start}aaaaaaaaa", "{start}{pause}{resume}aaaaaaaaa"))
  player.give(each(Input.small_window, Input.suspend))
  player.press(enter + pause)
  expect player.sees("SIT. STAY.")
}

test "a small window or Ctrl-Z ends the wait, and going on forgets the key that was pressed" {
  var player = stopping(space)
  player.give(each(Input.small_window, Input.suspend))
  expect player.sees("SIT. STAY.") and not player.sees("Stopping")
  player.press(resume)
  player.wait(30)
  expect player.game.walk.distance == 35
}

test "Ctrl-Z pauses at once, and nothing moves until Space or Enter" {
  var player = Player.new(7)
  player.press(start + pause + resume)
  player.wait(5)
  player.suspend()
  player.wait(30)
  expect player.sees("SIT. STAY.") and player.game.walk.distance == 5
  player.press(each(space, enter))
  player.wait(1)
  expect player.game.walk.distance == 6
}

test "the title and the score card are as they were after Ctrl-Z" {
  var player = Player.new(7)
  player.press(each("", "{start}aaaaaaaaa"))
  before = player.look().text()
  player.suspend()
  player.wait(3)
  expect player.look().text() == before
}

test "the tree's tag and the treat's number can be read beside the pause card" {
  step = each(10, 20)
  var player = Player.new(7)
  player.press("{start}{right}")
  player.walk_to(step)
  player.press(pause)
  for text in ["SIT. STAY.", "Space: walk on", "Q: quit", "1-3 ↓"] { expect player.sees(text) }
  expect player.screen().treats() == [SeenTreat { number: 6, level: 6, column: 51 - step }]
}
