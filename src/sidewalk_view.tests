import extra/tui { Frame }
import ./fairness { perfect_walk }
import ./onlooker { Screen }

fn lines_of(walk: Walk) -> List<Text> {
  var frame = Frame.new((80, sidewalk_rows))
  paint(walk, 80).show(edit frame, 0)
  frame.text().lines().map(line => Text(line))
}

test "a new crossing slides from the dogs to the hand" {
  var walk = Walk.new(1)
  while walk.braid.crossings.is_empty() { walk.step() }
  for column in [56, 43, 30] {
    expect crossing_columns(walk, 59) == [column]
    if column > 30 { walk.step() }
  }

  walk.pass(walk.braid.crossings[0].gap, walk.braid.crossings[0].way)
  expect crossing_columns(walk, 59) == []
}

test "a dog's next smell is shown in its lane" (seed: Int) {
  var walk = Walk.new(seed)
  smell = walk.street.next_smell(0)
  while walk.distance < smell.distance - 6 { walk.step() }
  expect lines_of(walk)[lane_row(smell.lane)].contains("≈{smell.dog.favorite_smell}")
}

test "a smell has the color of the dog that wants it" {
  var frame = Frame.new((300, sidewalk_rows))
  paint(Walk.new(each(0..5)), 300).show(edit frame, 0)
  runs = frame.runs().flat_map(row => row)

  // A stripe behind a smell splits its run, so it's read by its cells.
  var count = 0
  for row in Screen.new(frame).rows {
    for column, cell in row {
      if cell.glyph != '≈' { continue }
      text = row[column..].map(each => "{each.glyph}").join("")
      dog = Dog.all.first_where(dog => "≈{dog.favorite_smell}".starts_with(text.cut(' ').0))
        else panic("nobody wants it")
      label = runs.first_where(run => run.text.contains(dog.title)) else panic("it has no label")
      expect cell.style.color == label.style.color
      count += 1
    }
  }

  expect count >= 4
}

test "the paving's marks lie across the lanes, and none is a gray like the highlight" {
  var canvas = Canvas.new(200, sidewalk_rows, paving), frame = Frame.new((200, sidewalk_rows))
  draw_paving(edit canvas, perfect_walk(1, each(0..120)))
  canvas.show(edit frame, 0)
  rows = Screen.new(frame).rows.map(row => row.map(cell => cell.style.background))
  expect rows.all(row => row == rows[0])

  // The grays from 237 up are lighter than the paving, as the highlight is.
  expect not rows[0].any(color => color is :numbered(237..=255))

  // A crosswalk is in view, as well as the slabs and their joints.
  expect Set.of(rows[0].map(color => "{color}")).size == 3
}

// Five leashes with eight crossings each make 20, and the knot is one more.
test "the longest braid fits between the hand and the dogs" {
  count = each(1..=21)
  dogs = dog_column(each(80, 81, 200))
  expect leash_view.resting_columns(count, dogs)[count - 1] + 1 < dogs
}
