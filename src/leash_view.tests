import colors { ColorSupport }
import extra/tui { Frame }
import ./crossing { Crossing }

fn drawn(crossings: [Crossing], end: Int) -> Frame {
  var braid = Braid.new(), canvas = Canvas.new(end, layout.sidewalk_rows, 0)
  var frame = Frame.new((end, layout.sidewalk_rows))
  for each in crossings { braid.cross_dogs(each) }
  columns = resting_columns(braid.crossings.size, end)
  draw_labels(edit canvas, braid)
  for handle in 0..lane_count { draw_leash(edit canvas, braid, handle, columns, end) }
  draw_hints(edit canvas, braid, columns)
  canvas.show(edit frame, 0)
  frame
}

// Slashes stand for the diagonals.
fn lines_of(frame: Frame) -> List<Text> {
  text = frame.text().replace("{falling}", `\`).replace("{rising}", "/")
  text.lines().map(line => "{line.trim_end()}")
}

const tangle = [
  Crossing { gap: 0, way: :over },
  Crossing { gap: 1, way: :under },
  Crossing { gap: 1, way: :under },
  Crossing { gap: 3, way: :under },
]

test "a braid is drawn in order, with a key beside each crossing that's free" {
  expect lines_of(drawn(tangle, 36)) == [
    `         ││││┃`,
    ` Pip   6 ││││┗━\ /──────────────────`,
    `  A\ Z/  ││││   \A`,
    ` Otis  8 │││╰──/ \━━\ /──\ /━━━━━━━━`,
    `  S\ X/  │││         /    /`,
    ` Mabel 7 ││╰────────/ \━━/ \────────`,
    `  D\ C/  ││`,
    ` Ziggy 8 │╰───────────────────\ /───`,
    `  F\ V/  │                     /V`,
    ` Bean  8 ╰────────────────────/ \───`,
  ]
}

test "crossings close up when there's little room" {
  expect lines_of(drawn(tangle, 25))[1..6] == [
    ` Pip   6 ││││┗━\ /───────`,
    `  A\ Z/  ││││   \A`,
    ` Otis  8 │││╰──/ \ ^ /━━━`,
    `  S\ X/  │││      / /`,
    ` Mabel 7 ││╰─────/ v \───`,
  ]
}

test "the example in README.md" {
  crossings = [Crossing { gap: 1, way: :over }, Crossing { gap: 0, way: :under }]
  expect lines_of(drawn(crossings, 28))[1..6] == [
    ` Pip   8 ││┃│╰──────\ /━━━━━`,
    `  A\ Z/  ││┃│        /`,
    ` Otis  8 ││┃╰──\ /━━/ \─────`,
    `  S\ X/  ││┃    \S`,
    ` Mabel 7 ││┗━━━/ \──────────`,
  ]
}

test "the dogs' colors differ from one another and from the highlight, in every palette" {
  palette = each(ColorSupport.ansi16, ColorSupport.ansi256, ColorSupport.true_color)
  sent = (Dog.all.map(dog => color_of(dog)) + [highlight]).map(color => {
    tui.format_runs([tui.Run { text: "x", style: tui.Style { color: :numbered(color) } }], palette)
  })

  expect Set.of(sent).size == sent.size
}
