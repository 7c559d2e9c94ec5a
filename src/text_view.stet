// Draws the words: the score at the top, the keys at the bottom, and the cards between walks.
import ./braid { full_slack }
import ./canvas { Canvas, Color, Ink }
import ./game { Game }
import ./layout { card_margin }
import ./leash_view { color_of, falling, rising }
import ./palette { bold_white, card, heading }
import ./walk { heel_length }

const bar: Color = 232
const plain = Ink { color: 252 }

pub fn score_bar(game: Game, columns: Size) -> Canvas {
  var canvas = Canvas.new(columns, 1, bar)
  walk = game.walk
  canvas.write(1, 0, "Blocks {walk.blocks()}", bold_white)
  canvas.write(14, 0, "Best {game.best()}", plain)
  canvas.write(25, 0, "Height {walk.height} of {walk.greatest_height()}", bold_white)

  dog = walk.braid.dogs[walk.braid.tightest()]
  meter = "■".repeat(walk.greatest_height()) + "·".repeat(full_slack - walk.greatest_height())
  canvas.write(41, 0, "Tightest leash: {dog.title.pad_end(5)} {meter}", Ink {
    color: color_of(dog),
  })

  canvas
}

pub fn key_bar(columns: Size) -> Canvas {
  var canvas = Canvas.new(columns, 1, bar)
  keys =
    "↑↓ height  → tallest  ← lowest  ASDF over {falling}  ZXCV under {rising}  T treat  Space pause"
  canvas.write(1, 0, keys, plain)
  canvas
}

// Returns the card's heading and its other lines.
fn card_lines(game: Game) -> List<Text> {
  match game.phase() {
    :walking => []
    :title => [
      "THE VERY TALL DOG WALKER",
      "Stride over what stands in your way, and duck what hangs.",
      "Each crossing uses up slack, and the tightest leash limits",
      "your height. Run out of slack and it all ends in a knot.",
      "A S D F pass a leash over the next, which undoes a {falling}",
      "Z X C V pass it under the next one, which undoes a {rising}",
      "Start with the crossings nearest your hand.",
      "Backspace takes back your last pass.",
      "Catch treats from balloons with your coat, face or hat.",
      "T gives one: the dogs heel for {heel_length} steps, undoing crossings.",
      "",
      "Space: walkies!    Q: quit",
    ]
    :paused => ["SIT. STAY.", "Space: walk on    Q: quit"]
    :knotted => [
      "WHAT A KNOT!",
      "{game.walk.braid.dogs[game.walk.braid.tightest()].title}'s leash ran out of slack.",
      "",
      "You covered {game.walk.blocks().with_noun("block", "blocks")}.",
      if game.walk.blocks() > game.earlier_best {
        "That's your best yet!"
      } else {
        "Your best is {game.best()}."
      },
      "",
      "Enter: another walk    Q: quit",
    ]
  }
}

pub fn draw_card(edit street: Canvas, game: Game) {
  lines = card_lines(game)
  widest = lines.map(line => line.char_count()).max() else return
  middle = layout.card_middle_column(street)
  top = if game.phase() is :paused {
    layout.pause_card_row(street, lines.size)
  } else {
    layout.centered_card_row(street, lines.size)
  }

  height = lines.size + 2 * card_margin
  street.fill(middle - widest / 2 - 2, top - card_margin, widest + 4, height, card)
  for index, line in lines {
    ink = if index == 0 { heading } else if index == lines.size - 1 { bold_white } else { plain }

    street.write(middle - line.char_count() / 2, top + index, line, ink)
  }
}
