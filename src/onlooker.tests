// Reads the leashes off a whole screen, as a player would by eye. It uses none of the drawing code.
import extra/tui { Frame, Style }
import ./crossing { Crossing }

pub data Cell { glyph: Char, style: Style }

pub data Screen { rows: List<List<Cell>>, columns: Size }

pub fn Screen.new(frame: Frame) -> Screen {
  rows = frame.runs().map(runs => {
    var cells = List<Cell>()
    for run in runs {
      for glyph in run.text.chars { cells.push(Cell { glyph, style: run.style }) }
    }

    cells.grow_to(frame.columns, Cell { glyph: ' ', style: Style {} })
    cells
  })

  Screen { rows, columns: frame.columns }
}

const falling = '\u{2572}'
const rising = '\u{2571}'

// The labels and the handles take up the columns to the left of this.
const braid_column = 14

// The sidewalk's ten rows are just above the bottom bar.
fn Screen.curb_row(self) -> Int { @rows.size - 11 }

fn Screen.lane_row(self, lane: Int) -> Int { @curb_row() + 1 + 2 * lane }

fn Screen.glyph(self, column: Int, row: Int) -> Char { @rows[row][column].glyph }

pub fn Screen.line(self, row: Int) -> Text { @rows[row].map(cell => "{cell.glyph}").join("") }

// The row of the street that's this far above the ground.
pub fn Screen.street_line(self, level: Int) -> Text { @line(@curb_row() - level) }

// The heights on the ruler that have a mark beside them.
pub fn Screen.marked_heights(self) -> List<Int> {
  List.filled_by(9, index => index + 1).filter(level => @glyph(1, @curb_row() - level) == '◄')
}

pub data SeenTag { text: Text, column: Int }

// What shows of the obstacles' tags, from left to right. Only they are written in black.
pub fn Screen.tags(self) -> List<SeenTag> {
  var tags = List<SeenTag>()
  for row in @rows[1..@curb_row()] {
    var is_in_tag = false
    for column, cell in row {
      is_black = cell.style.color == :numbered(16)
      if is_black and not is_in_tag { tags.push(SeenTag { text: "", column }) }
      if is_black { tags[tags.size - 1].text.push_char(cell.glyph) }
      is_in_tag = is_black
    }
  }

  tags.sorted_by(tag => tag.column)
}

// `number` is what's written on it.
pub data SeenTreat { number: Int, level: Int, column: Int }

// The treats whose numbers show, from left to right. No other digit has a bone's shaft beside it.
pub fn Screen.treats(self) -> List<SeenTreat> {
  var treats = List<SeenTreat>()
  for column in 1..@columns {
    for row in 1..@curb_row() {
      number = @glyph(column, row).to_digit(10) else continue
      if @rows[row][column - 1..].first_items(3).any(cell => cell.glyph == '═') {
        treats.push(SeenTreat { number, level: @curb_row() - row, column })
      }
    }
  }

  treats
}

// Whether all of a walker of this height shows, from the hat to both shoes.
pub fn Screen.has_whole_walker(self, height: Int) -> Bool {
  legs = List.filled_by(
    height,
    index => @street_line(index + 1)
      .char_list()[2..9]
      .count(glyph => glyph is '▙' | '│' | '┃' | '║' or glyph == falling or glyph == rising),
  )
  @street_line(height + 3).contains("▄███▄")
    and ["(•‿•)", "(°o°)"].any(face => @street_line(height + 2).contains(face))
    and @street_line(height + 1).contains("▐███▙▄▄▄▄▄▄")
    and legs.all(count => count == 2)
}

// `hint` is what's just to the right of the crossing.
pub data SeenCrossing { crossing: Crossing, column: Int, hint: Char }

// From the hand to the dogs.
pub fn Screen.crossings(self) -> List<SeenCrossing> {
  var seen = List<SeenCrossing>()
  for column in braid_column..@columns {
    for gap in 0..4 {
      row = @lane_row(gap) + 1
      stroke = @glyph(column, row)
      if stroke != falling and stroke != rising { continue }
      crossing = Crossing { gap, way: if stroke == falling { :over } else { :under } }
      seen.push(SeenCrossing { crossing, column, hint: @glyph(column + 1, row) })
    }
  }

  seen
}

// The cells that make a band along this lane: three or more in a row with one background, which
// isn't the paving's.
pub fn Screen.band(self, lane: Int) -> List<Cell> {
  paving = @rows[@curb_row()][0].style.background
  var band = List<Cell>()
  for run in @rows[@lane_row(lane)].chunks_by(cell => cell.style.background) {
    if run.size >= 3 and run[0].style.background != paving { band.extend(run) }
  }

  band
}

pub data SeenLeash {
  // Its label's name and slack.
  label: Text,
  label_style: Style,
  // How many rows it hangs from the hand to the ground.
  drop: Int,
  // All that shows of it, from the hand to the dog.
  cells: List<Cell>,
  times_crossed: Int,
  // The dog at its end, known by its shape.
  dog: Text,
  dog_style: Style,
}

const backs = [
  ("Pip", "▚  ▟▄"),
  ("Otis", "▖    ▟▄"),
  ("Mabel", "●  ▐█▄"),
  ("Ziggy", "▚▄▄▄▟█▀"),
  ("Bean", "▗▄▄▙▙▖"),
]

// Follows the leash that turns into this lane, and fails if there's a break in it.
pub fn Screen.leash(self, lane: Int) -> SeenLeash {
  var row = @lane_row(lane)
  var column = @rows[row].find_where(cell => cell.glyph is '╰' | '┗') else panic("it has no corner")
  label = @line(row).char_list()[..9].map(glyph => "{glyph}").join("").words().list().join(" ")
  label_style = @rows[row][1].style

  var cells: List<Cell> = [@rows[row][column]], hand = row - 1
  while @glyph(column, hand) is '│' | '┃' {
    cells.insert(0, @rows[hand][column])
    hand -= 1
  }

  expect @glyph(column, hand) == '▄'

  // A dog is made of the block elements.
  var times_crossed = 0
  column += 1
  while not @glyph(column, row) is '▀'..='▟' {
    piece = @glyph(column, row)
    cells.push(@rows[row][column])
    column += 1
    if @glyph(column, row) != ' ' {
      expect piece is '─' | '━' or piece == falling or piece == rising
      continue
    }

    // It leaves the lane, and only shows in the middle of the crossing if it's on top.
    expect piece is '^' | 'v' or piece == falling or piece == rising
    (fall, stroke, turn) = if piece == falling or piece == '^' {
      (1, falling, 'v')
    } else {
      (-1, rising, '^')
    }

    middle = @rows[row + fall][column]
    expect middle.glyph == falling or middle.glyph == rising
    if middle.glyph == stroke { cells.push(middle) }
    (column, row) = (column + 1, row + 2 * fall)
    expect @glyph(column, row) == stroke or @glyph(column, row) == turn
    times_crossed += 1
  }

  above = @line(row - 1).replace("▔", " ")
  (dog, _) = backs.first_where(((_, back)) => above.contains(back)) else panic("it leads to no dog")
  drop = @curb_row() - hand - 1
  SeenLeash {
    label,
    label_style,
    drop,
    cells,
    times_crossed,
    dog,
    dog_style: @rows[row][column].style,
  }
}
