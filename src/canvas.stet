// A grid of cells that's painted in layers. Unlike on a tui.Frame, what's drawn keeps the
// background that was already there.
import extra/tui { Frame, Style }

// One of the terminal's 256 numbered colors.
pub type Color = u8

pub data Ink { color: Color, background: Color? = none, bold: Bool = false, reverse: Bool = false }

data Cell { glyph: Char, style: Style }

pub type Canvas { pub readonly columns: Size, pub readonly rows: Size, cells: List<Cell> }

fn blank(background: Color) -> Cell {
  Cell { glyph: ' ', style: Style { background: :numbered(background) } }
}

pub fn Canvas.new(columns: Size, rows: Size, background: Color) -> Canvas {
  Canvas { columns, rows, cells: List.filled(columns * rows, blank(background)) }
}

// Things scroll in and out of view, so whatever falls outside is left out, here and below.
pub fn Canvas.put(edit self, column: Int, row: Int, glyph: Char, ink: Ink) {
  if not (0 <= column < @columns and 0 <= row < @rows) { return }
  edit cell = @cells[row * @columns + column]
  cell.glyph = glyph
  cell.style = Style {
    color: :numbered(ink.color),
    background: if ink.background is some(color) {
      :numbered(color)
    } else {
      cell.style.background
    },
    bold: ink.bold,
    reverse: ink.reverse,
  }
}

pub fn Canvas.write(edit self, column: Int, row: Int, text: Str, ink: Ink) {
  for index, glyph in text.char_list() { @put(column + index, row, glyph, ink) }
}

// Like `write`, but what's behind the spaces shows through.
pub fn Canvas.stamp(edit self, column: Int, row: Int, text: Str, ink: Ink) {
  for index, glyph in text.char_list() {
    if glyph != ' ' { @put(column + index, row, glyph, ink) }
  }
}

pub fn Canvas.fill(edit self, column: Int, row: Int, width: Int, height: Int, background: Color) {
  for y in max(row, 0)..min(row + height, @rows) {
    for x in max(column, 0)..min(column + width, @columns) {
      @cells[y * @columns + x] = blank(background)
    }
  }
}

// Copies the canvas to the frame, starting at this row.
pub fn Canvas.show(self, edit frame: Frame, top: Int) {
  for index, cell in @cells {
    frame.put(index % @columns, top + index / @columns, "{cell.glyph}", cell.style)
  }
}

test "a stamp is clipped, and keeps what's behind it" {
  var canvas = Canvas.new(4, 1, 17), frame = Frame.new((4, 1))
  canvas.write(-1, 0, "abcdefg", Ink { color: 1 })
  canvas.stamp(0, 0, "( )", Ink { color: 2 })
  canvas.show(edit frame, 0)
  expect frame.text().trim() == "(c)e"
  expect frame.runs()[0].all(run => run.style.background == :numbered(17))
}
