// Reads back what was drawn, a cell at a time.
import extra/tui { Frame, Style }
import ./chord { Seat }
import ./roster

// The tests state the layout for themselves, so that they notice if the program's moves.

// The row for a message or a question, in a window of 24 rows. The key help is below it.
pub const message_row = 22

// The lanes' first column, which is the one that's being sung. Each column is two ticks.
pub const lane_column = 36

pub data Cell { glyph: Char = ' ', style: Style = Style {} }
pub data Screen { rows: List<List<Cell>> }

pub fn Screen.of(frame: Frame) -> Screen {
  var rows = List<List<Cell>>()
  for runs in frame.runs() {
    var cells =
      runs.flat_map(run => run.text.char_list().map(glyph => Cell { glyph, style: run.style }))
    cells.grow_to(frame.columns, Cell {})
    rows.push(cells)
  }

  Screen { rows }
}

// A row's text, from this column on.
pub fn Screen.text_at(self, column: Int, row: Int) -> Text {
  var text = ""
  for cell in @rows[row][column..] { text.push_char(cell.glyph) }
  text
}

pub fn Screen.find_row(self, text: Str) -> Int {
  for row in 0..@rows.size {
    if @text_at(0, row).contains(text) { return row }
  }

  panic("no row has {text}")
}

// A singer's line of the score, from the column that's being sung.
pub fn Screen.lane(self, seat: Seat) -> Text {
  @text_at(lane_column, @find_row("[{roster.keys[seat]}]"))
}

// The rows of a volume chart, from `top` to just before `bottom`. It's full at ff.
pub data Bars { top: Int, bottom: Int }

// How high a volume's bar should be, in eighths of a row.
pub fn Bars.height_for(self, volume: Int) -> Int {
  (volume * (@bottom - @top) * 8).ceil_div(14 * 12)
}

// How high the bar in this column is, measured up from the bottom to its first gap.
pub fn Bars.height_at(self, screen: Screen, column: Int) -> Int {
  var height = 0
  for row in reverse @top..@bottom {
    step = ['▁', '▂', '▃', '▄', '▅', '▆', '▇', '█'].find(screen.rows[row][column].glyph) else break
    height += step + 1
    if step < 7 { break }
  }

  height
}
