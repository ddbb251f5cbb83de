// A bar chart of volume over time: what's written, and what was sung.
import extra/tui { Frame, Style }
import ./chord { singer_count }
import ./fault { Kind }
import ./paint
import ./recording { Recording }
import ./score { Dynamic }

const loudest = Dynamic.ff.level * singer_count
const eighths: [Str; 9] = [" ", "▁", "▂", "▃", "▄", "▅", "▆", "▇", "█"]

pub data Chart { top: Int, rows: Size }

// The height of a volume, in eighths of a row.
fn Chart.height(self, volume: Int) -> Int { (volume * @rows * 8).ceil_div(loudest) }

// The row that holds the top of a volume's bar.
pub fn Chart.row_of(self, volume: Int) -> Int { @top + @rows - @height(volume).ceil_div(8) }

// The highest row that a volume's bar fills at least half of. Shading takes whole cells, so by
// `row_of` it could overstate the volume by nearly a row.
fn Chart.nearest_row(self, volume: Int) -> Int { @top + @rows - (@height(volume) + 4) / 8 }

pub fn Chart.draw_bar(self, edit frame: Frame, column: Int, volume: Int, style: Style) {
  for row in @row_of(volume)..@top + @rows {
    below = (@top + @rows - 1 - row) * 8
    frame.put(column, row, eighths[min(@height(volume) - below, 8)], style)
  }
}

// Draws the ticks from `start` to just before `end` as one column. It shows the tick that fell
// furthest short, and shades what's missing, since an average would hide a brief dip.
pub fn Chart.draw_sung(
  self,
  edit frame: Frame,
  column: Int,
  recording: Recording,
  start: Size,
  end: Size,
) {
  worst = recording.samples[start..end].max_by(sample => sample.chord.volume() - sample.volume())
    else return
  kind = Kind.all.first_where(kind => recording.has_between(kind, start, end))
    else return @draw_bar(edit frame, column, worst.volume(), paint.good)

  written_top = @nearest_row(worst.chord.volume())
  sung_top = @row_of(worst.volume())
  var style = paint.fault_style(kind)

  // The background joins the shading to a bar that only partly fills its top cell.
  if written_top < sung_top { style.background = :numbered(237) }
  for row in written_top..sung_top { frame.put(column, row, "░", style) }
  @draw_bar(edit frame, column, worst.volume(), style)
}
