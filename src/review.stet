// The screen after a piece: its whole volume trace, with each incident marked and explained.
import extra/tui { Frame, Style }
import ./app { App }
import ./chord { singer_count }
import ./commentary
import ./fault { Kind }
import ./paint
import ./recording { Incident, Recording }
import ./score { Dynamic, beat_of, ticks_per_beat }
import ./volume_trace { Chart }

// The labels are to the left of this column.
const chart_column = 11
const verdict_column = 36
const max_chart_rows = 21
const beats_per_label = 8

pub fn draw(edit frame: Frame, app: App, selected: Size) {
  recording = app.performance.recording
  chart = Chart { top: 2, rows: min(frame.rows / 2 - 2, max_chart_rows) }
  marks_top = chart.top + chart.rows
  axis_row = marks_top + Kind.all.size

  frame.put(1, 0, app.piece.title, paint.strong)
  paint.rehearsal_label(edit frame, app.performance)
  paint.tallies(edit frame, verdict_column, 0, recording)
  has_hole = recording.count(:hole) > 0
  rating = app.performance.rating()
  frame.put(1, 1, rating.summary(), paint.good)
  frame.put(verdict_column, 1, verdict(has_hole, rating.percent_clean), Style { italic: true })

  draw_trace(edit frame, chart, recording)
  draw_marks(edit frame, marks_top, recording, recording.incidents.get(selected))
  draw_beats(edit frame, axis_row, recording.samples.size)
  draw_incidents(edit frame, axis_row + 2, recording, selected)
}

pub fn draw_footer(edit frame: Frame) {
  paint.key_help(edit frame, [
    ("↑↓", "look at each fault"),
    ("r", "rehearse"),
    ("Enter", "sing it again"),
    ("Esc", "menu"),
  ])
}

table verdict(has_hole: Bool, percent_clean: Int) -> Str {
  false | 100      => "Seamless. Nobody heard a breath."
  false | 95..=99  => "Very nearly seamless."
  false | _        => "Every note held, but the seams showed."
  true  | 80..=100 => "Lovely, except where the chord broke."
  true  | 50..=79  => "The front row looks worried."
  true  | _        => "More breath than chord."
}

fn chart_width(frame: Frame) -> Size { frame.columns - chart_column - 1 }

// The first tick that a column shows, and the tick after its last.
fn ticks_in(column: Size, width: Size, length: Size) -> (Size, Size) {
  claim if column < width and length > 0 { result.0 < result.1 <= length }

  start = column * length / width
  (start, max(start + 1, (column + 1) * length / width))
}

// A column that shows this tick. There always is one, so no fault can fall between two columns.
fn column_of(tick: Size, width: Size, length: Size) -> Size {
  require tick < length and width > 0
  claim if ticks_in(result, width, length) returns (start, end) {
    result < width and start <= tick < end
  }

  ((tick + 1) * width - 1) / length
}

fn draw_trace(edit frame: Frame, chart: Chart, recording: Recording) {
  for dynamic in Dynamic.all {
    row = chart.row_of(dynamic.level * singer_count)
    frame.put(0, row, dynamic.name.pad_start(chart_column - 1), paint.faint)
  }

  width = chart_width(frame)
  for column in 0..width {
    (start, end) = ticks_in(column, width, recording.samples.size)
    chart.draw_sung(edit frame, chart_column + column, recording, start, end)
  }
}

// Each kind of fault has a row of its own, so that one mark never hides another.
fn draw_marks(edit frame: Frame, top: Int, recording: Recording, selected: Incident?) {
  width = chart_width(frame)
  for index, kind in Kind.all {
    frame.put(0, top + index, kind.plural.pad_start(chart_column - 1), paint.faint)
    for column in 0..width {
      (start, end) = ticks_in(column, width, recording.samples.size)
      if not recording.has_between(kind, start, end) { continue }
      is_selected = selected is some(incident)
        and incident.fault.kind() == kind
        and incident.overlaps(start, end)
      style = if is_selected { Style { reverse: true } } else { paint.fault_style(kind) }
      frame.put(chart_column + column, top + index, paint.fault_mark(kind), style)
    }
  }
}

fn draw_beats(edit frame: Frame, row: Int, length: Size) {
  frame.put(0, row, "beat".pad_start(chart_column - 1), paint.faint)
  for tick in 0..length by beats_per_label * ticks_per_beat {
    column = chart_column + column_of(tick, chart_width(frame), length)
    frame.put(column, row, "{beat_of(tick)}", paint.faint)
  }
}

// Lists the page of incidents that has the selected one.
fn draw_incidents(edit frame: Frame, top: Int, recording: Recording, selected: Size) {
  if recording.incidents.is_empty() {
    message = "No holes, scrambles or lurches. Could you do it in fewer breaths?"
    return frame.put(1, top, message, paint.good)
  }

  frame.put(1, top - 1, "Fault {selected + 1} of {recording.incidents.size}", paint.strong)
  page_size = frame.rows - 1 - top
  first = selected - selected % page_size
  for offset, incident in recording.incidents[first..].first_items(page_size) {
    kind = incident.fault.kind()
    beat = "{beat_of(incident.start)}".pad_start(2)
    line = "beat {beat}  {commentary.describe(incident, recording)}"
    frame.put(1, top + offset, "{paint.fault_mark(kind)} ", paint.fault_style(kind))
    frame.append(line, Style { reverse: first + offset == selected })
  }
}
