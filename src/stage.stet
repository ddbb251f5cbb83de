// The screen on which a piece is sung.
import extra/tui { Frame, Style }
import ./app { App }
import ./commentary
import ./lanes { now_column, ticks_per_column }
import ./paint
import ./performance { Performance }
import ./recording { Recording }
import ./roster
import ./score { beat_of }
import ./volume_trace { Chart }

const max_chart_rows = 12

// How long an incident stays on the screen once it's over.
const alert_ticks = 20

const written_style = Style { color: :numbered(60) }

fn chart_in(frame: Frame) -> Chart {
  Chart { top: 1, rows: min(frame.rows - roster.rows - 3, max_chart_rows) }
}

// A message stays just under the choir, however tall the window is.
pub fn message_row(frame: Frame) -> Int {
  chart = chart_in(frame)
  chart.top + chart.rows + roster.rows
}

pub fn draw(edit frame: Frame, app: App) {
  performance = app.shown()
  chart = chart_in(frame)
  choir_top = chart.top + chart.rows

  frame.put(1, 0, app.piece.title, paint.strong)
  frame.append("  {100 * performance.now() / performance.score.length()}%", paint.faint)
  paint.rehearsal_label(edit frame, app.performance)
  paint.tallies(edit frame, now_column, 0, performance.recording)
  draw_volume(edit frame, chart, performance)
  draw_beat(edit frame, choir_top, performance.now())
  draw_markings(edit frame, choir_top, performance)
  roster.draw(edit frame, choir_top, performance.choir, performance.score.chords[performance.now()])
  lanes.draw(edit frame, choir_top, performance, app.cues_to_come())
  for row in chart.top..message_row(frame) { frame.put(now_column - 1, row, "┃", paint.plain) }
}

pub fn draw_singing_footer(edit frame: Frame, recording: Recording) {
  draw_alert(edit frame, message_row(frame), recording)
  paint.key_help(edit frame, [
    ("123 qwe asd zxc", "cue a breath"),
    ("b", "bring in"),
    ("Space", "pause"),
  ])
}

pub fn draw_paused_footer(edit frame: Frame, app: App) {
  is_at_start = app.performance.now() == 0
  (message, action) = if app.earlier is not none {
    ("Singing on from here will be a rehearsal, and sets no best result.", "rehearse from here")
  } else {
    (if is_at_start { app.piece.hint } else { "Paused." }, "sing")
  }

  frame.put(1, message_row(frame), message, paint.warning)
  var keys: List<(Str, Str)> = [("Space", action)]
  if not is_at_start { keys.extend([("←→", "look by beats"), (", .", "by ticks")]) }
  keys.push(("Esc", if app.came_from is none { "menu" } else { "review" }))
  paint.key_help(edit frame, keys)
}

// The written volume comes in from the right, and what was sung goes out to the left.
fn draw_volume(edit frame: Frame, chart: Chart, performance: Performance) {
  frame.put(1, chart.top, "sung", paint.faint)
  frame.put(now_column + 1, chart.top, "written", paint.faint)

  now = performance.now()
  for tick in 0..performance.score.length() by ticks_per_column {
    column = lanes.column_of(tick, now)
    if now_column <= column < frame.columns {
      chart.draw_bar(edit frame, column, performance.score.chords[tick].volume(), written_style)
    } else if 1 < column < now_column {
      // The line between the two halves takes up a column.
      chart.draw_sung(edit frame, column - 1, performance.recording, tick, tick + ticks_per_column)
    }
  }
}

// The number stands against the line that's being sung, as a bar's does over a score.
fn draw_beat(edit frame: Frame, row: Int, now: Size) {
  label = "beat {beat_of(now)} "
  frame.put(now_column - 1 - label.size, row, label, paint.plain)
}

fn draw_markings(edit frame: Frame, row: Int, performance: Performance) {
  for marking in performance.score.markings {
    column = lanes.column_of(marking.tick, performance.now())
    if column >= now_column { frame.put(column, row, marking.text, Style { italic: true }) }
  }
}

// Explains the worst of the recent incidents, and the newest if several are as bad.
fn draw_alert(edit frame: Frame, row: Int, recording: Recording) {
  now = recording.samples.size
  recent = recording.incidents.filter(incident => incident.end + alert_ticks > now)
  worst = recent.min_by(incident => (Int(incident.fault.kind()), -incident.start)) else return
  frame.put(1, row, commentary.describe(worst, recording), paint.fault_style(worst.fault.kind()))
}
