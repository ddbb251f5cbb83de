// The right of the stage: each singer's line of the score, which scrolls toward them.
import extra/tui { Frame, Style }
import ./choir { Choir }
import ./chord { Chord, Seat, seats, singer_count }
import ./forecast
import ./paint
import ./performance { Cue, Performance }
import ./roster

// This divides a beat, so every change of notes falls on the edge of a column.
pub const ticks_per_column = 2

// The column that's being sung.
pub const now_column = 36

const note_column = 32
const note_colors: [u8; 8] = [75, 141, 79, 211, 253, 150, 176, 37]
const cue_style = Style { ..paint.breath, bold: true }

pub fn column_of(tick: Size, now: Size) -> Int {
  now_column + tick / ticks_per_column - now / ticks_per_column
}

// Each layer hides those before it. A label interrupts its line, and a `v` goes over a label so
// that every cue shows. The × is on top, since whatever covered it would scroll along with it, and
// hide it until it was too late.
pub fn draw(edit frame: Frame, top: Int, performance: Performance, cues_to_come: [Cue]) {
  now = performance.now()
  ahead = performance.score.chords[now..].first_items(frame.columns * ticks_per_column)
  gasps = forecast.next_gasps(performance)

  draw_lines(edit frame, top, now, ahead, performance.choir, gasps)
  draw_labels(edit frame, top, now, ahead)
  draw_cues(edit frame, top, now, cues_to_come)
  draw_gasps(edit frame, top, now, gasps)
}

fn draw_lines(
  edit frame: Frame,
  top: Int,
  now: Size,
  ahead: [Chord],
  choir: Choir,
  gasps: [Size?; singer_count],
) {
  for seat in seats {
    row = top + roster.row_of(seat)
    for offset, chord in ahead {
      is_away = offset < choir.singers[seat].ticks_away()
      is_out_of_air = gasps[seat] is some(gasp) and now + offset >= gasp
      (glyph, style) = lane_cell(is_away, is_out_of_air, note_style(chord, seat))
      frame.put(column_of(now + offset, now), row, glyph, style)
    }
  }
}

// Names the notes wherever they change, and those that are being sung beside the singers.
fn draw_labels(edit frame: Frame, top: Int, now: Size, ahead: [Chord]) {
  for offset in 1..ahead.size {
    if ahead[offset].notes != ahead[offset - 1].notes {
      draw_notes(edit frame, column_of(now + offset, now), top, ahead[offset], solo_label: " solo")
    }
  }

  draw_notes(edit frame, note_column, top, ahead[0], solo_label: "")
}

fn draw_cues(edit frame: Frame, top: Int, now: Size, cues: [Cue]) {
  for cue in cues {
    if cue.signal is :breathe(seat) {
      frame.put(column_of(cue.tick, now), top + roster.row_of(seat), "v", cue_style)
    }
  }
}

fn draw_gasps(edit frame: Frame, top: Int, now: Size, gasps: [Size?; singer_count]) {
  for seat in seats {
    if gasps[seat] is some(gasp) {
      frame.put(column_of(gasp, now), top + roster.row_of(seat), "×", paint.alarm)
    }
  }
}

fn lane_cell(is_away: Bool, is_out_of_air: Bool, style: Style) -> (Str, Style) {
  if is_away { return ("·", paint.faint) }
  if is_out_of_air { ("╌", Style { ..style, dim: true }) } else { ("━", style) }
}

// Names each singer's note, with a bracket around those who share one.
fn draw_notes(edit frame: Frame, column: Int, top: Int, chord: Chord, solo_label: Str) {
  for seat in seats {
    note = chord.notes[seat]
    style = note_style(chord, seat)
    row = top + roster.row_of(seat)
    joins_above = seat > 0 and chord.notes[seat - 1] == note
    joins_below = seat + 1 < singer_count and chord.notes[seat + 1] == note

    // This carries the bracket across a section's heading. Elsewhere the next seat draws over it.
    if joins_below { frame.put(column, row + 1, "│", style) }
    frame.put(column, row, "{bracket(joins_above, joins_below)}{note.label()}", style)
    if chord.is_solo(seat) { frame.append(solo_label, style) }
  }
}

table bracket(joins_above: Bool, joins_below: Bool) -> Str {
  false | false => "◆"
  false | true  => "╭"
  true  | true  => "│"
  true  | false => "╰"
}

fn note_style(chord: Chord, seat: Seat) -> Style {
  if chord.is_solo(seat) { return Style { color: :numbered(220), bold: true } }
  Style { color: :numbered(note_colors[Int(chord.notes[seat]) % note_colors.size]) }
}
