// The left of the stage: each singer's key, name and lung gauge.
import extra/tui { Frame, Style }
import ./choir { Choir, members }
import ./chord { Chord, Seat, seats, section_size, singer_count }
import ./paint
import ./singer { Singer }

// Each section has a row of the keyboard, in the same order as on the screen.
pub const keys: [Char; singer_count] = ['1', '2', '3', 'q', 'w', 'e', 'a', 's', 'd', 'z', 'x', 'c']

const sections: [Str; 4] = ["Sopranos", "Altos", "Tenors", "Basses"]

// Each section has a row for its heading, and one for each singer.
pub const rows = singer_count + sections.size

const name_column = 5
const gauge_column = 10
const status_column = 25

const air_per_cell = 100

// At mf, low air lasts for four beats and very low air for two. The first warning leaves time to
// wait for a neighbor's whole breath, and the second hardly does.
const low_air = 400
const very_low_air = 200

// A full cell is short of the row's height, so that neighboring gauges don't touch.
const cell_steps = 6
const cell_fills: [Str; 7] = ["·", "▁", "▂", "▃", "▄", "▅", "▆"]

pub fn row_of(seat: Seat) -> Int { seat + seat / section_size + 1 }

// `chord` is the one that's about to be sung.
pub fn draw(edit frame: Frame, top: Int, choir: Choir, chord: Chord) {
  for index, section in sections {
    frame.put(1, top + index * (section_size + 1), section, paint.faint)
  }

  // A copy sings the next tick, to find the cover that each singer is about to give.
  var preview = copy choir
  voices = preview.sing(chord).voices
  for seat in seats {
    singer = choir.singers[seat]
    row = top + row_of(seat)
    style = style_of(singer)
    key_style = if is_low(singer) { Style { ..style, reverse: true } } else { paint.strong }
    frame.put(1, row, "[{keys[seat]}]", key_style)
    frame.put(name_column, row, members[seat].name, paint.plain)
    frame.put(gauge_column, row, gauge(singer), style)
    frame.put(status_column, row, status(singer, extra: voices[seat].volume() - chord.level), style)
  }
}

fn is_low(singer: Singer) -> Bool { singer.is_singing() and singer.air < low_air }

fn style_of(singer: Singer) -> Style {
  match singer.activity {
    :gasping(_) => paint.alarm
    :breathing(_) => paint.breath
    :singing(_) if singer.air < very_low_air => paint.alarm
    :singing(_) => if is_low(singer) { paint.warning } else { paint.good }
  }
}

fn status(singer: Singer, extra: Int) -> Text {
  match singer.activity {
    :gasping(_) => "GASP!"
    :breathing(_) => "breath"
    :singing(_) if extra > 0 => "+{extra}"
    :singing(_) => if is_low(singer) { "low" } else { "" }
  }
}

// This rounds up, so that only an empty singer has an empty gauge.
fn gauge(singer: Singer) -> Text {
  filled = (singer.air * cell_steps).ceil_div(air_per_cell)
  var cells = ""
  for cell in 0..singer.capacity.ceil_div(air_per_cell) {
    cells.add(cell_fills[(filled - cell * cell_steps).clamp(0, cell_steps)])
  }

  cells
}
