// These tests measure the bars on the stage and in the review.
import ./choir { Sample }
import ./chord { Seat }
import ./fault { faults_in }
import ./game { Game }
import ./performance { Performance }
import ./repertoire { Piece }
import ./screen { Bars, Screen, lane_column }

// This goes straight down the choir, which causes every kind of fault.
fn careless_cue(performance: Performance) -> Seat? {
  step = performance.now() % 90
  if step % 3 == 0 { Seat.of(step / 3) } else { none }
}

fn shortfall(sample: Sample) -> Int {
  sample.voices.sum(voice => sample.chord.level - voice.volume())
}

// The column shows a tick that fell furthest short, and a hole or a lurch always leaves a dip.
fn expect_sung(screen: Screen, bars: Bars, column: Int, samples: [Sample]) {
  height = bars.height_at(screen, column)
  worst = samples.filter(sample => samples.all(other => shortfall(other) <= shortfall(sample)))
  expect worst
    .map(sample => bars.height_for(12 * sample.chord.level - shortfall(sample)))
    .has(height)

  kinds = samples.flat_map(faults_in).map(fault => fault.kind())
  if kinds.has(:hole) or kinds.has(:lurch) {
    expect worst.any(sample => height < bars.height_for(12 * sample.chord.level))
  }

  style = kinds.min_by(kind => Int(kind)).map(kind => paint.fault_style(kind)) else paint.good
  expect screen.rows[bars.bottom - 1][column].style.color == style.color
}

test "on the stage, the written volume scrolls in and what was sung scrolls out" {
  (columns, rows) = each((80, 24), (131, 40))
  var game = Game.singing(each(Piece.tides, Piece.endless_chord), columns, rows)
  while game.app.phase == :singing {
    screen = Screen.of(game.frame())
    bars = Bars { top: 1, bottom: screen.find_row("Sopranos") }
    performance = game.app.performance
    now = performance.now() / 2 * 2  // A column is two ticks.

    for column in lane_column..columns {
      level = performance.score.chords.get(now + 2 * (column - lane_column))?.level else 0
      expect bars.height_at(screen, column) == bars.height_for(12 * level)
    }

    line_column = lane_column - 1
    for column in 1..line_column {
      tick = now - 2 * (line_column - column)
      if tick < 0 {
        expect bars.height_at(screen, column) == 0
      } else {
        expect_sung(screen, bars, column, performance.recording.samples[tick..tick + 2])
      }
    }

    game.skip(37, careless_cue)
  }
}

test "the review's trace shows what was sung, whether it's squeezed or stretched" {
  (columns, rows) = each((80, 24), (400, 50))
  var game = Game.singing(each(Piece.first_breath, Piece.endless_chord), columns, rows)
  game.finish(careless_cue)
  screen = Screen.of(game.frame())
  bars = Bars { top: 2, bottom: screen.find_row("     holes") }
  recording = game.app.performance.recording
  expect Kind.all.all(kind => recording.count(kind) > 0)

  (width, length) = (columns - 12, recording.samples.size)
  for column in 0..width {
    start = column * length / width
    end = max((column + 1) * length / width, start + 1)
    expect_sung(screen, bars, 11 + column, recording.samples[start..end])
  }
}

test "a silence is shaded up to the written volume, beside the name of that volume" {
  var game = Game.after_keys("\r 123qweasdzxc")
  game.finish(_ => none)
  screen = Screen.of(game.frame())
  top = screen.find_row("  pp")
  expect screen.rows[top - 1..top + 4].map(row => row[11].glyph) == [' ', '░', '░', '░', '○']
}

test "each kind of fault has a color of its own in the trace" {
  colors = Kind.all.map(kind => paint.fault_style(kind).color) + [paint.good.color]
  expect colors.all(color => colors.count(other => other == color) == 1)
}
