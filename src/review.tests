import ./conductor
import ./fault { faults_in }
import ./game { Game, down }
import ./repertoire { Piece }
import ./screen { Screen }

test "every tick is in some column, whether the trace is squeezed or stretched" {
  length = each(Piece.all).score().length()
  for width in 68..1200 {
    expect ticks_in(width - 1, width, length).1 == length
    for tick in 0..length {
      column = column_of(tick, width, length)
      (start, end) = ticks_in(column, width, length)
      expect column < width and start <= tick < end
    }
  }
}

test "the tallies count each fault at the tick when it began" {
  var game = Game.singing(each(Piece.all))
  game.finish(_ => none)
  faults = game.app.performance.recording.samples.map(faults_in)
  var counts = [0, 0, 0]
  for tick, found in faults {
    for fault in found {
      if tick == 0 or not faults[tick - 1].has(fault) { counts[Int(fault.kind())] += 1 }
    }
  }

  expect game.row_with(game.app.piece.title)
    .ends_with("○ {counts[0]} holes  ! {counts[1]} scrambles  ▼ {counts[2]} lurches")
}

test "the verdict tells a hole from a lurch, and either from a flawless performance" {
  (cues, words) =
    each(("", "Seamless."), ("1qaz", "Very nearly seamless."), ("123", "the chord broke"))
  var game = Game.after_keys("\r {cues}")
  game.finish(conductor.next_cue)
  expect game.row_with("% clean").contains(words)
}

test "just the selected incident's marks are highlighted" {
  var game = Game.singing(:first_breath, columns: 12 + 360)  // That's a column for each tick.
  game.finish(_ => none)
  for incident in copy game.app.performance.recording.incidents {
    screen = Screen.of(game.frame())
    for kind in Kind.all {
      cells = screen.rows[screen.find_row("     holes") + Int(kind)]
      for tick, cell in cells[11..] {
        expect cell.style.reverse
          == (kind == incident.fault.kind() and incident.start <= tick < incident.end)
      }
    }

    game.press(down)
  }
}

test "the axes name each volume, and every eighth beat" {
  var game = Game.singing(:first_breath, columns: 12 + 72)  // That's two columns for each beat.
  game.finish(conductor.next_cue)
  screen = game.screen()
  labels = screen.lines()[2..12].map(line => line.first_bytes(10).trim())
  expect labels == ["ff", "f", "mf", "", "mp", "p", "", "pp", "", ""]
  beats = ["1", "9", "17", "25"].map(beat => beat.pad_end(16)).join("")
  expect game.row_with("      beat") == "      beat {beats}33"
}
