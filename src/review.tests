import extra/term_ui as ui
import ./chord { Seat }
import ./conductor
import ./fault { faults_in }
import ./game { Game, down, left, right, up }
import ./hint
import ./repertoire { Piece }
import ./screen { Screen }

test "every tick is in some column, whether the trace is squeezed or stretched" {
  length = each(Piece.all).score().length()
  for width in 68..1200 {
    expect ticks_in(width - 1, width, length).1 == length
    for tick in 0..length {
      column = column_of(tick, width, length)
      (start, end) = ticks_in(column, width, length)
      expect column < width and start <= tick < end
    }
  }
}

test "the tallies count each fault at the tick when it began" {
  var game = Game.singing(each(Piece.all))
  game.finish(_ => none)
  faults = game.app.performance.recording.samples.map(faults_in)
  var counts = [0, 0, 0]
  for tick, found in faults {
    for fault in found {
      if tick == 0 or not faults[tick - 1].has(fault) { counts[Int(fault.kind())] += 1 }
    }
  }

  expect game.row_with(game.app.piece.title)
    .ends_with("○ {counts[0]} holes  ! {counts[1]} scrambles  ▼ {counts[2]} lurches")
}

test "the verdict tells a hole from a lurch, and either from a flawless performance" {
  (cues, holes, words) = each(
    ("", "0 holes", "Seamless."),
    ("1qaz", "0 holes", "Very nearly seamless."),
    ("123", "1 hole", "the chord broke"),
  )
  var game = Game.after_keys("\r {cues}")
  game.finish(conductor.next_cue)
  expect game.row_with("% clean").contains(words) and game.screen().contains("○ {holes} ")
}

test "just the selected incident's marks are highlighted" {
  var game = Game.singing(:first_breath, columns: 12 + 360)  // That's a column for each tick.
  game.finish(_ => none)
  for incident in copy game.app.performance.recording.incidents {
    screen = Screen.of(game.frame())
    for kind in Kind.all {
      cells = screen.rows[screen.find_row("     holes") + Int(kind)]
      for tick, cell in cells[11..] {
        expect cell.style.reverse
          == (kind == incident.fault.kind() and incident.start <= tick < incident.end)
      }
    }

    game.press(down)
  }
}

test "the axes name each volume, and every eighth beat" {
  var game = Game.singing(:first_breath, columns: 12 + 72)  // That's two columns for each beat.
  game.finish(conductor.next_cue)
  screen = game.screen()
  labels = screen.lines()[2..12].map(line => line.first_bytes(10).trim())
  expect labels == ["ff", "f", "mf", "", "mp", "p", "", "pp", "", ""]
  beats = ["1", "9", "17", "25"].map(beat => beat.pad_end(16)).join("")
  expect game.row_with("      beat") == "      beat {beats}33"
}

test "a flawless performance has nothing to look at" {
  var game = Game.on_stage()
  game.finish(conductor.next_cue)
  game.press(down)
  expect game.screen().contains("100% clean") and game.screen().contains("No holes")
}

test "the review steps through every incident" {
  var game = Game.on_stage()
  game.finish(_ => none)
  expect game.row_with("beat 21").contains("Scramble on C5: Ada, Bea gasped")

  incidents = game.app.performance.recording.incidents
  for index, incident in incidents {
    expect game.screen().contains("Fault {index + 1} of {incidents.size}")
    highlighted = ui.highlighted_text(game.frame()).lower_ascii()
    expect highlighted.contains(paint.fault_mark(incident.fault.kind()))
    expect highlighted.contains("{incident.start / 10 + 1}  {incident.fault.kind().name}")
    game.press(down)
  }

  expect game.app.is_in(:review(0))
  game.press(up)
  expect game.app.is_in(:review(incidents.size - 1))
}

test "left and right step through the review too" {
  var game = Game.on_stage()
  game.finish(_ => none)
  game.press("{right}{right}{left}")
  expect game.app.is_in(:review(1))
}

test "late cues leave the review alone, and Enter starts afresh" {
  var game = Game.on_stage()
  start = game.screen()
  game.finish(_ => none)
  game.press("123qweasdzxc ")
  expect game.app.is_in(:review(0)) and not game.session.has_quit()
  game.press("\r")
  expect game.screen() == start
}

test "a column is marked just if a fault happened in it, at any size" (
  cues: List<Seat?>,
  wider: u8,
  taller: u8,
) {
  columns = 80 + 2 * Int(wider)
  var game = Game.on_stage()
  game.session.resize((columns, 24 + Int(taller) / 8))
  game.finish(performance => if cues.is_empty() {
    none
  } else {
    cues[performance.now() / 3 % cues.size]
  })

  samples = game.app.performance.recording.samples
  faults = samples.map(faults_in)
  width = columns - 12
  for kind in Kind.all {
    label = kind.plural.pad_start(10)
    row = game.screen().lines().first_where(line => line.starts_with(label)) else panic("no row")
    cells = row.pad_end(columns).char_list()
    for column in 0..width {
      start = column * samples.size / width
      shown = faults[start..max((column + 1) * samples.size / width, start + 1)]
      has_fault = shown.any(found => found.any(fault => fault.kind() == kind))
      expect "{cells[11 + column]}" == if has_fault { paint.fault_mark(kind) } else { " " }
    }
  }
}

test "with holes, the verdict goes by how clean the rest was" {
  (piece, summary, words) = each(
    (Piece.first_breath, "58% clean in 0 breaths", "The front row looks worried."),
    (Piece.tides, "35% clean in 0 breaths", "More breath than chord."),
  )
  var game = Game.singing(piece)
  game.finish(_ => none)
  expect game.row_with(summary).trim().trim_prefix(summary).trim() == words
}

// The faults that the review lists, from the top of its page.
fn Game.listed(edit self) -> List<Text> {
  screen = @screen()
  screen.lines()
    .filter(line => line.contains(" beat ") and not line.starts_with("  "))
    .map(line => "{line.trim()}")
}

test "going round too slowly holds every note, but the seams show" {
  var game = Game.singing(:first_breath)
  game.finish(performance => hint.next_cue(performance, ticks_per_key: 14))
  summary = "93% clean in 25 breaths"
  expect game.row_with(summary).trim().trim_prefix(summary).trim()
    == "Every note held, but the seams showed."
  expect game.listed() == ["! beat 34  Scramble on C5: Ada gasped"]
}

test "the list turns a page at a time, and goes round from the first fault to the last" {
  var game = Game.singing(:first_breath)
  game.finish(_ => none)
  var tall = copy game
  tall.session.resize((80, 60))
  faults = tall.listed()
  expect faults.size == 24

  game.press(down.repeat(5))
  expect game.listed() == faults[..6]
  game.press(down)
  expect game.listed() == faults[6..12]
  expect faults[6] == "○ beat 23  Hole in B4: Ada, Bea, Cleo gasped"
  game.press(up.repeat(7))
  expect game.screen().contains("Fault 24 of 24") and game.listed() == faults[18..]
}
