import ./conductor
import ./game { Game, ada, bea, cleo, dara, left, right }
import ./repertoire { Piece }
import ./screen { Screen, lane_column }

test "a solo is marked as it comes, and while it's sung" {
  var game = Game.singing(:thin_air)
  game.skip(90, _ => none)
  expect game.row_with("Ada").contains("╭B4┃━━━━━◆E5 solo━")
  expect game.row_with("Bea").contains("│B4┃━━━━━╭B4━━━━━━")
  game.skip(10, _ => none)
  expect game.row_with("Ada").contains("◆E5┃━")
}

test "a bracket carries on across a section's heading just if the note does" {
  var unison = Game.singing(:endless_chord), trios = Game.singing(:first_breath)
  expect unison.row_with("Altos").contains("│  ┃") and not trios.row_with("Altos").contains("│")
}

fn expected_label(chord: Chord, seat: Seat) -> Text {
  name = chord.notes[seat].name.upper_ascii()
  sharing = seats.filter(other => chord.notes[other] == chord.notes[seat])
  if sharing.size == 1 { return "◆{name} solo" }
  if sharing.first() == seat { return "╭{name}" }
  if sharing.last() == seat { "╰{name}" } else { "│{name}" }
}

test "every change of notes in every piece shows who will share a note, and who will be alone" {
  var game = Game.singing(each(Piece.all))
  chords = game.app.piece.score().chords
  for tick in 1..chords.size {
    if chords[tick].notes == chords[tick - 1].notes { continue }
    game.skip(tick - 20 - game.app.performance.now(), conductor.next_cue)
    screen = Screen.of(game.frame())
    gasps = gasp_ticks(game.app.performance)
    for seat in seats {
      var label = expected_label(chords[tick], seat).char_list()
      if gasps[seat] is some(gasp) and tick <= gasp < tick + 2 * label.size {
        label[(gasp - tick) / 2] = '×'
      }

      lane = screen.lane(seat).char_list()[20 / 2..]
      expect lane[..label.size] == label and lane[label.size] != ' '
    }
  }
}

// When each singer really begins their next gasp, if the piece is sung to its end with no more
// cues.
fn gasp_ticks(performance: Performance) -> List<Int?> {
  var rest = copy performance
  while not rest.is_over() { rest.advance() }
  samples = rest.recording.samples
  seats.map(seat => {
    for tick in performance.now() + 1..samples.size {
      if samples[tick].voices[seat] == :gasped and samples[tick - 1].voices[seat] != :gasped {
        return tick
      }
    }

    none
  })
}

test "each lane has one ×, just where that singer goes on to gasp" {
  is_conducted = each(false, true)
  var game = Game.singing(each(Piece.all), columns: 160)
  while game.app.phase == :singing {
    screen = Screen.of(game.frame())
    performance = game.app.performance
    gasps = gasp_ticks(performance)
    for seat in seats {
      lane = screen.lane(seat)
      if gasps[seat] is some(tick) and tick / 2 - performance.now() / 2 < 160 - lane_column {
        expect lane.count("×") == 1
        expect lane.char_list()[tick / 2 - performance.now() / 2] == '×'
        (before, after) = lane.cut_text("×")
        expect not before.contains("╌") and after is some(rest) and not rest.contains("━")
      } else {
        expect not lane.contains("×")
      }
    }

    game.skip(7, current => if is_conducted { conductor.next_cue(current) } else { none })
  }
}

test "a note's label doesn't hide a ×" {
  var game = Game.singing(:parting_ways)
  game.skip(150, _ => none)
  game.press("1")
  expect game.row_with("[2]").contains("┃━━━━━×B4╌")
}

test "a breath shows as a break in the lane" {
  var game = Game.after_keys("\r 1")
  expect game.row_with("Ada").contains("┃······━")
}

test "the gasp that's under way shows as a break, and the × marks the one after it" {
  var game = Game.singing(:first_breath, columns: 160)
  game.skip(207, _ => none)
  expect game.row_with("[2]").contains("GASP!  │C5┃·······│B4··━━━━━━━━━━━━━━━━━━━━━━━━━│C5━×╌")
}

test "a × counts the cover for gasps that would come first" {
  var game = Game.singing(:first_breath, columns: 160)
  game.skip(160, _ => none)
  game.expect_gasp(ada, 219)
  game.expect_gasp(bea, 207)
  game.expect_gasp(cleo, 228)
}

test "a cue at once moves the × of everyone whom it affects" {
  var game = Game.singing(:parting_ways, columns: 160)
  game.skip(150, _ => none)
  game.expect_gasp(bea, 167)
  game.expect_gasp(dara, 193)

  game.press("1")
  game.expect_gasp(ada, 263)
  game.expect_gasp(bea, 160)
  game.expect_gasp(cleo, 188)
  game.expect_gasp(dara, 193)

  game.wait(9)
  expect not game.row_with("[2]").contains("GASP!")
  game.wait(1)
  expect game.row_with("[2]").contains("GASP!")
}

test "a singer has a × just if they would gasp before the piece ends" {
  var game = Game.singing(:first_breath, columns: 160)
  game.skip(195, _ => none)
  game.press("1")
  game.expect_gasp(ada, 331)

  game.skip(105, _ => none)
  expect game.row_with("[2]").contains("GASP!")
  game.expect_gasp(bea, none)
  game.expect_gasp(cleo, 321)

  game.press("1")
  game.expect_gasp(ada, none)
  game.expect_gasp(cleo, 314)
}

test "a v marks each cue still to come that started a breath, until singing on drops it" {
  var game = Game.singing(:first_breath)
  game.wait(10)
  game.press("1")
  game.wait(4)
  game.press("1")  // Ada is still breathing, so this does nothing.
  game.wait(16)
  game.press("12 ")
  expect game.marks('v').is_empty()

  game.press(left.repeat(2))
  expect game.marks('v') == [(ada, 10), (ada, 30), (bea, 30)]
  game.press(".")
  expect game.marks('v') == [(ada, 30), (bea, 30)]
  game.press("  ")
  expect game.marks('v').is_empty()
  game.press(left.repeat(2))
  expect game.marks('v') == [(ada, 10)]
  game.press(right.repeat(2))
  expect game.marks('v').is_empty()
}

test "a v is drawn over a label, and under a ×, which ignores it" {
  var game = Game.singing(:first_breath, columns: 160)
  game.skip(82, _ => none)
  game.press("q")
  game.skip(124, _ => none)
  game.press("2 {left.repeat(14)}")
  expect game.row_with("Dara").contains("┃━━━━━╭v4━")
  expect game.marks('v') == [(dara, 82)]
  expect game.tick_shown() == 70
  game.expect_gasp(bea, 207)
}

test "the score scrolls toward the singers, and shows where their air will run out" {
  var game = Game.on_stage()
  game.press(" ")
  game.wait(70)
  expect game.row_with("Dara").contains("╭E4┃━━━━━╭F4━")
  game.wait(10)
  expect game.row_with("Dara").contains("╭F4┃━")

  // Bea's 1,000 units last for 207 ticks.
  game.wait(120)
  expect game.row_with("Bea").contains("┃━━━×╌")
  game.wait(7)
  expect game.row_with("Bea").contains("GASP!")
}
