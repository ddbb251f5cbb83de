import ./conductor
import ./game { Game }
import ./repertoire { Piece }
import ./screen { Screen }

fn Screen.lane(self, seat: Seat, column: Int) -> Text {
  @text_at(column, @find_row("[{roster.keys[seat]}]"))
}

test "a solo is marked as it comes, and while it's sung" {
  var game = Game.singing(:thin_air)
  game.skip(90, _ => none)
  expect game.row_with("Ada").contains("╭B4┃━━━━━◆E5 solo━")
  expect game.row_with("Bea").contains("│B4┃━━━━━╭B4━━━━━━")
  game.skip(10, _ => none)
  expect game.row_with("Ada").contains("◆E5┃━")
}

test "a bracket carries on across a section's heading just if the note does" {
  var unison = Game.singing(:endless_chord), trios = Game.singing(:first_breath)
  expect unison.row_with("Altos").contains("│  ┃") and not trios.row_with("Altos").contains("│")
}

fn expected_label(chord: Chord, seat: Seat) -> Text {
  name = chord.notes[seat].name.upper_ascii()
  sharing = seats.filter(other => chord.notes[other] == chord.notes[seat])
  if sharing.size == 1 { return "◆{name} solo" }
  if sharing.first() == seat { return "╭{name}" }
  if sharing.last() == seat { "╰{name}" } else { "│{name}" }
}

test "every change of notes in every piece shows who will share a note, and who will be alone" {
  var game = Game.singing(each(Piece.all))
  chords = game.app.piece.score().chords
  for tick in 1..chords.size {
    if chords[tick].notes == chords[tick - 1].notes { continue }
    game.skip(tick - 20 - game.app.performance.now(), conductor.next_cue)
    screen = Screen.of(game.frame())
    for seat in seats {
      var label = expected_label(chords[tick], seat).char_list()
      if gasp_tick(game.app.performance, seat) is some(gasp)
          and tick <= gasp < tick + 2 * label.size {
        label[(gasp - tick) / 2] = '×'
      }

      lane = screen.lane(seat, 46).char_list()
      expect lane[..label.size] == label and lane[label.size] != ' '
    }
  }
}

// When the singer would begin to gasp, if they sang just what's written from now on.
fn gasp_tick(performance: Performance, seat: Seat) -> Int? {
  singer = performance.choir.singers[seat]
  (ticks_away, air) = match singer.activity {
    :singing(_) => (0, Int(singer.air))
    :breathing(left) => (Int(left), Int(singer.capacity))
    :gasping(left) => (Int(left), singer.capacity / 2)
  }

  var spent = 0
  for tick in performance.now() + ticks_away..performance.score.length() {
    if spent >= air { return tick }
    spent += performance.score.chords[tick].level
  }

  none
}

test "each lane has one ×, just where that singer would run out of air" {
  is_conducted = each(false, true)
  var game = Game.singing(each(Piece.all), columns: 160)
  while game.app.phase == :singing {
    screen = Screen.of(game.frame())
    performance = game.app.performance
    for seat in seats {
      lane = screen.lane(seat, 36)
      if gasp_tick(performance, seat) is some(tick)
          and tick / 2 - performance.now() / 2 < 160 - 36 {
        expect lane.count("×") == 1
        expect lane.char_list()[tick / 2 - performance.now() / 2] == '×'
      } else {
        expect not lane.contains("×")
      }
    }

    game.skip(7, current => if is_conducted { conductor.next_cue(current) } else { none })
  }
}

test "a note's label doesn't hide a ×" {
  var game = Game.singing(:first_breath)
  game.skip(200, _ => none)
  expect game.row_with("[1]").contains("┃━━━━━━━━━━╭B×╌")
}

test "a breath shows as a break in the lane" {
  var game = Game.after_keys("\r 1")
  expect game.row_with("Ada").contains("┃······━")
}
