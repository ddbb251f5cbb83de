import ./chord { Chord, Pitch }
import ./conductor
import ./game { Game }
import ./repertoire { Piece }
import ./screen { Screen }

const softest = Chord { notes: [Pitch.c4; 12], level: 1 }

// Sings until Bea, who has the smallest lungs, has this much air.
fn with_air(air: Int) -> Choir {
  var choir = Choir.new()
  while choir.singers[1].air > air { _ = choir.sing(softest) }
  choir
}

fn drawn(choir: Choir) -> Screen {
  var frame = Frame.new((32, rows))
  draw(edit frame, 0, choir, softest)
  Screen.of(frame)
}

test "the warning of low air comes below 400 units, and turns to an alarm below 200" {
  (air, word, style) = each(
    (400, "", paint.good),
    (399, "low", paint.warning),
    (200, "low", paint.warning),
    (199, "low", paint.alarm),
    (1, "low", paint.alarm),
    (0, "GASP!", paint.alarm),
  )
  screen = drawn(with_air(air))
  row = screen.find_row("[2] Bea")
  expect screen.text_at(status_column, row).trim() == word
  expect screen.rows[row][gauge_column].style == style
  expect screen.rows[row][2].style.reverse == (word == "low")
}

test "a singer who is low while covering still has their key lit, until they're cued" {
  var choir = with_air(300)
  choir.cue(0)
  _ = choir.sing(softest)
  covering = drawn(choir)
  row = covering.find_row("[2] Bea")
  expect covering.text_at(status_column, row).trim() == "+1" and covering.rows[row][2].style.reverse
  choir.cue(1)
  expect not drawn(choir).rows[row][2].style.reverse
}

test "a gauge falls by sixths of a cell, and is empty only when its singer is" {
  (air, cells) = each(
    (1000, "▆▆▆▆▆▆▆▆▆▆"),
    (983, "▆▆▆▆▆▆▆▆▆▅"),
    (450, "▆▆▆▆▃·····"),
    (400, "▆▆▆▆······"),
    (1, "▁·········"),
    (0, "··········"),
  )
  expect gauge(with_air(air).singers[1]) == cells
}

test "each singer has the key that README.md gives, and a gauge as long as their lungs" {
  var game = Game.on_stage()
  screen = game.screen()
  lines = screen.lines().filter(line => line.starts_with(" ["))
  expect lines.map(line => line[2..3]).join("") == "123qweasdzxc"
  expect lines.map(line => line.count("▆")) == [11, 10, 12, 12, 13, 11, 11, 13, 12, 13, 12, 14]
}

test "a singer who was covering shows no cover once their solo arrives" {
  var game = Game.singing(:thin_air)
  game.skip(92, _ => none)
  game.press("2")
  game.wait(7)
  expect game.row_with("Ada").contains("+3     ╭B4┃")
  game.wait(1)
  expect game.row_with("Ada").contains("       ◆E5┃")
}

test "the cover that's shown is just the extra air that the notes beside it go on to cost" {
  is_conducted = each(false, true)
  var game = Game.singing(each(Piece.all))
  while game.app.phase == :singing {
    if is_conducted and conductor.next_cue(game.app.performance) is some(seat) {
      game.app.cue(:breathe(seat))
    }

    screen = game.screen()
    before = game.app.performance.choir
    level = game.app.performance.score.chords[game.app.performance.now()].level
    game.app.tick()

    for seat, line in screen.lines().filter(line => line.starts_with(" [")) {
      extra = before.singers[seat].air - game.app.performance.choir.singers[seat].air - level
      shown = line.words().first_where(word => word.starts_with("+")) else ""
      expect shown == if extra > 0 { "+{extra}" } else { "" }
    }
  }
}

test "gauges drain, and show who is covering" {
  var game = Game.on_stage()
  expect game.row_with("Bea").count("▆") == 10
  game.press(" ")
  game.wait(50)
  expect game.row_with("Bea").count("▆") == 8
  game.press("1")
  game.wait(3)
  expect game.row_with("Bea").contains("+2") and not game.row_with("Dara").contains("+")
}
