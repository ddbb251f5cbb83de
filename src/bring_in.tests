// These tests bring the singers in early, through the game's keys and its screen.
import ./app { Phase }
import ./choir { members }
import ./chord { Seat, seats }
import ./game { Game, ada, bea, cleo, dara, escape, left, right }
import ./hint
import ./recording { Incident }
import ./repertoire { Piece }

// This window is wide enough to show each ×.
fn played_wide(piece: Piece, keys: [(Size, Str)]) -> Game { Game.played(piece, keys, columns: 160) }

// What's written after the singer's gauge.
fn Game.status(edit self, seat: Seat) -> Text {
  var status = ""
  for glyph in @row_with(members[seat].name).char_list()[25..32] { status.push_char(glyph) }
  status.trim()
}

test "b brings a soloist back in time for her solo" {
  var game = played_wide(:thin_air, [(94, "1"), (100, "")])
  var without_b = copy game
  expect game.status(ada) == "breath"
  game.expect_gasp(ada, 256)

  game.press("b")
  expect game.status(ada) == "" and game.air(ada) == 818
  expect game.row_with("Ada").contains("◆E5┃━")
  game.expect_gasp(ada, 217)
  game.sing_to(120)
  expect game.air(ada) == 698 and game.app.performance.recording.incidents.is_empty()

  without_b.sing_to(120)
  expect without_b.app.performance.recording.incidents
    == [Incident { fault: :hole(:e5), start: 100, end: 106 }]
}

test "B brings in everyone who is breathing, and each status, +N and × shows it at once" {
  var game = played_wide(:first_breath, [(50, "1"), (53, "q"), (56, "")])
  expect seats[..6].map(seat => game.status(seat)) == ["breath", "+2", "+2", "breath", "+2", "+2"]
  for (seat, tick) in [(ada, 244), (bea, 203), (dara, 259)] { game.expect_gasp(seat, tick) }

  game.press("B")
  expect seats.all(seat => game.status(seat) == "")
  expect (game.air(ada), game.air(dara)) == (998, 1039)
  for (seat, tick) in [(ada, 232), (bea, 205), (dara, 242)] { game.expect_gasp(seat, tick) }
}

test "cover starts from nothing for a singer who was brought in" {
  var game = played_wide(:first_breath, [(50, "1"), (56, "b2")])
  expect [ada, bea, cleo].map(seat => game.status(seat)) == ["+1", "breath", "+2"]
  game.wait(1)
  expect (game.status(ada), game.status(cleo), game.air(ada)) == ("+2", "+2", 993)
}

test "keys in one tick act in the order that they were pressed" {
  (keys, status, air) = each(("1b", "", 852), ("b1", "breath", 1100))
  var game = played_wide(:first_breath, [(50, keys)])
  expect game.status(ada) == status and game.air(ada) == 900
  game.sing_to(62)
  expect game.air(ada) == air and game.app.performance.breaths() == 1
}

test "a singer who was brought in can at once be cued for a whole new breath" {
  var game = played_wide(:first_breath, [(50, "1"), (56, "b1")])
  game.sing_to(67)
  expect game.status(ada) == "breath"
  game.wait(1)
  expect game.status(ada) == "" and game.air(ada) == 1100 and game.app.performance.breaths() == 2
}

// Bea gasps from tick 207 to 230.
test "b gets nobody out of a gasp, and still brings in those who are breathing" {
  tick = each(207, 208, 230)
  var game = played_wide(:first_breath, [(tick, "q")])
  gasping = game.app.performance.choir.singers[bea]
  game.press("b")
  expect game.status(bea) == "GASP!" and game.app.performance.choir.singers[bea] == gasping
  expect game.status(dara) != "breath"
  game.sing_to(231)
  expect game.status(bea) != "GASP!" and game.air(bea) == 500
}

test "b does nothing if nobody is breathing" {
  var game = played_wide(:first_breath, [(50, "q"), (each(62, 210), "")])
  before = game.app
  game.press("b")
  expect game.app == before
}

test "b does nothing in a pause, at an earlier tick or during a question" {
  (keys, way_back) = each((" ", " "), (" ,", ". "), (" {escape}", "n "))
  var game = played_wide(:first_breath, [(50, "1"), (56, keys)])
  (screen, app) = (game.screen(), game.app)
  game.press("b")
  expect game.screen() == screen and game.app == app

  game.press(way_back)
  game.sing_to(62)
  expect game.air(ada) == 1100
}

test "b does nothing in a window that's too small" {
  var game = played_wide(:first_breath, [(50, "1"), (56, "")])
  before = game.app.performance
  game.session.resize(each((79, 24), (80, 23)))
  game.press("b")
  expect game.app.performance == before
}

test "a performance with b sets a best result, and b does nothing in the review or the menu" {
  var game = Game.singing(:first_breath)
  for turn in 0..36 {
    game.press("{hint.key(turn)}")
    game.sing_to(10 * turn + 8)
    game.press("b")
    game.sing_to(10 * turn + 10)
  }

  for (key, phase) in [("", Phase.review(0)), ("{escape}y", Phase.menu)] {
    game.press(key)
    (screen, app) = (game.screen(), game.app)
    game.press("b")
    expect game.screen() == screen and game.app == app and app.is_in(phase)
    expect screen.contains("100% clean in 36 breaths")
  }

  expect game.row_with("First Breath").ends_with("best: 100% clean in 36 breaths")
}

test "b leaves a breath alone if the piece ended during it" {
  var game = played_wide(:first_breath, [(355, "q"), (360, "")])
  before = game.app
  expect before.performance.choir.singers[dara].is_breathing()
  game.press("b")
  expect game.app == before
}

// Two breaths were cut short at tick 56, and the piece is paused at tick 70.
fn paused_after_b() -> Game {
  played_wide(:first_breath, [(50, "1"), (53, "q"), (56, "B"), (70, " ")])
}

test "looking back shows a b as one of its tick's cues, with no mark" {
  var game = paused_after_b()
  (paused, app) = (game.screen(), game.app)
  expect game.air(ada) == 942

  game.press("{left},,,")
  expect game.tick_shown() == 57 and game.status(ada) == "" and game.air(ada) == 994
  game.press(",")
  expect game.status(ada) == "breath" and game.air(ada) == 998

  game.press(left)
  expect game.marks('v') == [(ada, 50), (dara, 53 / 2 * 2)]
  expect game.app.cues_to_come().map(cue => cue.tick) == [50, 53, 56]

  game.press(right.repeat(2))
  expect game.screen() == paused and game.app == app
}

test "singing on from the tick of a b drops it" {
  var game = paused_after_b()
  game.press("{left},,,, ")
  game.sing_to(62)
  expect game.status(ada) != "breath" and game.air(ada) == 1100 and game.status(dara) == "breath"
}

test "singing on from the tick after a b keeps it" {
  var game = paused_after_b()
  game.press("{left},,, ")
  game.sing_to(62)
  expect (game.status(ada), game.status(dara)) == ("", "")
  expect (game.air(ada), game.air(dara)) == (974, 1015) and game.app.performance.breaths() == 2
}

test "a b just before a pause is kept by looking back and coming forward again" {
  var game = played_wide(:first_breath, [(50, "1"), (56, "b ,")])
  expect game.status(ada) == "breath"
  game.press(". ")
  expect game.status(ada) == "" and not game.app.performance.is_rehearsal
}
