import extra/term_ui as ui
import ./conductor
import ./game { Game, down, escape, left, right, up }

test "the arrows go round the pieces and tempos, and the menu highlights the choice" {
  (keys, piece, tempo) = each(
    ("", "First Breath", "steady"),
    ("{down}{right}", "Tides", "brisk"),
    ("{up}{left}", "The Endless Chord", "slow"),
    ("{up}{down}{left}{left}", "First Breath", "brisk"),
  )
  var game = Game.after_keys(keys)
  highlighted = ui.highlighted_text(game.frame())
  expect highlighted.lines().map(line => line.trim()) == [piece, tempo]
}

test "First Breath's whole hint shows in the smallest window, on the menu and on the stage" {
  var game = Game.after_keys(each("", "\r"))
  expect game.row_with("Three to a note").trim()
    == "Three to a note. Keep going round 1 q a z 2 w s x 3 e d c, one key a second."
}

test "the menu keeps the best result for each piece and tempo" {
  var game = Game.on_stage()
  game.finish(conductor.next_cue)
  game.press("\r")
  game.finish(_ => none)
  game.press("{escape}y")
  expect game.row_with("First Breath").contains("best: 100%") and game.screen().count("best") == 1
  game.press(right)
  expect not game.screen().contains("best")
}

test "a cleaner result replaces the best, and so does one as clean with fewer breaths" {
  var game = Game.on_stage()
  game.finish(_ => none)
  game.press("{escape}y")
  expect game.row_with("First Breath").ends_with("% clean in 0 breaths")

  game.press("\r 1")  // Ada's lungs are full, so this breath is wasted.
  game.finish(conductor.next_cue)
  breaths = game.app.performance.breaths()
  game.press("{escape}y")
  expect game.row_with("First Breath").ends_with("best: 100% clean in {breaths} breaths")

  game.press("\r")
  game.finish(conductor.next_cue)
  game.press("{escape}y")
  expect game.row_with("First Breath").ends_with("best: 100% clean in {breaths - 1} breaths")
}

test "a result goes to the piece and tempo that were sung, whatever is chosen along the way" {
  var game = Game.after_keys("\r{down}{right} {down}{right} {down}{right}")
  game.app.select_piece(1)
  game.app.select_tempo(1)
  game.finish(_ => none)
  expect game.app.best.keys() == [(:first_breath, :steady)]
}

test "the menu explains each fault, and its keys" {
  var game = Game.after_keys("")
  (mark, meaning) = each(
    ("○ hole", "Nobody is singing one of the notes."),
    ("! scramble", "Someone gasps, or over half of a note's singers are away."),
    ("▼ lurch", "The whole chord sags, as when several breaths start together."),
  )
  expect game.row_with(mark).trim().trim_prefix(mark).trim() == meaning
  expect game.help() == "↑↓ piece   ←→ tempo   Enter take the stage   Esc quit"
}
