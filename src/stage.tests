import ./game { Game, escape }
import ./screen

test "the alert explains the worst recent fault, and the newest if two are as bad" {
  (later_cues, message) = each(("qwe", "Hole in E4"), ("qw", "Hole in C5"))
  var game = Game.after_keys("\r 123")
  game.wait(3)
  game.press(later_cues)
  game.wait(3)
  expect game.screen().lines()[screen.message_row].starts_with(" {message}")
}

test "the alert stays for two seconds after a fault ends" {
  var game = Game.after_keys("\r 123")
  game.wait(12 + 19)
  expect game.screen().contains("Hole in C5")
  game.wait(1)
  expect not game.screen().contains("Hole in C5")
}

test "a pause says so, and how much has been sung" {
  var game = Game.singing(:first_breath)
  game.skip(90, _ => none)
  game.press(" ")
  expect game.screen().contains("First Breath  25%") and game.screen().contains("Paused.")
}

test "a marking goes once it has passed the singers" {
  var game = Game.singing(:first_breath)
  game.skip(81, _ => none)
  expect game.row_with("Sopranos").contains("┃swell to p")
  game.skip(9, _ => none)
  expect game.row_with("Sopranos").words().list() == ["Sopranos", "beat", "10", "┃"]
}

test "the stage gives its beat, while singing, in a pause and during a question" {
  (tick, beat) = each((1, 1), (9, 1), (10, 2), (120, 13), (919, 92))
  var game = Game.singing(:endless_chord)
  game.skip(tick, _ => none)
  game.press(each("", " ", " {escape}"))
  expect game.screen().contains("beat {beat} ┃")
}

test "a swell is announced above the score" {
  var game = Game.on_stage()
  game.press(" ")
  game.wait(76)
  expect game.row_with("Sopranos").contains("┃  swell to p")
}

test "a fault is counted and explained as it happens, and then the message clears" {
  (keys, tally, message) = each(
    ("123", "1 hole ", "Hole in C5: Ada, Bea, Cleo breathed"),
    ("qe", "1 scramble ", "Scramble on E4: Dara, Fay breathed"),
    ("1qaz", "1 lurch", "Lurch to 83% volume, with 4 singers away"),
  )
  var game = Game.on_stage()
  game.press(" {keys}")
  game.wait(5)
  expect game.row_with("First Breath").contains(tally) and game.screen().contains(message)
  game.wait(30)
  expect game.row_with("First Breath").contains(tally) and not game.screen().contains(message)
}

test "a fault is explained once it has been sung, and names each singer as they join it" {
  (tick, message) = each(
    (207, ""),
    (208, "Scramble on C5: Bea gasped"),
    (219, "Scramble on C5: Bea gasped"),
    (220, "Scramble on C5: Ada, Bea gasped"),
  )
  var game = Game.singing(:first_breath)
  game.sing_to(tick)
  expect game.message() == message
}

test "a lurch is explained by its worst tick so far" {
  var game = Game.played(:endless_chord, [(20, "123q"), (21, "we")])
  expect game.message() == "Lurch to 77% volume, with 4 singers away"
  game.sing_to(each(22, 25))
  expect game.message() == "Lurch to 66% volume, with 6 singers away"
}
