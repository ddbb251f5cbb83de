// These tests are of the keys, the tempo and the window. Each screen's tests are beside its module.
import ./conductor
import ./game { Game, down, escape, left, review_question, right }
import ./hint
import ./repertoire { Piece }

test "nothing happens before the start, or during a pause" {
  var game = Game.on_stage()
  game.press("1")
  game.wait(5)
  game.press(" ")
  game.wait(3)
  game.press(each(" ", escape))
  game.press("2")
  game.wait(5)
  expect game.app.performance.now() == 3
  expect game.app.performance.choir.singers.all(singer => singer.is_singing())
}

test "each key cues the singer beside it, and nobody else" {
  key = "{each(roster.keys)}"
  var game = Game.on_stage()
  game.press(" {each(key, key.upper_ascii())}")
  expect game.row_with("[{key}]").contains("breath")
  expect game.app.performance.choir.singers.count(singer => singer.is_singing()) == 11
}

test "a window that's too small pauses the piece" {
  var game = Game.on_stage()
  game.press(" ")
  game.session.resize(each((79, 24), (80, 23)))
  expect game.screen().contains("at least 80 by 24")
  game.wait(3)
  game.session.resize((80, 24))
  game.wait(3)
  expect game.app.is_in(:paused) and game.app.performance.now() == 0
}

test "any piece can be chosen, and sung flawlessly by its keys" {
  piece = each(Piece.all)
  var game = Game.after_keys("{down.repeat(Int(piece))}\r")
  expect game.screen().contains(piece.title) and game.screen().contains(piece.hint)
  game.press(" ")
  for _ in 0..piece.score().length() {
    if conductor.next_cue(game.app.performance) is some(seat) { game.press("{roster.keys[seat]}") }
    game.wait(1)
  }

  expect game.row_with(piece.title).ends_with("○ 0 holes  ! 0 scrambles  ▼ 0 lurches")
  expect game.row_with("Seamless").contains("100% clean")
}

test "following First Breath's hint is flawless at every tempo" {
  (tempo_key, ticks_per_key, breaths) = each((left, 6, 60), ("", 10, 36), (right, 13, 28))
  var game = Game.after_keys("{tempo_key}\r ")
  for turn in 0..Piece.first_breath.score().length().ceil_div(ticks_per_key) {
    game.press("{hint.key(turn)}")
    game.wait(ticks_per_key)
  }

  expect game.screen().contains("100% clean in {breaths} breaths")
}

test "the tempo sets how many ticks pass in 2.4 seconds" {
  (keys, ticks) = each((left, 15), ("", 24), (right, 32))
  var game = Game.after_keys("{keys}\r ")
  for _ in 0..480 {
    game.session.advance(5ms)
    _ = game.frame()
  }

  expect game.app.performance.now() == ticks
}

type Action = press(u8) | wait | finish | resize(u8, u8)

test "no keys or window sizes can crash the game" (actions: List<Action>) {
  var game = Game.after_keys("")
  for action in actions {
    if game.session.has_quit() { game = Game.after_keys("") }
    match action {
      :press(choice) => {
        events = game.session.active_events()
        game.session.send_event(events[choice % events.size])
      }
      :wait => game.wait(1)
      :finish => game.finish(_ => none)
      :resize(columns, rows) => game.session.resize((Int(columns), Int(rows)))
    }

    _ = game.frame()
  }
}

test "Space or Enter takes the stage, and either starts the singing" {
  expect Game.after_keys(each(" ", "\r") + each(" ", "\r")).app.is_in(:singing)
}

test "the first game in README.md runs as shown" {
  var game = Game.on_stage()
  expect game.screen().contains("[1] Ada  ▆▆▆▆▆▆▆▆▆▆▆           ╭C5┃━━━━━━━━━━━━━━━━━━━━")
  game.press(" ")
  game.sing_to(210)
  expect game.message() == "Scramble on C5: Bea gasped"

  game.sing_to(360)
  expect game.row_with("58% clean in 0 breaths").ends_with("The front row looks worried.")
  expect game.screen().lines()[16..20].map(line => line.trim()) == [
    "Fault 1 of 24",
    "! beat 21  Scramble on C5: Ada, Bea gasped",
    "! beat 23  Scramble on B4: Ada, Bea gasped",
    "▼ beat 23  Lurch to 80% volume, with 4 singers away",
  ]

  game.press("{down}\r ")
  game.finish(performance => hint.next_cue(performance, ticks_per_key: 10))
  expect game.row_with("100% clean in 36 breaths").ends_with("Seamless. Nobody heard a breath.")

  game.press(escape)
  expect game.message() == review_question
  game.press("y")
  expect game.row_with("First Breath").ends_with("best: 100% clean in 36 breaths")
  game.press("{escape}y")
  expect game.session.has_quit()
}
