// These tests are of the keys, the tempo and the window. Each screen's tests are beside its module.
import ./conductor
import ./game {
  Game, down, escape, left, piece_question, quit_question, review_question, right, up,
}
import ./hint
import ./repertoire { Piece }
import ./screen { message_row }

test "nothing happens before the start, or during a pause" {
  var game = Game.on_stage()
  game.press("1")
  game.wait(5)
  game.press(" ")
  game.wait(3)
  game.press(each(" ", escape))
  game.press("2")
  game.wait(5)
  expect game.app.performance.now() == 3
  expect game.app.performance.choir.singers.all(singer => singer.is_singing())
}

test "each key cues the singer beside it, and nobody else" {
  key = "{each(roster.keys)}"
  var game = Game.on_stage()
  game.press(" {each(key, key.upper_ascii())}")
  expect game.row_with("[{key}]").contains("breath")
  expect game.app.performance.choir.singers.count(singer => singer.is_singing()) == 11
}

test "Alt with a letter or a digit, other than O, counts as Esc and then that key" {
  key = each("abcdefghijklmnopqrstuvwxyzABCDEFGHIJKLMNPQRSTUVWXYZ0123456789".char_list())
  var together = paused_in_tides(1), apart = paused_in_tides(1)
  together.press("{escape}{key}")
  apart.press(escape)
  apart.press("{key}")
  expect together.app == apart.app
}

test "a window that's too small pauses the piece" {
  var game = Game.on_stage()
  game.press(" ")
  game.session.resize(each((79, 24), (80, 23)))
  expect game.screen().contains("at least 80 by 24")
  game.wait(3)
  game.session.resize((80, 24))
  game.wait(3)
  expect game.app.phase == :waiting and game.app.performance.now() == 0
}

test "any piece can be chosen, and sung flawlessly by its keys" {
  piece = each(Piece.all)
  var game = Game.after_keys("{down.repeat(Int(piece))}\r")
  expect game.screen().contains(piece.title) and game.screen().contains(piece.hint)
  game.press(" ")
  for _ in 0..piece.score().length() {
    if conductor.next_cue(game.app.performance) is some(seat) { game.press("{roster.keys[seat]}") }
    game.wait(1)
  }

  expect game.row_with(piece.title).ends_with("○ 0 holes  ! 0 scrambles  ▼ 0 lurches")
  expect game.row_with("Seamless").contains("100% clean")
}

test "following First Breath's hint is flawless at every tempo" {
  (tempo_key, ticks_per_key, breaths) = each((left, 6, 60), ("", 10, 36), (right, 13, 28))
  var game = Game.after_keys("{tempo_key}\r ")
  for turn in 0..Piece.first_breath.score().length().ceil_div(ticks_per_key) {
    game.press("{hint.key(turn)}")
    game.wait(ticks_per_key)
  }

  expect game.screen().contains("100% clean in {breaths} breaths")
}

test "the tempo sets how many ticks pass in 2.4 seconds" {
  (keys, ticks) = each((left, 15), ("", 24), (right, 32))
  var game = Game.after_keys("{keys}\r ")
  for _ in 0..480 {
    game.session.advance(5ms)
    _ = game.frame()
  }

  expect game.app.performance.now() == ticks
}

test "before the first tick, Esc pauses, then leaves the piece, and then quits" {
  var game = Game.after_keys("\r {escape}")
  expect game.app.phase == :waiting
  game.press(escape)
  expect game.app.phase == :menu and game.app.best.is_empty() and not game.session.has_quit()
  game.press(escape)
  expect game.session.has_quit()
}

test "Esc asks nothing on a stage that was never started" {
  var game = Game.after_keys("\r{escape}")
  expect game.screen() == Game.after_keys("").frame().text() and not game.session.has_quit()
  game.press(escape)
  expect game.session.has_quit()
}

// Sings Tides to this tick, and pauses with Esc.
fn paused_in_tides(tick: Size) -> Game {
  var game = Game.singing(:tides)
  game.wait(tick)
  game.press(escape)
  game
}

// Finishes First Breath at the steady tempo, and then chooses Tides and brisk.
fn in_menu_with_a_result() -> Game {
  var game = Game.on_stage()
  game.finish(_ => none)
  game.press("{escape}y{down}{right}")
  game
}

test "Esc asks before it leaves a piece, and n goes back to the pause" {
  tick = each(1, 50)
  var game = paused_in_tides(tick)
  (paused, choir) = (game.screen(), game.app.performance.choir)
  expect paused.contains("Paused.")

  game.press(escape.repeat(each(1, 9)))
  expect game.screen().contains(piece_question) and game.help() == "y leave   n stay"
  game.press(each("n", "N"))
  game.wait(3)
  expect game.screen() == paused
  expect game.app.performance.now() == tick and game.app.performance.choir == choir

  game.press(" ")
  game.wait(1)
  expect game.app.performance.now() == tick + 1
}

test "y leaves the piece, which sets no result" {
  var game = paused_in_tides(50)
  game.press(escape + each("y", "Y"))
  expect game.screen() == Game.after_keys(down).frame().text()
  expect game.app.best.is_empty() and not game.session.has_quit()
}

test "Esc asks before it quits with a result for any piece and tempo, and n goes back to the menu" {
  var game = in_menu_with_a_result()
  before = game.screen()
  game.press(escape.repeat(each(1, 10)))
  expect game.screen().contains(quit_question) and game.help() == "y quit   n stay"
  game.press(down + each("n", "N"))
  expect game.screen() == before and (game.app.piece, game.app.tempo) == (:tides, :brisk)

  game.press("{up}{left}")
  expect game.row_with("First Breath").contains("best:") and not game.session.has_quit()
  game.press(escape + each("y", "Y"))
  expect game.session.has_quit()
}

// Finishes First Breath with no cues, and selects its third fault.
fn in_review() -> Game {
  var game = Game.on_stage()
  game.finish(_ => none)
  game.press(down.repeat(2))
  game
}

test "Esc asks before it leaves a review, and n goes back to the same fault" {
  var game = in_review()
  (review, app) = (game.screen(), game.app)
  expect review.contains("Fault 3 of 24") and review.contains("58% clean in 0 breaths")

  game.press(escape.repeat(each(1, 10)))
  expect game.message() == review_question and game.help() == "y leave   n stay"
  expect game.screen().lines()[..message_row] == review.lines()[..message_row]
  game.press(each("n", "N"))
  expect game.screen() == review and game.app == app

  game.press(escape + each("y", "Y"))
  expect game.app.phase == :menu and not game.session.has_quit()
  expect game.row_with("First Breath").ends_with("best: 58% clean in 0 breaths")
}

test "an arrow that arrives in two parts keeps the review" {
  var game = in_review()
  review = game.screen()
  game.press(escape)
  game.press("[B")
  expect game.screen().contains(review_question)
  game.press("n")
  expect game.screen() == review
}

test "holding Esc on a stage that was opened by r stops at its review's question" {
  var game = in_review()
  review = game.screen()
  game.press("r{escape.repeat(10)}")
  expect game.screen().contains(review_question)
  game.press("n")
  expect game.screen() == review
}

test "Esc asks in the review of a rehearsal, and of a flawless performance" {
  var rehearsed = in_review(), flawless = Game.on_stage()
  rehearsed.press("r ")
  rehearsed.finish(_ => none)
  flawless.finish(conductor.next_cue)
  expect rehearsed.screen().contains("Rehearsal") and flawless.screen().contains("100% clean")

  var game = each(rehearsed, flawless)
  review = game.screen()
  game.press(escape)
  expect game.screen().contains(review_question)
  game.press("n")
  expect game.screen() == review
}

test "the review's question has its row to itself, under a full page of faults" {
  var game = in_review()
  game.session.resize(each((80, 24), (200, 40)))
  review = game.screen().lines().map(line => "{line}")
  row = review.size - 2
  expect review[row].contains("beat")
  game.press(escape)
  expect game.screen().lines()[row].trim() == review_question
}

test "while a question shows, no other key does anything, and no time passes" {
  var game = each(paused_in_tides(50), in_review(), in_menu_with_a_result())
  game.press(escape)
  (asking, app) = (game.screen(), game.app)
  letters = roster.keys.map(key => "{key}")
  for key in letters + [escape, " ", "\r", "\t", ",", ".", "r", up, down, left, right] {
    game.press(key)
    game.wait(1)
    expect game.screen() == asking and game.app == app and not game.session.has_quit()
  }
}

test "y and n do nothing unless a question shows" {
  var game = Game.after_keys(each("", "\r", "\r "))
  game.wait(3)
  before = game.app
  game.press(each("y", "n"))
  expect game.app == before and not game.session.has_quit()
}

test "y and n do nothing in a review that isn't asking" {
  var game = in_review()
  before = game.app
  game.press(each("y", "n"))
  expect game.app == before
}

test "holding Esc after leaving the review keeps the result" {
  var game = Game.on_stage()
  game.finish(_ => none)
  game.press("{escape.repeat(10)}y{escape.repeat(10)}")
  expect game.screen().contains(quit_question) and not game.session.has_quit()
  expect game.row_with("First Breath").contains("best:")
}

type Action = press(u8) | wait | finish | resize(u8, u8)

test "no keys or window sizes can crash the game" (actions: List<Action>) {
  var game = Game.after_keys("")
  for action in actions {
    if game.session.has_quit() { game = Game.after_keys("") }
    match action {
      :press(choice) => {
        events = game.session.active_events()
        game.session.send_event(events[choice % events.size])
      }
      :wait => game.wait(1)
      :finish => game.finish(_ => none)
      :resize(columns, rows) => game.session.resize((Int(columns), Int(rows)))
    }

    _ = game.frame()
  }
}

test "Space or Enter takes the stage, and either starts the singing" {
  expect Game.after_keys(each(" ", "\r") + each(" ", "\r")).app.phase == :singing
}

test "Esc, y and n do nothing in a window that's too small, and a question waits" {
  var game = each(Game.on_stage(), paused_in_tides(50), in_review(), in_menu_with_a_result())
  game.press(each("", escape))
  before = game.screen()

  game.session.resize(each((79, 24), (80, 23)))
  game.press(each(escape.repeat(10), "{escape}y", "n"))
  expect game.screen().contains("press Ctrl-C to quit") and not game.session.has_quit()
  game.session.resize((80, 24))
  expect game.screen() == before
}
