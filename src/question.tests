// These tests are of Esc, and of the questions that it asks.
import ./conductor
import ./game {
  Game, down, escape, left, piece_question, quit_question, review_question, right, up,
}
import ./roster
import ./screen { message_row }

// Sings Tides to this tick, and pauses with Esc.
fn paused_in_tides(tick: Size) -> Game {
  var game = Game.singing(:tides)
  game.wait(tick)
  game.press(escape)
  game
}

// Finishes First Breath with no cues, and selects its third fault.
fn in_review() -> Game {
  var game = Game.on_stage()
  game.finish(_ => none)
  game.press(down.repeat(2))
  game
}

// Finishes First Breath at the steady tempo, and then chooses Tides and brisk.
fn in_menu_with_a_result() -> Game {
  var game = Game.on_stage()
  game.finish(_ => none)
  game.press("{escape}y{down}{right}")
  game
}

test "before the first tick, Esc pauses, then leaves the piece, and then quits" {
  var game = Game.after_keys("\r {escape}")
  expect game.app.is_in(:paused)
  game.press(escape)
  expect game.app.is_in(:menu) and game.app.best.is_empty() and not game.session.has_quit()
  game.press(escape)
  expect game.session.has_quit()
}

test "Esc asks nothing on a stage that was never started" {
  var game = Game.after_keys("\r{escape}")
  expect game.screen() == Game.after_keys("").frame().text() and not game.session.has_quit()
  game.press(escape)
  expect game.session.has_quit()
}

test "Esc asks before it leaves a piece, and n goes back to the pause" {
  tick = each(1, 50)
  var game = paused_in_tides(tick)
  (paused, choir) = (game.screen(), game.app.performance.choir)
  expect paused.contains("Paused.")

  game.press(escape.repeat(each(1, 9)))
  expect game.screen().contains(piece_question) and game.help() == "y leave   n stay"
  game.press(each("n", "N"))
  game.wait(3)
  expect game.screen() == paused
  expect game.app.performance.now() == tick and game.app.performance.choir == choir

  game.press(" ")
  game.wait(1)
  expect game.app.performance.now() == tick + 1
}

test "y leaves the piece, which sets no result" {
  var game = paused_in_tides(50)
  game.press(escape + each("y", "Y"))
  expect game.screen() == Game.after_keys(down).frame().text()
  expect game.app.best.is_empty() and not game.session.has_quit()
}

test "Esc asks before it leaves a review, and n goes back to the same fault" {
  var game = in_review()
  (review, app) = (game.screen(), game.app)
  expect review.contains("Fault 3 of 24") and review.contains("58% clean in 0 breaths")

  game.press(escape.repeat(each(1, 10)))
  expect game.message() == review_question and game.help() == "y leave   n stay"
  expect game.screen().lines()[..message_row] == review.lines()[..message_row]
  game.press(each("n", "N"))
  expect game.screen() == review and game.app == app

  game.press(escape + each("y", "Y"))
  expect game.app.is_in(:menu) and not game.session.has_quit()
  expect game.row_with("First Breath").ends_with("best: 58% clean in 0 breaths")
}

test "an arrow that arrives in two parts keeps the review" {
  var game = in_review()
  review = game.screen()
  game.press(escape)
  game.press("[B")
  expect game.screen().contains(review_question)
  game.press("n")
  expect game.screen() == review
}

test "holding Esc on a stage that was opened by r stops at its review's question" {
  var game = in_review()
  review = game.screen()
  game.press("r{escape.repeat(10)}")
  expect game.screen().contains(review_question)
  game.press("n")
  expect game.screen() == review
}

test "Esc asks in the review of a rehearsal, and of a flawless performance" {
  var rehearsed = in_review(), flawless = Game.on_stage()
  rehearsed.press("r ")
  rehearsed.finish(_ => none)
  flawless.finish(conductor.next_cue)
  expect rehearsed.screen().contains("Rehearsal") and flawless.screen().contains("100% clean")

  var game = each(rehearsed, flawless)
  review = game.screen()
  game.press(escape)
  expect game.screen().contains(review_question)
  game.press("n")
  expect game.screen() == review
}

test "the review's question has its row to itself, under a full page of faults" {
  var game = in_review()
  game.session.resize(each((80, 24), (200, 40)))
  review = game.screen().lines().map(line => "{line}")
  row = review.size - 2
  expect review[row].contains("beat")
  game.press(escape)
  expect game.screen().lines()[row].trim() == review_question
}

test "Esc asks before it quits with a result for any piece and tempo, and n goes back to the menu" {
  var game = in_menu_with_a_result()
  before = game.screen()
  game.press(escape.repeat(each(1, 10)))
  expect game.screen().contains(quit_question) and game.help() == "y quit   n stay"
  game.press(down + each("n", "N"))
  expect game.screen() == before and (game.app.piece, game.app.tempo) == (:tides, :brisk)

  game.press("{up}{left}")
  expect game.row_with("First Breath").contains("best:") and not game.session.has_quit()
  game.press(escape + each("y", "Y"))
  expect game.session.has_quit()
}

test "holding Esc after leaving the review keeps the result" {
  var game = Game.on_stage()
  game.finish(_ => none)
  game.press("{escape.repeat(10)}y{escape.repeat(10)}")
  expect game.screen().contains(quit_question) and not game.session.has_quit()
  expect game.row_with("First Breath").contains("best:")
}

test "while a question shows, no other key does anything, and no time passes" {
  var game = each(paused_in_tides(50), in_review(), in_menu_with_a_result())
  game.press(escape)
  (asking, app) = (game.screen(), game.app)
  letters = roster.keys.map(key => "{key}")
  for key in letters + [escape, " ", "\r", "\t", ",", ".", "r", up, down, left, right] {
    game.press(key)
    game.wait(1)
    expect game.screen() == asking and game.app == app and not game.session.has_quit()
  }
}

test "y and n do nothing unless a question shows" {
  var game = Game.after_keys(each("", "\r", "\r "))
  game.wait(3)
  before = game.app
  game.press(each("y", "n"))
  expect game.app == before and not game.session.has_quit()
}

test "y and n do nothing in a review that isn't asking" {
  var game = in_review()
  before = game.app
  game.press(each("y", "n"))
  expect game.app == before
}

test "Esc, y and n do nothing in a window that's too small, and a question waits" {
  var game = each(Game.on_stage(), paused_in_tides(50), in_review(), in_menu_with_a_result())
  game.press(each("", escape))
  before = game.screen()

  game.session.resize(each((79, 24), (80, 23)))
  game.press(each(escape.repeat(10), "{escape}y", "n"))
  expect game.screen().contains("press Ctrl-C to quit") and not game.session.has_quit()
  game.session.resize((80, 24))
  expect game.screen() == before
}

test "Alt with a letter or a digit, other than O, counts as Esc and then that key" {
  key = each("abcdefghijklmnopqrstuvwxyzABCDEFGHIJKLMNPQRSTUVWXYZ0123456789".char_list())
  var together = paused_in_tides(1), apart = paused_in_tides(1)
  together.press("{escape}{key}")
  apart.press(escape)
  apart.press("{key}")
  expect together.app == apart.app
}
