// These tests play the game through its keys and its screen, with no terminal.
import ./chord { Seat }
import ./conductor
import ./fault { Kind, faults_in }
import ./game {
  Game, down, escape, left, piece_question, quit_question, review_question, right, up,
}
import ./hint
import ./paint
import ./repertoire { Piece }
import ./screen { message_row }

test "nothing happens before the start, or during a pause" {
  var game = Game.on_stage()
  game.press("1")
  game.wait(5)
  game.press(" ")
  game.wait(3)
  game.press(each(" ", escape))
  game.press("2")
  game.wait(5)
  expect game.app.performance.now() == 3
  expect game.app.performance.choir.singers.all(singer => singer.is_singing())
}

test "each key cues the singer beside it, and nobody else" {
  key = "{each(roster.keys)}"
  var game = Game.on_stage()
  game.press(" {each(key, key.upper_ascii())}")
  expect game.row_with("[{key}]").contains("breath")
  expect game.app.performance.choir.singers.count(singer => singer.is_singing()) == 11
}

test "Alt with a letter or a digit, other than O, counts as Esc and then that key" {
  key = each("abcdefghijklmnopqrstuvwxyzABCDEFGHIJKLMNPQRSTUVWXYZ0123456789".char_list())
  var together = paused_in_tides(1), apart = paused_in_tides(1)
  together.press("{escape}{key}")
  apart.press(escape)
  apart.press("{key}")
  expect together.app == apart.app
}

test "gauges drain, and show who is covering" {
  var game = Game.on_stage()
  expect game.row_with("Bea").count("▆") == 10
  game.press(" ")
  game.wait(50)
  expect game.row_with("Bea").count("▆") == 8
  game.press("1")
  game.wait(3)
  expect game.row_with("Bea").contains("+2") and not game.row_with("Dara").contains("+")
}

test "the score scrolls toward the singers, and shows where their air will run out" {
  var game = Game.on_stage()
  game.press(" ")
  game.wait(70)
  expect game.row_with("Dara").contains("╭E4┃━━━━━╭F4━")
  game.wait(10)
  expect game.row_with("Dara").contains("╭F4┃━")

  // Bea's 1,000 units last for 207 ticks.
  game.wait(120)
  expect game.row_with("Bea").contains("┃━━━×╌")
  game.wait(7)
  expect game.row_with("Bea").contains("GASP!")
}

test "a window that's too small pauses the piece" {
  var game = Game.on_stage()
  game.press(" ")
  game.session.resize(each((79, 24), (80, 23)))
  expect game.screen().contains("at least 80 by 24")
  game.wait(3)
  game.session.resize((80, 24))
  game.wait(3)
  expect game.app.phase == :waiting and game.app.performance.now() == 0
}

test "a swell is announced above the score" {
  var game = Game.on_stage()
  game.press(" ")
  game.wait(76)
  expect game.row_with("Sopranos").contains("┃  swell to p")
}

test "a fault is counted and explained as it happens, and then the message clears" {
  (keys, tally, message) = each(
    ("123", "1 hole ", "Hole in C5: Ada, Bea, Cleo breathed"),
    ("qe", "1 scramble ", "Scramble on E4: Dara, Fay breathed"),
    ("1qaz", "1 lurch", "Lurch to 83% volume, with 4 singers away"),
  )
  var game = Game.on_stage()
  game.press(" {keys}")
  game.wait(5)
  expect game.row_with("First Breath").contains(tally) and game.screen().contains(message)
  game.wait(30)
  expect game.row_with("First Breath").contains(tally) and not game.screen().contains(message)
}

test "a flawless performance has nothing to look at" {
  var game = Game.on_stage()
  game.finish(conductor.next_cue)
  game.press(down)
  expect game.screen().contains("100% clean") and game.screen().contains("No holes")
}

test "the review steps through every incident" {
  var game = Game.on_stage()
  game.finish(_ => none)
  expect game.row_with("beat 21").contains("Scramble on C5: Ada, Bea gasped")

  incidents = game.app.performance.recording.incidents
  for index, incident in incidents {
    expect game.screen().contains("Fault {index + 1} of {incidents.size}")
    highlighted = ui.highlighted_text(game.frame()).lower_ascii()
    expect highlighted.contains(paint.fault_mark(incident.fault.kind()))
    expect highlighted.contains("{incident.start / 10 + 1}  {incident.fault.kind().name}")
    game.press(down)
  }

  expect game.app.phase == :review(0)
  game.press(up)
  expect game.app.phase == :review(incidents.size - 1)
}

test "late cues leave the review alone, and Enter starts afresh" {
  var game = Game.on_stage()
  start = game.screen()
  game.finish(_ => none)
  game.press("123qweasdzxc ")
  expect game.app.phase == :review(0) and not game.session.has_quit()
  game.press("\r")
  expect game.screen() == start
}

test "a column is marked just if a fault happened in it, at any size" (
  cues: List<Seat?>,
  wider: u8,
  taller: u8,
) {
  columns = 80 + 2 * Int(wider)
  var game = Game.on_stage()
  game.session.resize((columns, 24 + Int(taller) / 8))
  game.finish(performance => if cues.is_empty() {
    none
  } else {
    cues[performance.now() / 3 % cues.size]
  })

  samples = game.app.performance.recording.samples
  faults = samples.map(faults_in)
  width = columns - 12
  for kind in Kind.all {
    label = kind.plural.pad_start(10)
    row = game.screen().lines().first_where(line => line.starts_with(label)) else panic("no row")
    cells = row.pad_end(columns).char_list()
    for column in 0..width {
      start = column * samples.size / width
      shown = faults[start..max((column + 1) * samples.size / width, start + 1)]
      has_fault = shown.any(found => found.any(fault => fault.kind() == kind))
      expect "{cells[11 + column]}" == if has_fault { paint.fault_mark(kind) } else { " " }
    }
  }
}

test "any piece can be chosen, and sung flawlessly by its keys" {
  piece = each(Piece.all)
  var game = Game.after_keys("{down.repeat(Int(piece))}\r")
  expect game.screen().contains(piece.title) and game.screen().contains(piece.hint)
  game.press(" ")
  for _ in 0..piece.score().length() {
    if conductor.next_cue(game.app.performance) is some(seat) { game.press("{roster.keys[seat]}") }
    game.wait(1)
  }

  expect game.row_with(piece.title).ends_with("○ 0 holes  ! 0 scrambles  ▼ 0 lurches")
  expect game.row_with("Seamless").contains("100% clean")
}

test "First Breath's whole hint shows in the smallest window, on the menu and on the stage" {
  var game = Game.after_keys(each("", "\r"))
  expect game.row_with("Three to a note").trim()
    == "Three to a note. Keep going round 1 q a z 2 w s x 3 e d c, one key a second."
}

test "following First Breath's hint is flawless at every tempo" {
  (tempo_key, ticks_per_key, breaths) = each((left, 6, 60), ("", 10, 36), (right, 13, 28))
  var game = Game.after_keys("{tempo_key}\r ")
  for turn in 0..Piece.first_breath.score().length().ceil_div(ticks_per_key) {
    game.press("{hint.key(turn)}")
    game.wait(ticks_per_key)
  }

  expect game.screen().contains("100% clean in {breaths} breaths")
}

test "the tempo sets how many ticks pass in 2.4 seconds" {
  (keys, ticks) = each((left, 15), ("", 24), (right, 32))
  var game = Game.after_keys("{keys}\r ")
  for _ in 0..480 {
    game.session.advance(5ms)
    _ = game.frame()
  }

  expect game.app.performance.now() == ticks
}

test "the menu keeps the best result for each piece and tempo" {
  var game = Game.on_stage()
  game.finish(conductor.next_cue)
  game.press("\r")
  game.finish(_ => none)
  game.press("{escape}y")
  expect game.row_with("First Breath").contains("best: 100%") and game.screen().count("best") == 1
  game.press(right)
  expect not game.screen().contains("best")
}

test "a cleaner result replaces the best, and so does one as clean with fewer breaths" {
  var game = Game.on_stage()
  game.finish(_ => none)
  game.press("{escape}y")
  expect game.row_with("First Breath").ends_with("% clean in 0 breaths")

  game.press("\r 1")  // Ada's lungs are full, so this breath is wasted.
  game.finish(conductor.next_cue)
  breaths = game.app.performance.breaths()
  game.press("{escape}y")
  expect game.row_with("First Breath").ends_with("best: 100% clean in {breaths} breaths")

  game.press("\r")
  game.finish(conductor.next_cue)
  game.press("{escape}y")
  expect game.row_with("First Breath").ends_with("best: 100% clean in {breaths - 1} breaths")
}

test "before the first tick, Esc pauses, then leaves the piece, and then quits" {
  var game = Game.after_keys("\r {escape}")
  expect game.app.phase == :waiting
  game.press(escape)
  expect game.app.phase == :menu and game.app.best.is_empty() and not game.session.has_quit()
  game.press(escape)
  expect game.session.has_quit()
}

test "Esc asks nothing on a stage that was never started" {
  var game = Game.after_keys("\r{escape}")
  expect game.screen() == Game.after_keys("").frame().text() and not game.session.has_quit()
  game.press(escape)
  expect game.session.has_quit()
}

// Sings Tides to this tick, and pauses with Esc.
fn paused_in_tides(tick: Size) -> Game {
  var game = Game.singing(:tides)
  game.wait(tick)
  game.press(escape)
  game
}

// Finishes First Breath at the steady tempo, and then chooses Tides and brisk.
fn in_menu_with_a_result() -> Game {
  var game = Game.on_stage()
  game.finish(_ => none)
  game.press("{escape}y{down}{right}")
  game
}

test "Esc asks before it leaves a piece, and n goes back to the pause" {
  tick = each(1, 50)
  var game = paused_in_tides(tick)
  (paused, choir) = (game.screen(), game.app.performance.choir)
  expect paused.contains("Paused.")

  game.press(escape.repeat(each(1, 9)))
  expect game.screen().contains(piece_question) and game.help() == "y leave   n stay"
  game.press(each("n", "N"))
  game.wait(3)
  expect game.screen() == paused
  expect game.app.performance.now() == tick and game.app.performance.choir == choir

  game.press(" ")
  game.wait(1)
  expect game.app.performance.now() == tick + 1
}

test "y leaves the piece, which sets no result" {
  var game = paused_in_tides(50)
  game.press(escape + each("y", "Y"))
  expect game.screen() == Game.after_keys(down).frame().text()
  expect game.app.best.is_empty() and not game.session.has_quit()
}

test "Esc asks before it quits with a result for any piece and tempo, and n goes back to the menu" {
  var game = in_menu_with_a_result()
  before = game.screen()
  game.press(escape.repeat(each(1, 10)))
  expect game.screen().contains(quit_question) and game.help() == "y quit   n stay"
  game.press(down + each("n", "N"))
  expect game.screen() == before and (game.app.piece, game.app.tempo) == (:tides, :brisk)

  game.press("{up}{left}")
  expect game.row_with("First Breath").contains("best:") and not game.session.has_quit()
  game.press(escape + each("y", "Y"))
  expect game.session.has_quit()
}

// Finishes First Breath with no cues, and selects its third fault.
fn in_review() -> Game {
  var game = Game.on_stage()
  game.finish(_ => none)
  game.press(down.repeat(2))
  game
}

test "Esc asks before it leaves a review, and n goes back to the same fault" {
  var game = in_review()
  (review, app) = (game.screen(), game.app)
  expect review.contains("Fault 3 of 24") and review.contains("58% clean in 0 breaths")

  game.press(escape.repeat(each(1, 10)))
  expect game.message() == review_question and game.help() == "y leave   n stay"
  expect game.screen().lines()[..message_row] == review.lines()[..message_row]
  game.press(each("n", "N"))
  expect game.screen() == review and game.app == app

  game.press(escape + each("y", "Y"))
  expect game.app.phase == :menu and not game.session.has_quit()
  expect game.row_with("First Breath").ends_with("best: 58% clean in 0 breaths")
}

test "an arrow that arrives in two parts keeps the review" {
  var game = in_review()
  review = game.screen()
  game.press(escape)
  game.press("[B")
  expect game.screen().contains(review_question)
  game.press("n")
  expect game.screen() == review
}

test "holding Esc on a stage that was opened by r stops at its review's question" {
  var game = in_review()
  review = game.screen()
  game.press("r{escape.repeat(10)}")
  expect game.screen().contains(review_question)
  game.press("n")
  expect game.screen() == review
}

test "Esc asks in the review of a rehearsal, and of a flawless performance" {
  var rehearsed = in_review(), flawless = Game.on_stage()
  rehearsed.press("r ")
  rehearsed.finish(_ => none)
  flawless.finish(conductor.next_cue)
  expect rehearsed.screen().contains("Rehearsal") and flawless.screen().contains("100% clean")

  var game = each(rehearsed, flawless)
  review = game.screen()
  game.press(escape)
  expect game.screen().contains(review_question)
  game.press("n")
  expect game.screen() == review
}

test "the review's question has its row to itself, under a full page of faults" {
  var game = in_review()
  game.session.resize(each((80, 24), (200, 40)))
  review = game.screen().lines().map(line => "{line}")
  row = review.size - 2
  expect review[row].contains("beat")
  game.press(escape)
  expect game.screen().lines()[row].trim() == review_question
}

test "while a question shows, no other key does anything, and no time passes" {
  var game = each(paused_in_tides(50), in_review(), in_menu_with_a_result())
  game.press(escape)
  (asking, app) = (game.screen(), game.app)
  letters = roster.keys.map(key => "{key}")
  for key in letters + [escape, " ", "\r", "\t", ",", ".", "r", up, down, left, right] {
    game.press(key)
    game.wait(1)
    expect game.screen() == asking and game.app == app and not game.session.has_quit()
  }
}

test "y and n do nothing unless a question shows" {
  var game = Game.after_keys(each("", "\r", "\r "))
  game.wait(3)
  before = game.app
  game.press(each("y", "n"))
  expect game.app == before and not game.session.has_quit()
}

test "y and n do nothing in a review that isn't asking" {
  var game = in_review()
  before = game.app
  game.press(each("y", "n"))
  expect game.app == before
}

test "holding Esc after leaving the review keeps the result" {
  var game = Game.on_stage()
  game.finish(_ => none)
  game.press("{escape.repeat(10)}y{escape.repeat(10)}")
  expect game.screen().contains(quit_question) and not game.session.has_quit()
  expect game.row_with("First Breath").contains("best:")
}

type Action = press(u8) | wait | finish | resize(u8, u8)

test "no keys or window sizes can crash the game" (actions: List<Action>) {
  var game = Game.after_keys("")
  for action in actions {
    if game.session.has_quit() { game = Game.after_keys("") }
    match action {
      :press(choice) => {
        events = game.session.active_events()
        game.session.send_event(events[choice % events.size])
      }
      :wait => game.wait(1)
      :finish => game.finish(_ => none)
      :resize(columns, rows) => game.session.resize((Int(columns), Int(rows)))
    }

    _ = game.frame()
  }
}

test "the verdict owns up to a single hole" {
  var game = Game.after_keys("\r 123")
  game.finish(conductor.next_cue)
  expect game.screen().contains("1 hole ") and game.screen().contains("the chord broke")
}

test "the arrows go round the pieces and tempos, and the menu highlights the choice" {
  (keys, piece, tempo) = each(
    ("", "First Breath", "steady"),
    ("{down}{right}", "Tides", "brisk"),
    ("{up}{left}", "The Endless Chord", "slow"),
    ("{up}{down}{left}{left}", "First Breath", "brisk"),
  )
  var game = Game.after_keys(keys)
  highlighted = ui.highlighted_text(game.frame())
  expect highlighted.lines().map(line => line.trim()) == [piece, tempo]
}

test "Space or Enter takes the stage, and either starts the singing" {
  expect Game.after_keys(each(" ", "\r") + each(" ", "\r")).app.phase == :singing
}

test "left and right step through the review too" {
  var game = Game.on_stage()
  game.finish(_ => none)
  game.press("{right}{right}{left}")
  expect game.app.phase == :review(1)
}

test "Esc, y and n do nothing in a window that's too small, and a question waits" {
  var game = each(Game.on_stage(), paused_in_tides(50), in_review(), in_menu_with_a_result())
  game.press(each("", escape))
  before = game.screen()

  game.session.resize(each((79, 24), (80, 23)))
  game.press(each(escape.repeat(10), "{escape}y", "n"))
  expect game.screen().contains("press Ctrl-C to quit") and not game.session.has_quit()
  game.session.resize((80, 24))
  expect game.screen() == before
}

test "a result goes to the piece and tempo that were sung, whatever is chosen along the way" {
  var game = Game.after_keys("\r{down}{right} {down}{right} {down}{right}")
  game.app.select_piece(1)
  game.app.select_tempo(1)
  game.finish(_ => none)
  expect game.app.best.keys() == [(:first_breath, :steady)]
}
