// These tests look back and rehearse, through the game's keys and its screen.
import extra/term_ui as ui
import ./app { App, Move }
import ./chord { Seat }
import ./fault { Kind }
import ./game { Game, ada, bea, cleo, down, escape, left, piece_question, right }
import ./hint
import ./performance { Performance, Signal }
import ./repertoire { Piece }

const rehearsal_message = "Singing on from here will be a rehearsal, and sets no best result."

fn by_hint(performance: Performance) -> Seat? { hint.next_cue(performance, ticks_per_key: 10) }

fn Game.says_rehearsal(edit self) -> Bool { @screen().contains("Rehearsal") }

fn Game.expect_best(edit self, title: Str, best: Str) {
  @press("{escape}y")
  expect @row_with(title).ends_with("best: {best}")
}

test "looking back and coming forward again is just a pause" {
  var game = Game.singing(:first_breath)
  game.skip(120, by_hint)
  game.press("1 ")
  (paused, app) = (game.screen(), game.app)
  expect game.row_with("Ada").contains("breath")

  keys = [left, left, ",", right, right, right, right]
  for index, tick in [110, 100, 99, 100, 110, 120, 120] {
    game.press(keys[index])
    expect game.tick_shown() == tick and game.screen().contains("beat {tick / 10 + 1} ┃")
  }

  expect game.screen() == paused and game.app == app
  game.finish(by_hint)
  expect not game.says_rehearsal()
  game.expect_best("First Breath", "100% clean in 36 breaths")
}

test "each key moves to the next beat or tick, and stops at tick 0 and at the furthest" {
  (keys, tick) = each(
    (left, 50),
    (",", 54),
    ("{left}{left}", 40),
    ("{left},{left}", 40),
    ("{left}{left}.{left}", 40),
    ("{left}{left}.{right}", 50),
    ("{left}{right}", 55),
    (",..", 55),
    ("{left.repeat(7)},.", 1),
  )
  var game = Game.singing(:tides)
  game.skip(55, _ => none)
  game.press(" {keys}")
  expect game.tick_shown() == tick
}

test "an earlier tick is drawn as it was then, and no singer's key or time changes it" {
  set_time_limit(120s)
  var game = Game.singing(:parting_ways, columns: 160)
  var stages = List<Text>()
  for _ in 0..200 {
    stages.push(game.above_message())
    game.wait(1)
  }

  game.press(" ")
  for stage in reverse stages {
    game.press(",123qweasdzxc")
    game.wait(1)
    expect game.above_message() == stage
  }
}

test "the key help offers to look back once there's a tick to look at" {
  var game = Game.on_stage()
  expect game.help() == "Space sing   Esc menu"
  game.press(" ")
  game.wait(1)
  expect game.help() == "123 qwe asd zxc cue a breath   b bring in   Space pause"
  game.press(" ")
  expect game.help() == "Space sing   ←→ look by beats   , . by ticks   Esc menu"
  game.press(",")
  expect game.help() == "Space rehearse from here   ←→ look by beats   , . by ticks   Esc menu"
}

test "the keys for looking back do nothing while singing" {
  var game = Game.singing(:tides)
  game.wait(15)
  before = game.app
  game.press(each(left, right, ",", ".", "r"))
  expect game.app == before
}

test "the next piece doesn't open at the tick where the last was left" {
  var game = Game.singing(:first_breath)
  game.wait(15)
  game.press(" {left}{escape}y\r")
  expect game.app == Game.on_stage().app
}

test "Esc asks at any tick, and a rehearsal sets no first result" {
  var game = Game.singing(:tides)
  game.wait(55)
  game.press(" {left.repeat(10)}")
  first_beat = game.screen()
  expect game.above_message() == Game.after_keys("{down}\r").above_message()
    and first_beat.contains("beat 1 ┃")

  game.press("{escape.repeat(10)}{right}")
  expect game.screen().contains(piece_question) and game.tick_shown() == 0
  game.press("n")
  expect game.screen() == first_beat
  game.press(right.repeat(5))
  expect game.tick_shown() == 50
  game.press(right)
  expect game.tick_shown() == 55

  game.press(", ")
  game.finish(_ => none)
  expect game.says_rehearsal() and game.screen().contains("% clean")
  game.press("{escape}y")
  expect not game.screen().contains("best")
  game.press(escape)
  expect game.session.has_quit()
}

test "Space or Enter at an earlier tick starts a rehearsal, at the same tempo" {
  var game = Game.after_keys("{right}\r ")
  game.wait(25)
  game.press("1 {left}{left}")
  expect game.screen().contains(rehearsal_message) and not game.says_rehearsal()

  game.press(each(" ", "\r"))
  expect game.says_rehearsal() and game.app.tempo == :brisk
  game.wait(3)
  game.press(" {right}")
  expect game.tick_shown() == 13 and game.app.performance.breaths() == 0
  expect game.says_rehearsal() and game.screen().contains("Paused.")
}

test "going back to tick 0 is still a rehearsal, and Esc still asks" {
  var game = Game.singing(:first_breath)
  game.wait(1)
  game.press(" , {escape.repeat(10)}")
  expect game.says_rehearsal() and game.screen().contains(piece_question)
  game.press("n")
  game.finish(by_hint)
  expect game.says_rehearsal() and game.screen().contains("100% clean") and game.app.best.is_empty()
}

test "a breath carries on across the join, and its fault counts once" {
  var game = Game.after_keys("\r 123"), unbroken = Game.after_keys("\r 123")
  game.wait(20)
  game.press(" {left}{left}..... ")
  game.finish(by_hint)
  unbroken.skip(5, _ => none)
  unbroken.finish(by_hint)
  expect game.screen().contains("○ 1 hole ")
  expect game.screen().replace("Rehearsal", "         ") == unbroken.screen()
}

test "all of a rehearsal's stage fits in the smallest window, and a smaller one ignores the keys" {
  var game = Game.singing(:endless_chord)
  game.skip(1, _ => none)
  game.press(" , ")
  game.skip(915, _ => none)
  game.press(" {left}{left}")

  screen = game.screen()
  counts = Kind.all.map(kind => game.app.shown().recording.count(kind))
  expect screen.lines()[0]
    == " The Endless Chord  97%  Rehearsal  ○ {counts[0]} holes  ! {counts[1]} scrambles  ▼ {counts[2]} lurches"
  expect screen.contains("beat 91 ┃") and game.message() == rehearsal_message
  expect game.help().ends_with("Esc menu")

  game.session.resize((79, 24))
  game.press(each(left, right, ",", ".", " "))
  game.session.resize((80, 24))
  expect game.screen() == screen and game.tick_shown() == 900
}

// The review of Parting Ways, sung with one cue, for Ada at tick 150.
fn after_one_cue() -> Game {
  var game = Game.singing(:parting_ways, columns: 160)
  game.finish(performance => if performance.now() == 150 { ada } else { none })
  expect game.screen().contains("30% clean in 1 breath ")
  expect game.screen().contains("Fault 1 of 83")
  game
}

fn Game.tallies(edit self) -> Text {
  "○{@row_with(@app.piece.title).cut_text("○").1 else panic("no tallies")}"
}

test "r opens the stage four beats before the fault, and Esc returns with no question" {
  var game = after_one_cue()
  (review, app) = (game.screen(), game.app)
  expect ui.highlighted_text(game.frame()).contains("beat 17")

  game.press("r")
  expect game.screen().contains("beat 13 ┃") and game.tick_shown() == 120
  expect game.tallies() == "○ 0 holes  ! 0 scrambles  ▼ 0 lurches"
  expect (game.air(ada), game.air(bea), game.air(cleo)) == (380, 280, 480)
  for (seat, tick) in [(ada, 179), (bea, 167), (cleo, 187)] { game.expect_gasp(seat, tick) }
  expect game.marks('v') == [(ada, 150)]
  expect game.above_message().replace("Ivo", "").replace("Lev", "").replace("divide", "").count("v")
    == 1
  expect game.help().ends_with("Esc review") and not game.says_rehearsal()

  game.press(right.repeat(3))
  before_cue = game.screen()
  expect not game.row_with("Ada").contains("breath") and game.air(ada) == 200
  game.expect_gasp(bea, 167)
  game.press(".")
  expect game.row_with("Ada").contains("breath") and game.marks('v').is_empty()
  game.expect_gasp(bea, 160)
  game.press(left)
  expect game.screen() == before_cue and game.tick_shown() == 150

  game.press(escape)
  expect game.screen() == review and game.app == app
}

test "a gasp and its cover carry on into a rehearsal, whose review can be rehearsed too" {
  var game = after_one_cue()
  incidents = game.app.performance.recording.incidents
  game.press("r{right.repeat(4)}.....")
  expect game.tick_shown() == 165 and game.row_with("Bea").contains("GASP!")
  expect game.row_with("Ada").contains("+3") and game.row_with("Cleo").contains("+3")
  expect game.tallies() == "○ 0 holes  ! 1 scramble  ▼ 1 lurch"

  game.press(" 2")
  game.finish(_ => none)
  expect game.says_rehearsal() and game.screen().contains("30% clean in 1 breath ")
  expect game.app.performance.recording.incidents == incidents

  game.press("r{right.repeat(3)}")
  expect game.tick_shown() == 150 and game.says_rehearsal()
  game.finish(_ => none)
  expect game.says_rehearsal() and game.screen().contains("36% clean in 0 breaths")
  expect game.tallies() == "○ 20 holes  ! 53 scrambles  ▼ 12 lurches"
  game.expect_best("Parting Ways", "30% clean in 1 breath")
}

test "a flawless rehearsal leaves the best alone, and a fresh performance after it sets one" {
  var game = Game.singing(:first_breath)
  game.skip(100, by_hint)
  game.press("1qaz")
  game.wait(1)
  game.finish(by_hint)
  expect game.screen().contains("85% clean in 38 breaths")

  game.press("r")
  expect game.tick_shown() == 60
  game.finish(by_hint)
  expect game.says_rehearsal() and game.screen().contains("100% clean in 36 breaths")
  expect game.app.best.values().map(best => best.summary()) == ["85% clean in 38 breaths"]

  game.press("\r")
  expect game.screen() == Game.on_stage().screen()
  game.finish(by_hint)
  expect not game.says_rehearsal()
  game.expect_best("First Breath", "100% clean in 36 breaths")
}

test "leaving a rehearsal returns to its review as it was, and asks if a tick has been sung" {
  var game = after_one_cue()
  game.press(down.repeat(2))
  (review, app) = (game.screen(), game.app)
  expect review.contains("Fault 3 of 83") and ui.highlighted_text(game.frame()).contains("beat 19")

  game.press("R")
  expect game.tick_shown() == 140
  game.press(" 2")
  ticks = each(0, 10)
  game.wait(ticks)
  game.press(escape.repeat(2))
  expect game.screen().contains(piece_question) == (ticks > 0)
  game.press("y")
  expect game.screen() == review and game.app == app and not game.says_rehearsal()
}

test "a finished piece can be looked through from tick 0 to its last tick" {
  var game = Game.singing(:first_breath)
  game.skip(20, _ => none)
  game.press("123")
  game.finish(_ => none)
  expect ui.highlighted_text(game.frame()).contains("beat  3")

  game.press("r")
  start = game.screen()
  game.press("{left},")
  expect game.tick_shown() == 0 and game.screen() == start

  game.press("{right.repeat(40)}.")
  expect game.tick_shown() == 359 and game.screen().contains("beat 36 ┃")
  expect game.screen().contains(rehearsal_message)
  game.press(" ")
  game.wait(1)
  expect game.says_rehearsal() and game.screen().contains("65% clean in 3 breaths")
}

test "r opens at tick 0 after a flawless performance" {
  var game = Game.on_stage()
  game.finish(by_hint)
  expect game.help() == "↑↓ look at each fault   r rehearse   Enter sing it again   Esc menu"
  game.press("r")
  expect game.app.is_in(:paused) and game.tick_shown() == 0
}

test "a fresh performance from a review leads back to the menu" {
  var game = after_one_cue()
  game.press("r{escape}\r")
  expect game.help() == "Space sing   Esc menu"
  game.press(escape)
  expect game.app.is_in(:menu)
}

test "r works only in a review that shows, and the keys for ticks only in a pause" {
  (keys, columns, pressed) =
    each(("{escape}y", 80, "r,."), ("r", 80, "r"), ("", 80, ",."), ("", 79, "r"))
  var game = after_one_cue()
  game.press(keys)
  before = game.app
  game.session.resize((columns, 24))
  game.press(pressed)
  expect game.app == before
}

// Every cue that a player has typed, whether or not it did anything.
data Typed { tick: Int, signal: Signal }

// Types these keys at their ticks, and pauses at `end` or reaches the review, without going back.
fn unbroken(piece: Piece, typed: [Typed], end: Int) -> Game {
  var game = Game.singing(piece)
  for tick in 0..=end {
    for key in typed {
      if key.tick == tick { game.app.cue(key.signal) }
    }

    if tick < end { game.app.tick() }
  }

  game.app.pause()
  game
}

// Expects the same screen, apart from the label, each v, the message and the key help.
fn Game.expect_same_as(edit self, take other: Game) {
  expected = other.above_message().char_list()
  drawn = @above_message().replace("Rehearsal", "         ").char_list()
  expect drawn.size == expected.size
  for at, glyph in drawn {
    expect glyph == expected[at] or (glyph == 'v' and expected[at] != '×')
  }

  (shown, straight) = (@app.shown(), other.app.performance)
  expect shown.choir == straight.choir and shown.recording == straight.recording
  expect shown.breaths() == straight.breaths()
}

// The player sings, pausing just after their last cue, and then looks about. Each cue has the ticks
// to wait before it.
data Retake { cues: List<(u8, Signal)>, beats_back: u8, moves: List<Move> }

table key_for(move: Move) -> Str {
  :beat_back => left
  :tick_back => ","
  :tick_on   => "."
  :beat_on   => right
}

test "however often they go back, it's one unbroken performance with the kept cues" (
  piece: Piece,
  retakes: List<Retake>,
) {
  set_time_limit(120s)
  length = piece.score().length()
  var game = Game.after_keys("{down.repeat(Int(piece))}\r")
  var typed = List<Typed>(), now = 0, is_rehearsal = false, has_result = false
  for retake in retakes.first_items(5) {
    game.press(" ")
    for (wait, signal) in retake.cues {
      gap = wait % if signal == :bring_in { 16 } else { 64 }  // So a b often falls in a breath.
      game.skip(gap, _ => none)
      now = min(now + gap, length)
      if now == length { break }
      game.app.cue(signal)
      typed.push(Typed { tick: now, signal })
    }

    furthest = now
    if furthest == length {
      game.expect_same_as(unbroken(piece, typed, length))
      has_result = has_result or not is_rehearsal
      fault_beat = (game.app.performance.recording.incidents.first()?.start else 0) / 10 + 1
      now = if fault_beat > 4 { (fault_beat - 5) * 10 } else { 0 }
      game.press("r")
    } else {
      game.press(" ")
    }

    for move in List.filled(retake.beats_back % 4, Move.beat_back) + retake.moves.first_items(5) {
      game.press(key_for(move))
      loop {
        next = if move is :beat_back | :tick_back { now - 1 } else { now + 1 }
        if next < 0 or next > furthest or next == length { break }
        now = next
        if now % 10 == 0 or move is :tick_back | :tick_on { break }
      }
    }

    expect game.says_rehearsal() == is_rehearsal and game.app.best.is_empty() != has_result
    if now < furthest {
      typed.retain(key => key.tick < now)
      is_rehearsal = true
    }

    game.expect_same_as(unbroken(piece, typed, now))
  }

  best = game.app.best
  game.finish(_ => none)
  game.expect_same_as(unbroken(piece, typed, length))
  expect game.says_rehearsal() == is_rehearsal and (game.app.best == best) == is_rehearsal
}
