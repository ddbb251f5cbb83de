// These tests run the real main on a fake terminal. Time is simulated, so waiting takes no time.
import sockets { FakeSignals }
import system { FakeEnv, FakeLog, FakeStdin, FakeStdout }
import unix { FakeTerminal }
import extra/tui
import ./game { Game, down, escape, left, piece_question, quit_question, review_question }
import ./repertoire { Piece }

with Env = FakeEnv.new(),
  Log = FakeLog.new(),
  Signals = FakeSignals.new(),
  Stdin = FakeStdin { input: [], stays_open: true },
  Stdout, Console = FakeStdout.new(),
  Terminal = FakeTerminal.new()

test "Esc quits, and the terminal is put back" {
  // If the Esc were lost, the program would rightly keep running.
  run_as_written()
  Stdin.after(2s, "\x1b")
  expect main() == 0 and Terminal.mode is :normal
  expect Stdout.out.contains("First Breath")
}

test "Ctrl-C isn't a success" {
  run_as_written()
  Stdin.after(1s, "\x03")
  expect main() == 130
}

test "the terminal is put back after SIGTERM" {
  run_as_written()  // If the signal were lost, the program would rightly keep running.
  Signals.after(1s, :term)
  _ = main()
  expect Terminal.mode is :normal and Signals.exit_signal == :term
}

test "it says so if there's no terminal" {
  Terminal.attached = false
  expect main() == 1 and Log.lines.any(line => line.contains("can't use the terminal"))
}

test "a cue just after Esc doesn't swallow the Esc" {
  run_as_written()
  Stdin.after(1s, "\x1bq")
  Stdin.after(2s, "\x03")
  expect main() == 0
}

// What the terminal showed just before the program last left its alternate screen.
fn last_screen() -> Text {
  var pane = tui.Pane.new(80, 24, 0)
  visits = Stdout.out.utf8_lossy().split_text("\x1b[?1049l").map(output => "{output}")
  _ = pane.push(visits[visits.size - 2])
  pane.frame(0).text()
}

// Sings First Breath to its end, and then holds Esc.
fn reach_review_question() {
  Stdin.after(1s, "\r ")
  Stdin.after(39s, "\x1b".repeat(10))
}

fn reach_quit_question() {
  reach_review_question()
  Stdin.after(40s, "y" + "\x1b".repeat(10))
}

test "y quits with status 0" {
  run_as_written()
  reach_quit_question()
  Stdin.after(41s, "y")
  expect main() == 0 and Terminal.mode is :normal
  expect last_screen().contains(quit_question)
}

test "Ctrl-C doesn't wait for an answer" {
  run_as_written()
  reach_quit_question()
  Stdin.after(41s, "\x03")
  expect main() == 130 and last_screen().contains(quit_question)
}

test "Ctrl-C doesn't wait for an answer in the review" {
  run_as_written()
  reach_review_question()
  Stdin.after(41s, "\x03")
  expect main() == 130 and last_screen().contains(review_question)
}

test "a signal doesn't wait for an answer" {
  run_as_written()
  Stdin.after(1s, "\r ")
  Stdin.after(2s, "\x1b\x1b")
  Signals.after(5s, :term)
  _ = main()
  expect Signals.exit_signal == :term and last_screen().contains(piece_question)
}

test "Ctrl-C quits from a window that's too small, where Esc doesn't" {
  run_as_written()
  Terminal.columns = 79
  Stdin.after(1s, "\x1b")
  Stdin.after(2s, "\x03")
  expect main() == 130 and last_screen().contains("press Ctrl-C to quit")
}

const ctrl_z = "\x1a"

// The fake terminal comes back from each of these at once, as though fg had been typed.
fn times_suspended() -> Int {
  Terminal.set_input_mode.calls.count(call => call.args.mode is :stopped)
}

// In First Breath, cues Ada at tick 50 and presses Ctrl-Z at tick 56.
fn suspend_during_a_breath() {
  Stdin.after(1s, "\r ")
  Stdin.after(6050ms, "1")
  Stdin.after(6650ms, ctrl_z)
}

test "after Ctrl-Z and fg, the piece is paused at that tick, and nobody else has been cued" {
  run_as_written()
  suspend_during_a_breath()
  Stdin.after(10s, "\x03")
  var app = App.new()
  _ = run_on_screen(edit app)
  expect times_suspended() == 1 and app.performance.now() == 56

  ada = app.performance.choir.singers[0]
  expect last_screen().contains("Paused.") and app.performance.breaths() == 1
  expect ada.is_breathing() and ada.air == 998
}

test "Space sings on after Ctrl-Z and fg, and the piece still sets a best result" {
  run_as_written()
  suspend_during_a_breath()
  Stdin.after(10s, " ")
  Stdin.after(10650ms, "\x03")
  var game = Game.after_keys("")
  _ = run_on_screen(edit game.app)
  expect game.tick_shown() == 62 and game.air(0) == 1100

  game.finish(_ => none)
  expect not game.app.performance.is_rehearsal and game.app.best.has((:first_breath, :steady))
}

test "after Ctrl-Z and fg, a rehearsal is paused, and still leads back to its review" {
  run_as_written()
  var game = Game.singing(:first_breath)
  game.finish(_ => none)
  game.press(down.repeat(2))
  review = game.screen()
  expect review.contains("Fault 3 of 24")

  game.press("r ")
  game.sing_to(184)
  Stdin.after(10ms, ctrl_z)
  Stdin.after(5s, "\x03")
  _ = run_on_screen(edit game.app)
  expect times_suspended() == 1 and game.tick_shown() == 184 and last_screen() == game.screen()
  expect game.screen().contains("Rehearsal") and game.screen().contains("beat 19 ┃")
  expect game.message() == "Paused." and game.help().ends_with("Esc review")

  game.press(escape)
  expect game.message() == piece_question
  game.press("y")
  expect game.screen() == review
}

// Runs the real program on from this game, suspends it, and leaves it alone for a while after fg.
// It has to be just as they left it, but paused as by Space if the choir was singing.
fn expect_to_wait_for_player(take game: Game) {
  var app = copy game.app
  Stdin.after(10ms, ctrl_z)
  Stdin.after(5s, "\x03")
  _ = run_on_screen(edit app)

  if game.app.phase == :singing { game.press(" ") }
  expect times_suspended() == 1 and (app.phase, app.question) == (game.app.phase, game.app.question)
  expect app == game.app and last_screen() == game.screen()
}

test "Ctrl-Z suspends every other screen, and fg shows it as it was" {
  run_as_written()
  (ticks, keys, text) = each(
    (0, "{escape}{escape}", "Tempo"),
    (56, " {left}", "Singing on from here"),
    (56, "{escape}{escape}", piece_question),
    (360, "{down}{down}", "Fault 3 of 24"),
    (360, escape, review_question),
    (360, "{escape}y{escape}", quit_question),
  )
  var game = Game.singing(:first_breath)
  game.skip(ticks, _ => none)
  game.press(keys)
  expect game.screen().contains(text)
  expect_to_wait_for_player(game)
}

test "Ctrl-Z suspends a window that's too small" {
  run_as_written()
  Terminal.columns = 79
  Stdin.after(1s, ctrl_z)
  Stdin.after(5s, "\x03")
  expect main() == 130 and times_suspended() == 1 and last_screen().contains("at least 80 by 24")
}

type Choices = List<u8> where it.size <= 12

// Sings some or all of a piece, and then presses whichever keys each screen listens for.
test "wherever the game is suspended, nothing moves until the player's next key" (
  piece: Piece,
  ticks: u16,
  choices: Choices,
) {
  set_time_limit(120s)
  run_as_written()
  var game = Game.singing(piece)
  game.skip(ticks % 1000, _ => none)
  for choice in choices {
    _ = game.frame()
    events = game.session.active_events()
    game.session.send_event(events[choice % events.size])
  }

  _ = game.frame()
  if game.session.has_quit() { game = Game.after_keys("") }
  expect_to_wait_for_player(game)
}
