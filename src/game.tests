// Lets a test play the game through its keys and its screen, with no terminal.
import extra/term_ui as ui
import extra/tui { Frame }
import ./app { App }
import ./chord { Seat, seats }
import ./forecast
import ./performance { Performance }
import ./repertoire { Piece }
import ./screen { Screen, message_row }
import ./view

pub const escape = "\x1b"
pub const up = "\x1b[A"
pub const down = "\x1b[B"
pub const right = "\x1b[C"
pub const left = "\x1b[D"

// The seats of the singers whom the tests name.
pub const ada = 0
pub const bea = 1
pub const cleo = 2
pub const dara = 3

pub const piece_question = "Leave this piece?"
pub const review_question = "Leave this review?"
pub const quit_question = "Quit, and lose your best results?"

pub data Game { app: App, session: ui.Session }

pub fn Game.after_keys(keys: Str) -> Game {
  var game = Game { app: App.new(), session: ui.Session.new((80, 24)) }
  game.press(keys)
  game
}

pub fn Game.on_stage() -> Game { Game.after_keys("\r") }

pub fn Game.singing(piece: Piece, columns: Int = 80, rows: Int = 24) -> Game {
  var game = Game.after_keys("{down.repeat(Int(piece))}\r ")
  game.session.resize((columns, rows))
  game
}

// Starts the piece, and types each of these keys at its tick.
pub fn Game.played(piece: Piece, keys: [(Size, Str)], columns: Int = 80) -> Game {
  var game = Game.singing(piece, columns)
  for (tick, typed) in keys {
    game.sing_to(tick)
    game.press(typed)
  }

  game
}

pub fn Game.frame(edit self) -> Frame {
  @session.render((edit provider) => with ui.View = edit provider { view.show(edit @app) })
}

pub fn Game.screen(edit self) -> Text { @frame().text() }

pub fn Game.row_with(edit self, text: Str) -> Text {
  screen = @screen()
  screen.lines().first_where(line => line.contains(text)) else panic("no {text} in {screen}")
}

pub fn Game.message(edit self) -> Text { @screen().lines()[message_row].trim() }

pub fn Game.help(edit self) -> Text { @screen().lines()[message_row + 1].trim() }

// The screen without its message and key help.
pub fn Game.above_message(edit self) -> Text { @screen().lines()[..message_row].join("\n") }

pub fn Game.tick_shown(self) -> Size { @app.shown().now() }

pub fn Game.air(self, seat: Seat) -> Int { @app.shown().choir.singers[seat].air }

// Each place where the lanes have this glyph, as its singer and the first tick of its column.
pub fn Game.marks(edit self, glyph: Char) -> List<(Int, Int)> {
  screen = Screen.of(@frame())
  var marks = List<(Int, Int)>()
  for seat in seats {
    for column, drawn in screen.lane(seat).char_list() {
      if drawn == glyph { marks.push((seat, 2 * (@tick_shown() / 2 + column))) }
    }
  }

  marks
}

// Expects the singer's next gasp at this tick and their × in its column, or else neither.
pub fn Game.expect_gasp(edit self, seat: Seat, tick: Int?) {
  expect forecast.next_gasps(@app.shown())[seat] == tick
  expect @marks('×').first_where(mark => mark.0 == seat).map(mark => mark.1)
    == tick.map(at => at / 2 * 2)
}

pub fn Game.press(edit self, keys: Str) {
  @session.send_keys(keys, uses_alt: false)
  _ = @screen()
}

pub fn Game.wait(edit self, ticks: Size) {
  for _ in 0..ticks {
    @session.advance(@app.tempo.tick)
    _ = @screen()
  }
}

// Sings for this many ticks, or to the end of the piece, without drawing it.
pub fn Game.skip(edit self, ticks: Size, player: fn(Performance) -> Seat?) {
  for _ in 0..ticks {
    if @app.phase != :singing { return }
    if player(@app.performance) is some(seat) { @app.cue(:breathe(seat)) }
    @app.tick()
  }
}

pub fn Game.sing_to(edit self, tick: Size) { @skip(tick - @tick_shown(), _ => none) }

// Sings the rest of the piece without drawing it.
pub fn Game.finish(edit self, player: fn(Performance) -> Seat?) {
  @app.resume()
  @skip(@app.performance.score.length(), player)
  _ = @screen()
}
