// These tests play the game through its keys and its screen, with no terminal.
const escape = "\x1b"

data Game { app: App, session: ui.Session }

fn Game.on_stage() -> Game {
  var game = Game { app: App.new(), session: ui.Session.new((80, 24)) }
  _ = game.screen()
  game
}

fn Game.screen(edit self) -> Text {
  @session.render((edit provider) => with ui.View = edit provider { show(edit @app) }).text()
}

fn Game.row_with(edit self, text: Str) -> Text {
  screen = @screen()
  screen.lines().first_where(line => line.contains(text)) else panic("no {text} in {screen}")
}

fn Game.press(edit self, keys: Str) {
  @session.send_keys(keys, uses_alt: false)
  _ = @screen()
}

fn Game.wait(edit self, ticks: Size) {
  for _ in 0..ticks {
    @session.advance(100ms)
    _ = @screen()
  }
}

test "nothing happens before the start, or during a pause" {
  var game = Game.on_stage()
  game.press("1")
  game.wait(5)
  game.press(" ")
  game.wait(3)
  game.press(each(" ", escape))
  game.press("2")
  game.wait(5)
  expect game.app.performance.now() == 3
  expect game.app.performance.choir.singers.all(singer => singer.is_singing())
}

test "each key cues the singer beside it, and nobody else" {
  key = "{each(roster.keys)}"
  var game = Game.on_stage()
  game.press(" {each(key, key.upper_ascii())}")
  expect game.row_with("[{key}]").contains("breath")
  expect game.app.performance.choir.singers.count(singer => singer.is_singing()) == 11
}

test "gauges drain, and show who is covering" {
  var game = Game.on_stage()
  expect game.row_with("Bea").count("▆") == 10
  game.press(" ")
  game.wait(50)
  expect game.row_with("Bea").count("▆") == 8
  game.press("1")
  game.wait(3)
  expect game.row_with("Bea").contains("+2") and not game.row_with("Dara").contains("+")
}

test "the score scrolls toward the singers, and shows where their air will run out" {
  var game = Game.on_stage()
  game.press(" ")
  game.wait(70)
  expect game.row_with("Dara").contains("╭E4┃━━━━━╭F4━")
  game.wait(10)
  expect game.row_with("Dara").contains("╭F4┃━")

  // Bea's 1,000 units last for 207 ticks.
  game.wait(120)
  expect game.row_with("Bea").contains("┃━━━×╌")
  game.wait(7)
  expect game.row_with("Bea").contains("GASP!")
}

test "a window that's too small pauses the piece" {
  var game = Game.on_stage()
  game.press(" ")
  game.session.resize(each((79, 24), (80, 23)))
  expect game.screen().contains("at least 80 by 24")
  game.wait(3)
  game.session.resize((80, 24))
  game.wait(3)
  expect game.app.phase == :waiting and game.app.performance.now() == 0
}

test "a swell is announced above the score" {
  var game = Game.on_stage()
  game.press(" ")
  game.wait(76)
  expect game.row_with("Sopranos").contains("┃  swell to p")
}

test "a fault is counted and explained as it happens, and then the message clears" {
  (keys, tally, message) = each(
    ("123", "1 hole ", "Hole in C5: Ada, Bea, Cleo breathed"),
    ("qe", "1 scramble ", "Scramble on E4: Dara, Fay breathed"),
    ("1qaz", "1 lurch", "Lurch to 83% volume, with 4 singers away"),
  )
  var game = Game.on_stage()
  game.press(" {keys}")
  game.wait(5)
  expect game.row_with("First Breath").contains(tally) and game.screen().contains(message)
  game.wait(30)
  expect game.row_with("First Breath").contains(tally) and not game.screen().contains(message)
}
