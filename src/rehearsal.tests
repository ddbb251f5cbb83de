// These tests look back and rehearse, through the game's keys and its screen.
import ./chord { Seat }
import ./game { Game, escape, left, right }
import ./performance { Performance }

const hint_order: [Seat; 12] = [0, 3, 6, 9, 1, 4, 7, 10, 2, 5, 8, 11]

// First Breath's order of keys, one every 10 ticks from tick 0.
fn by_hint(performance: Performance) -> Seat? {
  now = performance.now()
  if now % 10 == 0 { hint_order[now / 10 % 12] } else { none }
}

fn Game.tick_shown(self) -> Size { @app.shown().now() }

// The screen without its message and key help.
fn Game.stage(edit self) -> Text { @screen().lines()[..22].join("\n") }

fn Game.expect_best(edit self, title: Str, best: Str) {
  @press(escape)
  expect @row_with(title).ends_with("best: {best}")
}

test "looking back and coming forward again is just a pause" {
  var game = Game.singing(:first_breath)
  game.skip(120, by_hint)
  game.press("1 ")
  (paused, app) = (game.screen(), game.app)
  expect game.row_with("Ada").contains("breath")

  keys = [left, left, ",", right, right, right, right]
  for index, tick in [110, 100, 99, 100, 110, 120, 120] {
    game.press(keys[index])
    expect game.tick_shown() == tick and game.screen().contains("beat {tick / 10 + 1} ┃")
  }

  expect game.screen() == paused and game.app == app
  game.finish(by_hint)
  game.expect_best("First Breath", "100% clean in 36 breaths")
}

test "each key moves to the next beat or tick, and stops at tick 0 and at the furthest" {
  (keys, tick) = each(
    (left, 50),
    (",", 54),
    ("{left}{left}", 40),
    ("{left},{left}", 40),
    ("{left}{left}.{left}", 40),
    ("{left}{left}.{right}", 50),
    ("{left}{right}", 55),
    (",..", 55),
    ("{left.repeat(7)},.", 1),
  )
  var game = Game.singing(:tides)
  game.skip(55, _ => none)
  game.press(" {keys}")
  expect game.tick_shown() == tick
}

test "an earlier tick is drawn as it was then, and no singer's key or time changes it" {
  var game = Game.singing(:parting_ways, columns: 160)
  var stages = List<Text>()
  for _ in 0..200 {
    stages.push(game.stage())
    game.wait(1)
  }

  game.press(" ")
  for stage in reverse stages {
    game.press(",123qweasdzxc")
    game.wait(1)
    expect game.stage() == stage
  }
}

test "the key help offers to look back once there's a tick to look at" {
  var game = Game.on_stage()
  expect game.help() == "Space sing   Esc menu"
  game.press(" ")
  game.wait(1)
  expect game.help() == "123 qwe asd zxc cue a breath   Space pause"
  game.press(" ")
  expect game.help() == "Space sing   ←→ look by beats   , . by ticks   Esc menu"
}

test "the keys for looking back do nothing while singing" {
  var game = Game.singing(:tides)
  game.wait(15)
  before = game.app
  game.press(each(left, right, ",", "."))
  expect game.app == before
}

test "the next piece doesn't open at the tick where the last was left" {
  var game = Game.singing(:first_breath)
  game.wait(15)
  game.press(" {left}{escape}y\r")
  expect game.app == Game.on_stage().app
}
