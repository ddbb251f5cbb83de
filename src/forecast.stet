// When each singer will next gasp, if no more cues come.
import ./app { App }
import ./choir { Choir, after_singing }
import ./chord { Chord, Seat, singer_count }
import ./performance { Performance }
import ./singer { gasp_ticks }

// The first tick of each singer's next gasp, or none if the piece would end first. A copy of the
// choir sings on by the real rules, so all the cover that's to come is counted.
pub fn next_gasps(performance: Performance) -> [Size?; singer_count] {
  claim every seat in 0..singer_count { result[seat] == next_gasp(performance, seat) }

  chords = performance.score.chords
  var choir = copy performance.choir
  var gasps: [Size?; singer_count] = [none; singer_count]
  for tick in performance.now() + 1..chords.size {
    invariant every seat in 0..singer_count {
      next_gasp(performance, seat)
        == if gasps[seat] is none { gasp_after(choir, chords, tick - 1, seat) } else { gasps[seat] }
    }

    _ = choir.sing(chords[tick - 1])
    for seat in 0..singer_count {
      is_starting = choir.singers[seat].activity == :gasping(gasp_ticks)
      if is_starting and gasps[seat] is none { gasps[seat] = tick }
    }

    if gasps.all(gasp => gasp is not none) { break }
  }

  gasps
}

spec fn next_gasp(performance: Performance, seat: Seat) -> Int? {
  gasp_after(performance.choir, performance.score.chords, performance.now(), seat)
}

spec fn gasp_after(choir: Choir, chords: [Chord], now: Int, seat: Seat) -> Int? {
  if now < 0 or now + 1 >= chords.size { return none }
  next = after_singing(choir, chords[now])
  if next.singers[seat].activity is :gasping(24) { return now + 1 }
  gasp_after(next, chords, now + 1, seat)
}

// From any state of the game, if no more cues come, the singer's next gasp is recorded at just the
// tick that was forecast, and there's none if none was. This is here for its claim, and the game
// doesn't call it.
pub fn comes_true(take app: App, seat: Seat) -> Bool {
  require app.phase == :singing
  claim result

  forecast = next_gasps(app.performance)[seat]
  var was_gasping = true  // A gasp that's already under way isn't the next one.
  while app.phase == :singing {
    invariant app.phase == :singing or app.performance.is_over()
    invariant if app.phase == :singing and not was_gasping and is_gasping(app, seat) {
      forecast == app.performance.now()
    } else {
      forecast == next_gasp(app.performance, seat)
    }

    tick = app.performance.now()
    app.tick()
    has_gasped = app.performance.recording.samples[tick].voices[seat] == :gasped
    if has_gasped and not was_gasping { return forecast == tick }
    was_gasping = has_gasped
  }

  forecast is none
}

spec fn is_gasping(app: App, seat: Seat) -> Bool {
  app.performance.choir.singers[seat].activity is :gasping(_)
}
