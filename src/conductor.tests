// A player for the tests, who reads ahead and cues whoever most needs a breath.
import ./chord { Chord, Seat, seats }
import ./performance { Performance }
import ./singer { breath_ticks }

// The conductor presses at most one key in this many ticks.
const ticks_per_cue = 4

// A breath that can wait longer than this is left for later.
const patience = 50

pub fn next_cue(performance: Performance) -> Seat? {
  if performance.now() % ticks_per_cue != 0 or is_crowded(performance) { return none }
  ready = seats.filter(seat => can_leave(performance, seat) and slack(performance, seat) < patience)
  ready.min_by(seat => slack(performance, seat))
}

// The chords that a singer would miss by starting a breath at this tick.
fn missed_chords(performance: Performance, tick: Size) -> [Chord] {
  performance.score.chords[tick..].first_items(breath_ticks)
}

// Where sections divide or join, new neighbors have to build up their cover from nothing, so only
// one singer should be away.
fn is_crowded(performance: Performance) -> Bool {
  last = performance.recording.samples.last() else return false
  parts = Set.of(last.chord.notes).size
  performance.choir.singers.any(singer => not singer.is_singing())
    and missed_chords(performance, performance.now())
      .any(chord => Set.of(chord.notes).size != parts)
}

// Whether at least half of the singer's note would carry on through the whole breath.
fn can_leave(performance: Performance, seat: Seat) -> Bool {
  singers = performance.choir.singers
  singers[seat].is_singing() and missed_chords(performance, performance.now()).all(chord => {
    note = chord.notes[seat]
    staying = seats.count(
      other => other != seat and chord.notes[other] == note and singers[other].is_singing()
    )
    2 * staying >= chord.singers_on(note)
  })
}

// How many ticks are left before the singer's last chance to start a breath.
fn slack(performance: Performance, seat: Seat) -> Int {
  now = performance.now()
  var air: Int = performance.choir.singers[seat].air, tick = now
  while air > 0 {
    chord = performance.score.chords.get(tick) else return tick - now + air / 4
    air -= chord.level
    tick += 1
  }

  while tick > now and missed_chords(performance, tick).any(chord => chord.is_solo(seat)) {
    tick -= 1
  }

  tick - now
}
