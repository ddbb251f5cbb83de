// When each singer will next gasp, if no more cues come.
import ./chord { seats, singer_count }
import ./performance { Performance }

// The first tick of each singer's next gasp, or none if the piece would end first. A copy of the
// choir sings on by the real rules, so all the cover that's to come is counted.
pub fn next_gasps(performance: Performance) -> [Size?; singer_count] {
  chords = performance.score.chords
  var choir = copy performance.choir
  var gasps: [Size?; singer_count] = [none; singer_count]
  for tick in performance.now() + 1..chords.size {
    _ = choir.sing(chords[tick - 1])
    for seat in seats {
      if gasps[seat] is none and choir.singers[seat].air == 0 { gasps[seat] = tick }
    }

    if gasps.all(gasp => gasp is not none) { break }
  }

  gasps
}
