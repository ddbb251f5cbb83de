import ./model { Model }
import ./repertoire { Piece }

test "gasps and ignored cues don't count as breaths" {
  var performance = Performance.new(Piece.first_breath.score())
  performance.cue(0)
  performance.cue(0)
  while not performance.is_over() {
    if performance.choir.singers[1].activity is :gasping(_) { performance.cue(1) }
    performance.advance()
  }

  expect performance.rating().summary().ends_with("% clean in 1 breath")
}

test "the cleaner performance wins, and then the one with fewer breaths" {
  rating = Rating { percent_clean: 99, breaths: 30 }
  expect Rating { percent_clean: 100, breaths: 90 }.beats(rating)
  expect Rating { percent_clean: 99, breaths: 29 }.beats(rating)
  expect not Rating { percent_clean: 98, breaths: 0 }.beats(rating) and not rating.beats(rating)
}

type Pace = Int where 1 <= it <= 20

// The cues go round and round, so some singers breathe often and the rest run out.
test "a whole performance agrees with a plain model" (
  piece: Piece,
  cues: List<List<Seat>>,
  pace: Pace,
) {
  score = piece.score()
  var performance = Performance.new(score), model = Model.new()
  for tick, chord in score.chords {
    if tick % pace == 0 and not cues.is_empty() {
      for seat in cues[tick / pace % cues.size] {
        performance.cue(seat)
        model.cue(seat)
      }
    }

    performance.advance()
    expect performance.recording.samples[tick].voices == model.sing(chord)
    for seat, singer in performance.choir.singers { expect singer.air == model.singers[seat].air }
  }

  expect performance.breaths == model.breaths
}
