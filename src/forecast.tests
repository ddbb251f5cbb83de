import ./chord { Pitch, Seat }
import ./game { Game }
import ./model { Model, Pace }
import ./performance { Signal }
import ./repertoire { Piece }
import ./score { Passage, Score }

// At mf, Bea's 1,000 units last for exactly ten beats.
test "air that runs out on the last tick is no gasp" {
  (beats, gasp) = each((9, none), (10, none), (11, some(100)))
  score = Score.new([Passage { beats, to: :mf, notes: [Pitch.c4; 12] }])
  expect next_gasps(Performance.new(score))[1] == gasp
}

// Its claim covers only the calls that return.
test "the check of a forecast runs to its end" {
  var game = Game.singing(:first_breath)
  game.skip(each(0, 207, 359), _ => none)
  expect comes_true(game.app, each(0..12))
}

test "after any cues, the plain model gasps just where it was forecast" (
  piece: Piece,
  cues: List<Signal>,
  pace: Pace,
  rest: u8,
) {
  var performance = Performance.new(piece.score()), model = Model.new()
  chords = performance.score.chords
  for tick in 0..min(cues.size * pace + rest, chords.size) {
    if tick % pace == 0 and cues.get(tick / pace) is some(signal) {
      performance.cue(signal)
      model.cue(signal)
    }

    performance.advance()
    _ = model.sing(chords[tick])
  }

  var gasps: [Size?; 12] = [none; 12]
  for tick in performance.now()..chords.size {
    for seat, lungs in model.singers {
      is_starting = lungs.is_gasping and lungs.ticks_away == 24 and tick > performance.now()
      if is_starting and gasps[seat] is none { gasps[seat] = tick }
    }

    _ = model.sing(chords[tick])
  }

  expect next_gasps(performance) == gasps
}
