import ./hint
import ./model { Model, Pace }
import ./repertoire { Piece }

test "gasps and ignored cues don't count as breaths" {
  var performance = Performance.new(Piece.first_breath.score())
  performance.cue(:breathe(0))
  performance.cue(:breathe(0))
  while not performance.is_over() {
    if performance.choir.singers[1].activity is :gasping(_) { performance.cue(:breathe(1)) }
    performance.advance()
  }

  expect performance.rating().summary().ends_with("% clean in 1 breath")
}

test "bringing the singers in is kept just if it cuts a breath short, and counts as no breath" {
  var performance = Performance.new(Piece.first_breath.score())
  performance.cue(:bring_in)
  performance.cue(:breathe(0))
  performance.cue(:bring_in)
  performance.cue(:bring_in)
  expect performance.cues.map(cue => cue.signal) == [:breathe(0), :bring_in]
  expect performance.breaths() == 1
}

test "the cleaner performance wins, and then the one with fewer breaths" {
  rating = Rating { percent_clean: 99, breaths: 30 }
  expect Rating { percent_clean: 100, breaths: 90 }.beats(rating)
  expect Rating { percent_clean: 99, breaths: 29 }.beats(rating)
  expect not Rating { percent_clean: 98, breaths: 0 }.beats(rating) and not rating.beats(rating)
}

// These figures are from the program as it was before singers could be brought in.
test "with breaths alone, each piece is sung and scored as it always was" {
  (piece, summary, faults, total_volume) = each(
    (Piece.first_breath, "100% clean in 28 breaths", 0, 23602),
    (Piece.tides, "42% clean in 29 breaths", 46, 46491),
    (Piece.parting_ways, "55% clean in 38 breaths", 33, 48370),
    (Piece.thin_air, "58% clean in 37 breaths", 30, 48545),
    (Piece.endless_chord, "40% clean in 57 breaths", 75, 76368),
  )
  var performance = Performance.new(piece.score())
  while not performance.is_over() {
    if hint.next_cue(performance, ticks_per_key: 13) is some(seat) {
      performance.cue(:breathe(seat))
    }

    performance.advance()
  }

  expect performance.rating().summary() == summary
  expect performance.recording.incidents.size == faults
  expect performance.recording.samples.sum(sample => sample.volume()) == total_volume
}

// The cues go round and round, so some singers breathe often and the rest run out.
test "a whole performance agrees with a plain model" (
  piece: Piece,
  cues: List<List<Signal>>,
  pace: Pace,
  brings_in: Bool,
) {
  score = piece.score()
  var performance = Performance.new(score), model = Model.new()
  for tick, chord in score.chords {
    if tick % pace == 0 and not cues.is_empty() {
      for signal in cues[tick / pace % cues.size] {
        if signal == :bring_in and not brings_in { continue }
        performance.cue(signal)
        model.cue(signal)
      }
    }

    performance.advance()
    expect performance.recording.samples[tick].voices == model.sing(chord)
    for seat, singer in performance.choir.singers { expect singer.air == model.singers[seat].air }
  }

  expect performance.breaths() == model.breaths
}

test "going back gives the performance as it was, before that tick's own cues" (
  piece: Piece,
  cues: List<List<Signal>>,
  pace: Pace,
  stop: u16,
) {
  var performance = Performance.new(piece.score())
  back = stop % performance.score.length()
  var then = copy performance
  for tick in 0..performance.score.length() {
    if tick == back { then = performance }
    if tick % pace == 0 and not cues.is_empty() {
      for signal in cues[tick / pace % cues.size] { performance.cue(signal) }
    }

    performance.advance()
  }

  expect performance.back_to(back) == Performance { ..then, is_rehearsal: true }
}

test "going back keeps the earlier cues that started a breath or cut one short, and no others" {
  var performance = Performance.new(Piece.first_breath.score())
  for signal in [Signal.breathe(0), :breathe(0), :breathe(1), :bring_in, :bring_in] {
    performance.cue(signal)
    performance.advance()
  }

  (tick, kept) = each((0, 0), (1, 1), (2, 1), (3, 2), (4, 3), (5, 3))
  cues = [
    Cue { tick: 0, signal: :breathe(0) },
    Cue { tick: 2, signal: :breathe(1) },
    Cue { tick: 3, signal: :bring_in },
  ]
  expect performance.back_to(tick).cues == cues[..kept]
}
