import ./repertoire { Piece }

test "gasps and ignored cues don't count as breaths" {
  var performance = Performance.new(Piece.first_breath.score())
  performance.cue(0)
  performance.cue(0)
  while not performance.is_over() {
    if performance.choir.singers[1].activity is :gasping(_) { performance.cue(1) }
    performance.advance()
  }

  expect performance.rating().summary().ends_with("% clean in 1 breath")
}

test "the cleaner performance wins, and then the one with fewer breaths" {
  rating = Rating { percent_clean: 99, breaths: 30 }
  expect Rating { percent_clean: 100, breaths: 90 }.beats(rating)
  expect Rating { percent_clean: 99, breaths: 29 }.beats(rating)
  expect not Rating { percent_clean: 98, breaths: 0 }.beats(rating) and not rating.beats(rating)
}
