import ./chord { Seat }
import ./conductor
import ./hint
import ./performance { Performance }
import ./recording { Incident }

fn incidents_in(piece: Piece, player: fn(Performance) -> Seat?) -> List<Incident> {
  var performance = Performance.new(piece.score())
  while not performance.is_over() {
    if player(performance) is some(seat) { performance.cue(:breathe(seat)) }
    performance.advance()
  }

  performance.recording.incidents
}

test "every piece can be sung without a fault, with four ticks or more between keys" {
  var cued_at = List<Int>()
  incidents = incidents_in(each(Piece.all), performance => {
    cue = conductor.next_cue(performance)
    if cue is not none { cued_at.push(performance.now()) }
    cue
  })

  expect incidents == []
  for index in 1..cued_at.size { expect cued_at[index] - cued_at[index - 1] >= 4 }
}

test "no piece sings itself" { expect incidents_in(each(Piece.all), _ => none).size >= 8 }

test "the pieces with solos can't be won by going round the choir without reading the score" {
  piece = each(Piece.thin_air, Piece.endless_chord)
  ticks_per_key = each(3..12)
  incidents = incidents_in(piece, performance => hint.next_cue(performance, ticks_per_key))
  expect incidents.any(incident => incident.fault is :hole(_))
}

test "notes run from high to low, so those who share one are neighbors" {
  for chord in each(Piece.all).score().chords {
    for seat in 1..12 { expect Int(chord.notes[seat - 1]) >= Int(chord.notes[seat]) }
  }
}

test "The Endless Chord says divide at beat 81, where every pair is split up" {
  score = Piece.endless_chord.score()
  expect score.markings.first_where(marking => marking.tick == 800)?.text == "divide, hush to p"
}
