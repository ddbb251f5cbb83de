import ./chord { Chord, Seat }
import ./singer { Voice }

// A solo, a pair, a trio and six on one note.
const notes: [Pitch; 12] = [:g5, :c5, :c5, :e4, :e4, :e4, :c3, :c3, :c3, :c3, :c3, :c3]

// Everyone else sings the written level, which is 8.
fn faults_with(changes: [(Seat, Voice)]) -> List<Fault> {
  var voices = [Voice.sang(8); 12]
  for (seat, voice) in changes { voices[seat] = voice }
  faults_in(Sample { chord: Chord { notes, level: 8 }, voices })
}

test "notes that aren't in the score aren't holes" { expect faults_with([]).is_empty() }

test "a silent note is a hole, and not also a scramble" {
  expect faults_with([(0, :breathed)]) == [:hole(:g5)]
  expect faults_with([(1, :breathed), (2, :gasped)]) == [:hole(:c5), :lurch]
}

test "one unit of sound keeps a note alive" { expect faults_with([(0, :sang(1))]).is_empty() }

test "half of a note's singers may breathe, but more is a scramble" {
  expect faults_with([(1, :breathed)]).is_empty()
  expect faults_with([(3, :breathed), (4, :breathed), (5, :sang(16))]) == [:scramble(:e4)]
}

test "a gasp is a scramble, however many cover it" {
  expect faults_with([(11, :gasped)]) == [:scramble(:c3)]
}

test "an eighth of the volume may go, but more is a lurch" {
  expect faults_with([(11, :breathed), (3, :sang(4))]).is_empty()
  expect faults_with([(11, :breathed), (3, :sang(3))]) == [:lurch]
}
