import ./chord { Chord, Pitch, Seat }
import ./singer { Voice }

const two_solos: [Pitch; 12] = [:g5, :e5, :c4, :c4, :c4, :c4, :c4, :c4, :c4, :c4, :c4, :c4]

// Takes the singers who are breathing at each tick.
fn incidents_of(ticks: [List<Seat>]) -> List<Incident> {
  var recording = Recording.new()
  for away in ticks {
    var voices = [Voice.sang(8); 12]
    for seat in away { voices[seat] = :breathed }
    recording.add(Sample { chord: Chord { notes: two_solos, level: 8 }, voices })
  }

  recording.incidents
}

test "a fault that lasts is one incident, and one that comes back is another" {
  expect incidents_of([[0], [0], [], [0]]) == [
    Incident { fault: :hole(:g5), start: 0, end: 2 },
    Incident { fault: :hole(:g5), start: 3, end: 4 },
  ]
}

test "faults that overlap are kept apart" {
  expect incidents_of([[], [0], [0, 1], [1]]) == [
    Incident { fault: :hole(:g5), start: 1, end: 3 },
    Incident { fault: :hole(:e5), start: 2, end: 4 },
    Incident { fault: :lurch, start: 2, end: 3 },
  ]
}
