import ./chord { Chord, Pitch, Seat }
import ./singer { Voice }

const two_solos: [Pitch; 12] = [:g5, :e5, :c4, :c4, :c4, :c4, :c4, :c4, :c4, :c4, :c4, :c4]

// Takes the singers who are breathing at each tick.
fn recording_of(ticks: [List<Seat>]) -> Recording {
  var recording = Recording.new()
  for away in ticks {
    var voices = [Voice.sang(8); 12]
    for seat in away { voices[seat] = :breathed }
    recording.add(Sample { chord: Chord { notes: two_solos, level: 8 }, voices })
  }

  recording
}

test "a fault that lasts is one incident, and one that comes back is another" {
  expect recording_of([[0], [0], [], [0]]).incidents == [
    Incident { fault: :hole(:g5), start: 0, end: 2 },
    Incident { fault: :hole(:g5), start: 3, end: 4 },
  ]
}

test "faults that overlap are kept apart" {
  expect recording_of([[], [0], [0, 1], [1]]).incidents == [
    Incident { fault: :hole(:g5), start: 1, end: 3 },
    Incident { fault: :hole(:e5), start: 2, end: 4 },
    Incident { fault: :lurch, start: 2, end: 3 },
  ]
}

test "a tick with several faults counts once, and one bad tick is enough to lose 100%" {
  expect recording_of([[], [0, 1], [], []]).percent_clean() == 75
  expect recording_of(List.filled_by(900, tick => if tick == 5 { [Seat(0)] } else { List<Seat>() }))
      .percent_clean()
    == 99
}
