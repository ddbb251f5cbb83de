import ./singer { Level }

const four_parts: [Pitch; 12] = [:c5, :c5, :c5, :e4, :e4, :e4, :g3, :g3, :g3, :c3, :c3, :c3]

// Ada is alone, and the other two sopranos share a note with the first alto.
const divided: [Pitch; 12] = [:g5, :c5, :c5, :c5, :e4, :e4, :g3, :g3, :g3, :c3, :c3, :c3]

fn after_cueing(cued: [Seat]) -> Choir {
  var choir = Choir.new()
  for seat in cued { choir.cue(seat) }
  choir
}

// Sings for long enough that any cover has built up, but not so long that a breath ends.
fn Choir.settle(edit self, chord: Chord) -> Sample {
  for _ in 0..9 { _ = @sing(chord) }
  @sing(chord)
}

fn Sample.efforts(self) -> List<Int> { @voices.map(voice => Int(voice.volume())) }

test "a full choir sings what's written" {
  var choir = Choir.new()
  expect choir.sing(Chord { notes: four_parts, level: 8 }).volume() == 96
}

test "neighbors on the same note cover a breath, and pay for it in air" {
  var choir = after_cueing([4])
  sample = choir.settle(Chord { notes: four_parts, level: 8 })
  expect sample.efforts() == [8, 8, 8, 12, 0, 12, 8, 8, 8, 8, 8, 8]
  expect choir.singers[2].air == 1200 - 80 and choir.singers[3].air == 1200 - 114
}

test "cover follows the note, and not the section" {
  var choir = after_cueing([1])
  sample = choir.settle(Chord { notes: divided, level: 8 })
  expect sample.efforts() == [8, 0, 12, 12, 8, 8, 8, 8, 8, 8, 8, 8]
}

test "a singer who moves to another note stops covering at once" {
  var choir = after_cueing([1])
  _ = choir.settle(Chord { notes: four_parts, level: 8 })
  expect choir.sing(Chord { notes: divided, level: 8 }).efforts()[..4] == [8, 0, 12, 9]
}

test "nobody can cover a solo" {
  var choir = after_cueing([0])
  sample = choir.settle(Chord { notes: divided, level: 8 })
  expect sample.note_volume(:g5) == 0 and sample.volume() == 88
}

test "a gap that doesn't divide evenly is still filled, in whole units" {
  var choir = after_cueing([0])
  expect choir.settle(Chord { notes: four_parts, level: 7 }).efforts()[..3] == [0, 11, 10]
}

test "a gap is filled even if it's less than a unit each" {
  var choir = after_cueing([1])
  sample = choir.settle(Chord { notes: [Pitch.c4; 12], level: 4 })
  expect sample.efforts() == [5, 0, 5, 5, 5, 4, 4, 4, 4, 4, 4, 4]
}

test "there's silence if everyone breathes together" {
  var choir = after_cueing(seats)
  expect choir.settle(Chord { notes: four_parts, level: 8 }).volume() == 0
}

test "bringing the singers in closes every gap at once" {
  chord = Chord { notes: divided, level: 8 }
  var choir = after_cueing([0, 1, 11])
  _ = choir.settle(chord)
  choir.bring_in()
  expect choir.sing(chord).efforts() == [8; 12]
}

type Step = cue(Seat) | bring_in | sing

test "breaths on other notes make no difference to a singer" (
  steps: List<Step>,
  watched: Seat,
  level: Level,
) {
  chord = Chord { notes: divided, level }
  var whole = Choir.new(), own_note_only = Choir.new()
  for step in steps {
    match step {
      :cue(seat) => {
        whole.cue(seat)
        if divided[seat] == divided[watched] { own_note_only.cue(seat) }
      }
      :bring_in => {
        whole.bring_in()
        own_note_only.bring_in()
      }
      :sing => expect whole.sing(chord).voices[watched] == own_note_only.sing(chord).voices[watched]
    }
  }
}
