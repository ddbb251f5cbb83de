// What can go wrong in one tick.
import ./choir { Sample }
import ./chord { Pitch, seats }

pub type Fault = hole(Pitch) | scramble(Pitch) | lurch

// The worst comes first.
pub table Kind | plural: Str {
  hole         | "holes"
  scramble     | "scrambles"
  lurch        | "lurches"
}

pub fn Fault.kind(self) -> Kind {
  match self {
    :hole(_) => :hole
    :scramble(_) => :scramble
    :lurch => :lurch
  }
}

pub fn Fault.is_in(self, sample: Sample) -> Bool {
  match self {
    :hole(note) => is_hole(sample, note)
    :scramble(note) => is_scramble(sample, note)
    :lurch => is_lurch(sample)
  }
}

// A note that's in the score is silent.
fn is_hole(sample: Sample, note: Pitch) -> Bool {
  spec notes = sample.chord.notes
  claim result
    == (notes.has(note)
      and every seat in seats { notes[seat] != note or sample.voices[seat].volume() == 0 })

  sample.chord.notes.has(note) and sample.note_volume(note) == 0
}

// A note still sounds, but one of its singers is gasping, or more than half of them are away.
fn is_scramble(sample: Sample, note: Pitch) -> Bool {
  notes = sample.chord.notes
  has_gasp = seats.any(seat => notes[seat] == note and sample.voices[seat] == :gasped)
  away = seats.count(seat => notes[seat] == note and sample.voices[seat] is not :sang(_))
  sample.note_volume(note) > 0 and (has_gasp or 2 * away > sample.chord.singers_on(note))
}

// The whole chord is more than an eighth below its written volume.
fn is_lurch(sample: Sample) -> Bool { 8 * sample.volume() < 7 * sample.chord.volume() }

pub fn faults_in(sample: Sample) -> List<Fault> {
  claim every fault: Fault { result.has(fault) == fault.is_in(sample) }

  holes = Pitch.all.map(note => Fault.hole(note))
  scrambles = Pitch.all.map(note => Fault.scramble(note))
  (holes + scrambles + [Fault.lurch]).filter(fault => fault.is_in(sample))
}
