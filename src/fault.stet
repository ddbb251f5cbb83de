// What can go wrong in one tick.
import ./choir { Sample }
import ./chord { Pitch, Seat, seats, singer_count }

pub type Fault = hole(Pitch) | scramble(Pitch) | lurch

// The worst comes first.
pub table Kind | plural: Str {
  hole         | "holes"
  scramble     | "scrambles"
  lurch        | "lurches"
}

pub fn Fault.kind(self) -> Kind {
  match self {
    :hole(_) => :hole
    :scramble(_) => :scramble
    :lurch => :lurch
  }
}

pub fn Fault.is_in(self, sample: Sample) -> Bool {
  spec notes = sample.chord.notes
  spec voices = sample.voices

  claim if self is :hole(note) {
    result
      == (notes.has(note)
        and every seat in seats { notes[seat] != note or voices[seat].volume() == 0 })
  }

  claim if self is :scramble(note) {
    sounds = any seat in seats { notes[seat] == note and voices[seat].volume() > 0 }
    has_gasp = any seat in seats { notes[seat] == note and voices[seat] == :gasped }
    away = seats.count(seat => notes[seat] == note and voices[seat] is not :sang(_))
    result == (sounds and (has_gasp or away > notes.count_of(note) / 2))
  }

  claim if self == :lurch {
    missing = voices.sum(voice => sample.chord.level - voice.volume())
    result == (8 * missing > 12 * sample.chord.level)
  }

  match self {
    :hole(note) => is_hole(sample, note)
    :scramble(note) => is_scramble(sample, note)
    :lurch => is_lurch(sample)
  }
}

// A note that's in the score is silent.
fn is_hole(sample: Sample, note: Pitch) -> Bool {
  sample.chord.notes.has(note) and sample.note_volume(note) == 0
}

// A note still sounds, but one of its singers is gasping, or more than half of them are away.
fn is_scramble(sample: Sample, note: Pitch) -> Bool {
  notes = sample.chord.notes
  has_gasp = seats.any(seat => notes[seat] == note and sample.voices[seat] == :gasped)
  away = seats.count(seat => notes[seat] == note and sample.voices[seat] is not :sang(_))
  sample.note_volume(note) > 0 and (has_gasp or 2 * away > sample.chord.singers_on(note))
}

// The whole chord is more than an eighth below its written volume.
fn is_lurch(sample: Sample) -> Bool { 8 * sample.volume() < 7 * sample.chord.volume() }

pub fn faults_in(sample: Sample) -> List<Fault> {
  claim every fault: Fault { result.has(fault) == fault.is_in(sample) }
  claim every at, fault in result { not result[..at].has(fault) }

  holes = Pitch.all.map(note => Fault.hole(note))
  scrambles = Pitch.all.map(note => Fault.scramble(note))
  (holes + scrambles + [Fault.lurch]).filter(fault => fault.is_in(sample))
}

pub proof fn no_gasp_goes_unnoticed(sample: Sample, seat: Seat) {
  spec note = sample.chord.notes[seat]

  require sample.voices[seat] == :gasped

  claim Fault.hole(note).is_in(sample) != Fault.scramble(note).is_in(sample)
}

pub proof fn singing_as_written_is_no_fault(sample: Sample, fault: Fault) {
  require every voice in sample.voices { voice == :sang(sample.chord.level) }
  claim not fault.is_in(sample)
}

// The game couldn't be won if a breath broke a note that has others to hold it.
pub proof fn one_covered_breath_is_safe(sample: Sample, seat: Seat) {
  spec notes = sample.chord.notes

  require sample.voices[seat] == :breathed and not sample.chord.is_solo(seat)
  require every other in 0..singer_count {
    other == seat or notes[other] != notes[seat] or sample.voices[other].volume() > 0
  }

  claim not Fault.hole(notes[seat]).is_in(sample) and not Fault.scramble(notes[seat]).is_in(sample)
}
