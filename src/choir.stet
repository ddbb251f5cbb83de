// Twelve singers, and how they cover for each other.
import ./chord { Chord, Pitch, Seat, seats, singer_count }
import ./singer { Capacity, Effort, Singer, Voice, is_brought_in, passes_tick, takes_cue }

pub data Member { name: Str, capacity: Capacity }

// Their lungs differ, so that they don't all need to breathe at the same rate.
pub const members: [Member; singer_count] = [
  Member { name: "Ada", capacity: 1100 },
  Member { name: "Bea", capacity: 1000 },
  Member { name: "Cleo", capacity: 1200 },
  Member { name: "Dara", capacity: 1200 },
  Member { name: "Esme", capacity: 1300 },
  Member { name: "Fay", capacity: 1100 },
  Member { name: "Gil", capacity: 1100 },
  Member { name: "Hugo", capacity: 1300 },
  Member { name: "Ivo", capacity: 1200 },
  Member { name: "Jon", capacity: 1300 },
  Member { name: "Kofi", capacity: 1200 },
  Member { name: "Lev", capacity: 1400 },
]

pub type Choir { pub readonly singers: [Singer; singer_count] }

// One tick of a performance: what was asked for, and what each singer did.
pub data Sample { chord: Chord, voices: [Voice; singer_count] }

pub fn Sample.volume(self) -> Int { @voices.sum(voice => voice.volume()) }

pub fn Sample.note_volume(self, note: Pitch) -> Int {
  claim result == seats.sum(seat => match @voices[seat] {
    :sang(effort) if @chord.notes[seat] == note => effort
    else => 0
  })

  seats.sum(seat => @volume_on(note, seat))
}

fn Sample.volume_on(self, note: Pitch, seat: Seat) -> Effort {
  if @chord.notes[seat] == note { @voices[seat].volume() } else { 0 }
}

pub fn Choir.new() -> Choir {
  claim every singer in result.singers { singer.is_rested() }

  var singers = [Singer.new(members[0].capacity); singer_count]
  for seat in 1..singer_count { singers[seat] = Singer.new(members[seat].capacity) }
  Choir { singers }
}

// A cue reaches its own singer, and nobody else.
pub spec fn cues_seat(before: Choir, seat: Seat, after: Choir) -> Bool {
  takes_cue(before.singers[seat], after.singers[seat]) and every other in 0..singer_count {
    other == seat or after.singers[other] == before.singers[other]
  }
}

pub fn Choir.cue(edit self, seat: Seat) {
  claim cues_seat(old self, seat, self)

  @singers[seat].cue()
}

pub spec fn brings_all_in(before: Choir, after: Choir) -> Bool {
  every seat in 0..singer_count { is_brought_in(before.singers[seat], after.singers[seat]) }
}

// Cuts short every breath that's under way.
pub fn Choir.bring_in(edit self) {
  claim brings_all_in(old self, self)

  for seat in 0..singer_count { @singers[seat].bring_in() }
}

// How many of these singers are on the note, and neither breathing nor gasping.
fn Choir.holding(self, chord: Chord, note: Pitch, among: [Seat]) -> Size {
  among.count(seat => chord.notes[seat] == note and @singers[seat].is_singing())
}

// Everyone who holds a note adds `even` units, and the first `left_over` of them add one more.
data Split { even: Size, left_over: Size }

// Splits the sound that's missing from a note among those who still hold it.
fn Choir.split_gap(self, chord: Chord, note: Pitch) -> Split {
  spec holders = @holding(chord, note, seats)
  claim if holders > 0 {
    part = chord.level + result.even
    part == even_part(self, chord, note)
      and holders * part + result.left_over == chord.singers_on(note) * chord.level
  } else {
    result.even + result.left_over == 0
  }

  claim if result.even + result.left_over > 0 {
    any seat in seats {
      chord.notes[seat] == note and not @singers[seat].is_singing()
    }
  }

  holding = @holding(chord, note, seats)
  if holding == 0 { return Split { even: 0, left_over: 0 } }
  gap = (chord.singers_on(note) - holding) * chord.level
  Split { even: gap / holding, left_over: gap % holding }
}

fn Choir.share_of_gap(self, chord: Chord, seat: Seat) -> Size {
  spec part = even_part(self, chord, chord.notes[seat])
  claim if @singers[seat].is_singing() { part <= chord.level + result <= part + 1 }

  note = chord.notes[seat]
  split = @split_gap(chord, note)
  if @holding(chord, note, seats[..seat]) < split.left_over { split.even + 1 } else { split.even }
}

// A note sounds just while someone who is assigned to it has air and is singing.
spec fn sounds_held_notes(before: Choir, sample: Sample) -> Bool {
  every note: Pitch {
    (sample.note_volume(note) > 0) == any seat in 0..singer_count {
      sample.chord.notes[seat] == note
        and before.singers[seat].air > 0
        and before.singers[seat].is_singing()
    }
  }
}

// Nobody sings above the written level unless there's a gap on their own note.
spec fn covers_own_note_only(before: Choir, sample: Sample) -> Bool {
  notes = sample.chord.notes
  every seat in 0..singer_count {
    if sample.voices[seat].volume() > sample.chord.level {
      any other in seats {
        notes[other] == notes[seat] and not before.singers[other].is_singing()
      }
    }
  }
}

// Whoever is singing gives at least the written level, or else the last of their air.
spec fn nobody_holds_back(before: Choir, sample: Sample) -> Bool {
  every seat, singer in before.singers {
    if singer.is_singing() {
      sample.voices[seat].volume() >= min(sample.chord.level, singer.air)
    }
  }
}

// Whoever holds a note gives an even part of its written volume, or else all that they can.
spec fn shares_each_note(before: Choir, sample: Sample) -> Bool {
  chord = sample.chord
  every seat in 0..singer_count {
    part = even_part(before, chord, chord.notes[seat])
    utmost = before.singers[seat].utmost(chord.level)
    min(part, utmost) <= sample.voices[seat].volume() <= min(part + 1, utmost)
  }
}

spec fn even_part(choir: Choir, chord: Chord, note: Pitch) -> Int {
  holders =
    seats.count(seat => chord.notes[seat] == note and choir.singers[seat].activity is :singing(_))
  if holders == 0 { 0 } else { chord.level * chord.singers_on(note) / holders }
}

// Somebody holds the note, and all who do could have given more.
spec fn has_effort_to_spare(before: Choir, sample: Sample, note: Pitch) -> Bool {
  sample.note_volume(note) > 0 and every seat in 0..singer_count {
    singer = before.singers[seat]
    if sample.chord.notes[seat] == note and singer.is_singing() {
      sample.voices[seat].volume() < singer.utmost(sample.chord.level)
    }
  }
}

spec fn no_note_sags_needlessly(before: Choir, sample: Sample) -> Bool {
  every note: Pitch {
    if has_effort_to_spare(before, sample, note) {
      sample.note_volume(note) == sample.chord.level * sample.chord.singers_on(note)
    }
  }
}

spec fn no_note_is_too_loud(sample: Sample) -> Bool {
  every note: Pitch {
    sample.note_volume(note) <= sample.chord.level * sample.chord.singers_on(note)
  }
}

// Each voice is what that singer did, and accounts for their air and their cover.
spec fn accounts_for_air(before: Choir, sample: Sample, after: Choir) -> Bool {
  every seat in 0..singer_count {
    passes_tick(before.singers[seat], sample.voices[seat], after.singers[seat])
      and after.singers[seat].remembers(sample.voices[seat], sample.chord.level)
  }
}

// All the rules of one tick.
pub spec fn sings_tick(before: Choir, sample: Sample, after: Choir) -> Bool {
  sounds_held_notes(before, sample)
    and covers_own_note_only(before, sample)
    and nobody_holds_back(before, sample)
    and shares_each_note(before, sample)
    and no_note_sags_needlessly(before, sample)
    and no_note_is_too_loud(sample)
    and accounts_for_air(before, sample, after)
}

pub fn Choir.sing(edit self, chord: Chord) -> Sample {
  claim result.chord == chord
  claim sings_tick(old self, result, self)

  spec before = self
  shares = seats.map(seat => @share_of_gap(chord, seat))
  var voices = [Voice.breathed; singer_count]
  for seat in 0..singer_count {
    voices[seat] = @singers[seat].advance(chord.level, shares[seat])
  }

  sample = Sample { chord, voices }
  prove every seat in 0..singer_count {
    voices[seat].volume()
      == min(chord.level + shares[seat], before.singers[seat].utmost(chord.level))
  }

  prove shares_each_note(before, sample)
  prove every note: Pitch {
    written = chord.level * chord.singers_on(note)
    sample.note_volume(note) <= written
      and (sample.note_volume(note) == written or not has_effort_to_spare(before, sample, note))
  } by {
    shares_fill_note(before, sample, note)
  }

  // Taking the rules one at a time keeps the proof quick.
  prove accounts_for_air(before, sample, self) and nobody_holds_back(before, sample)
  prove sounds_held_notes(before, sample)
  prove covers_own_note_only(before, sample)
  sample
}

// A claim can't make a call that edits the choir, so it goes through these.
pub fn after_cue(take choir: Choir, seat: Seat) -> Choir {
  choir.cue(seat)
  choir
}

pub fn after_bringing_in(take choir: Choir) -> Choir {
  choir.bring_in()
  choir
}

pub fn sample_of(choir: Choir, chord: Chord) -> Sample {
  var singing = copy choir
  singing.sing(chord)
}

pub fn after_singing(take choir: Choir, chord: Chord) -> Choir {
  _ = choir.sing(chord)
  choir
}

proof fn shares_fill_note(choir: Choir, sample: Sample, note: Pitch) {
  spec chord = sample.chord

  require every seat in 0..singer_count {
    sample.voices[seat].volume()
      == min(chord.level + choir.share_of_gap(chord, seat), choir.singers[seat].utmost(chord.level))
  }

  spec written = chord.level * chord.singers_on(note)
  claim sample.note_volume(note) <= written
  claim if has_effort_to_spare(choir, sample, note) { sample.note_volume(note) == written }

  adds_up(choir, sample, note, choir.split_gap(chord, note), singer_count)
}

// The first `count` seats sing no more than their shares, and no less if they have effort to spare.
proof fn adds_up(choir: Choir, sample: Sample, note: Pitch, split: Split, count: Size) {
  spec chord = sample.chord

  require count <= singer_count
  require every seat in 0..singer_count {
    odd_unit = if choir.holding(chord, note, seats[..seat]) < split.left_over { 1 } else { 0 }
    effort = min(chord.level + split.even + odd_unit, choir.singers[seat].utmost(chord.level))
    chord.notes[seat] != note or sample.voices[seat].volume() == effort
  }

  spec holding = choir.holding(chord, note, seats[..count])
  spec sung = seats[..count].sum(seat => sample.volume_on(note, seat))
  spec due = holding * (chord.level + split.even) + min(holding, split.left_over)
  claim sung <= due
  claim if has_effort_to_spare(choir, sample, note) { sung == due }

  if count > 0 { adds_up(choir, sample, note, split, count - 1) }
}
