// A piece is written as passages, and played as one chord for each tick.
import ./chord { Chord, Pitch, seats, section_size, singer_count }
import ./singer { Level }

pub const ticks_per_beat = 10

// Beats are counted from 1.
pub fn beat_of(tick: Size) -> Int { tick / ticks_per_beat + 1 }

pub table Dynamic | level: Level {
  pp              | 4
  p               | 6
  mp              | 8
  mf              | 10
  f               | 12
  ff              | 14
}

// The choir holds these notes, while the volume moves steadily from where it was to `to`.
pub data Passage { beats: Size, to: Dynamic, notes: [Pitch; singer_count] }

// Words that are printed over the score, such as "swell to f".
pub data Marking { tick: Size, text: Text }

pub type Score { pub readonly chords: List<Chord>, pub readonly markings: List<Marking> }
  where chords.size > 0

pub fn Score.new(passages: [Passage]) -> Score {
  require passages.size > 0 and passages[0].beats > 0

  var chords = List<Chord>(), markings = List<Marking>(), previous = passages[0]
  for passage in passages {
    text = directions(previous, passage).join(", ")
    if not text.is_empty() { markings.push(Marking { tick: chords.size, text }) }

    ticks = passage.beats * ticks_per_beat
    for tick in 0..ticks {
      level = level_between(previous.to.level, passage.to.level, tick, ticks)
      chords.push(Chord { notes: passage.notes, level })
    }

    previous = passage
  }

  Score { chords, markings }
}

// The length of the piece, in ticks.
pub fn Score.length(self) -> Size { @chords.size }

// Each level from `from` to `to` gets an equal part of the passage.
fn level_between(from: Level, to: Level, tick: Size, ticks: Size) -> Level {
  steps = ((to - from).abs() + 1) * tick / ticks
  from + (to - from).sign() * steps
}

fn directions(previous: Passage, next: Passage) -> List<Text> {
  var words = List<Text>()
  more_notes = Set.of(next.notes).size - Set.of(previous.notes).size
  if more_notes > 0 or divides_a_section(previous, next) {
    words.push("divide")
  } else if more_notes < 0 {
    words.push("join")
  }

  if next.to.level > previous.to.level { words.push("swell to {next.to.name}") }
  if next.to.level < previous.to.level { words.push("hush to {next.to.name}") }
  words
}

// Whether two singers of one section stop sharing a note, as they can even if the chord shrinks.
fn divides_a_section(previous: Passage, next: Passage) -> Bool {
  seats.any(a => seats.any(b => {
    a / section_size == b / section_size
      and previous.notes[a] == previous.notes[b]
      and next.notes[a] != next.notes[b]
  }))
}
