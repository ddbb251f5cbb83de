// What the score asks of the choir for one tick.
import ./singer { Level }

pub const singer_count = 12
pub const section_size = 3

// A singer's position in the choir, from the first soprano to the last bass.
pub type Seat = Int where 0 <= it < singer_count

pub const seats: [Seat; singer_count] = [0, 1, 2, 3, 4, 5, 6, 7, 8, 9, 10, 11]

// The code and its claims both go through this list, so neither would notice a missing seat.
claim every seat in 0..singer_count { seats[seat] == seat }

// The pieces use only the white notes.
pub type Pitch =
  | e2
  | f2
  | g2
  | a2
  | b2
  | c3
  | d3
  | e3
  | f3
  | g3
  | a3
  | b3
  | c4
  | d4
  | e4
  | f4
  | g4
  | a4
  | b4
  | c5
  | d5
  | e5
  | f5
  | g5
  | a5

pub fn Pitch.label(self) -> Text { @name.upper_ascii() }

// `notes` has the note that's assigned to each seat.
pub data Chord { notes: [Pitch; singer_count], level: Level }

// The volume of the whole choir, as it's written.
pub fn Chord.volume(self) -> Int { @level * singer_count }

pub fn Chord.singers_on(self, note: Pitch) -> Int {
  claim result == @notes.count_of(note)

  seats.count(seat => @notes[seat] == note)
}

pub fn Chord.is_solo(self, seat: Seat) -> Bool {
  claim result == every other in 0..singer_count { other == seat or @notes[other] != @notes[seat] }

  @singers_on(@notes[seat]) == 1
}
