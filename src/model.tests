// A plain choir for the tests, written from the rules. It must share no logic with the real one.
import ./chord { Chord, Seat }
import ./performance { Signal }
import ./singer { Voice }

const capacities = [1100, 1000, 1200, 1200, 1300, 1100, 1100, 1300, 1200, 1300, 1200, 1400]

// The ticks between the cues that a test draws for both choirs.
pub type Pace = Int where 1 <= it <= 20

pub data Lungs { air: Int, cover: Int = 0, ticks_away: Int = 0, is_gasping: Bool = false }
pub data Model { singers: List<Lungs>, breaths: Int = 0 }

pub fn Model.new() -> Model { Model { singers: capacities.map(air => Lungs { air }) } }

pub fn Model.cue(edit self, signal: Signal) {
  if signal is :breathe(seat) { @breathe(seat) } else { @bring_in() }
}

fn Model.breathe(edit self, seat: Seat) {
  if @singers[seat].ticks_away > 0 { return }
  @singers[seat] = Lungs { air: @singers[seat].air, ticks_away: 12 }
  @breaths += 1
}

fn Model.bring_in(edit self) {
  for edit lungs in @singers {
    if lungs.ticks_away > 0 and not lungs.is_gasping { lungs = Lungs { air: lungs.air } }
  }
}

pub fn Model.sing(edit self, chord: Chord) -> List<Voice> {
  shares = @deal_out_gaps(chord)
  var voices = List<Voice>()
  for seat in 0..12 {
    edit lungs = @singers[seat]
    if lungs.ticks_away > 0 {
      goal = if lungs.is_gasping { capacities[seat] / 2 } else { capacities[seat] }
      lungs.air += (goal - lungs.air) / lungs.ticks_away
      lungs.ticks_away -= 1
      voices.push(if lungs.is_gasping { :gasped } else { :breathed })
    } else {
      most_cover = min(chord.level, 20 - chord.level)
      lungs.cover = min(lungs.cover + 1, min(shares[seat], most_cover))
      effort = min(chord.level + lungs.cover, lungs.air)
      lungs.air -= effort
      if lungs.air == 0 { lungs = Lungs { air: 0, ticks_away: 24, is_gasping: true } }
      voices.push(:sang(effort))
    }
  }

  voices
}

// Deals each note's missing sound to those who hold it, a unit at a time, from the top down.
fn Model.deal_out_gaps(self, chord: Chord) -> List<Int> {
  var shares = List.filled(12, 0)
  for note in Set.of(chord.notes) {
    var holders = List<Int>(), missing = 0
    for seat, lungs in @singers {
      if chord.notes[seat] != note { continue }
      if lungs.ticks_away == 0 { holders.push(seat) } else { missing += chord.level }
    }

    if holders.is_empty() { continue }
    for unit in 0..missing { shares[holders[unit % holders.size]] += 1 }
  }

  shares
}
