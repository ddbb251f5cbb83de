// A player for the tests, who goes round the choir as First Breath's hint says, and reads nothing.
import ./chord { Seat }
import ./performance { Performance }
import ./roster

const order = "1qaz2wsx3edc"

// The key to press at each turn, counted from 0.
pub fn key(turn: Size) -> Char { Char(order[turn % order.size]) }

// The first turn is at tick 0.
pub fn next_cue(performance: Performance, ticks_per_key: Size) -> Seat? {
  if performance.now() % ticks_per_key != 0 { return none }
  roster.keys.find(key(performance.now() / ticks_per_key))
}
