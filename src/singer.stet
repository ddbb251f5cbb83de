// One singer's lungs. Time passes in ticks, and singing for a tick with an effort of n makes n
// units of sound and spends n units of air.

pub const max_effort = 20
pub const breath_ticks = 12
pub const gasp_ticks = 24

pub type Air = Int where 0 <= it <= 1400
pub type Capacity = Int where 1000 <= it <= 1400
pub type Effort = Int where 0 <= it <= max_effort

// The effort that the score asks of each singer.
pub type Level = Int where 1 <= it <= max_effort

pub type TicksLeft = Int where 1 <= it <= gasp_ticks

// `extra` is how far above the written level they sang in the last tick.
pub type Activity = singing(extra: Effort) | breathing(TicksLeft) | gasping(TicksLeft)

// What a singer did for one tick.
pub type Voice = sang(Effort) | breathed | gasped

pub fn Voice.volume(self) -> Effort {
  if self is :sang(effort) { effort } else { 0 }
}

pub type Singer {
  pub readonly capacity: Capacity,
  pub readonly air: Air,
  pub readonly activity: Activity = :singing(0),
}
  claim @air <= @capacity
  // An empty singer always gasps.
  claim if @air == 0 { @activity is :gasping(_) }

pub fn Singer.new(capacity: Capacity) -> Singer { Singer { capacity, air: capacity } }

pub fn Singer.is_singing(self) -> Bool { @activity is :singing(_) }

// Starts a breath. A singer who is already breathing or gasping ignores the cue.
pub fn Singer.cue(edit self) {
  claim @air == old @air
  claim if (old self).is_singing() {
    @activity == :breathing(breath_ticks)
  } else {
    self == old self
  }

  if @is_singing() { @activity = :breathing(breath_ticks) }
}

// Passes one tick. `share` is this singer's part of the sound that's missing from their note.
pub fn Singer.advance(edit self, level: Level, share: Size) -> Voice {
  claim match old @activity {
    :singing(_) => result is :sang(effort) and effort > 0 and @air == old @air - effort
    :breathing(_) => result == :breathed and @air >= old @air
    :gasping(_) => result == :gasped and @air >= old @air
  }

  claim result.volume() <= level + share
  claim if (old self).is_singing() { result.volume() >= min(level, old @air) }

  match @activity {
    :singing(extra) => {
      effort = min(covering_effort(level, share, extra), @air)
      @air -= effort
      @activity = if @air == 0 { :gasping(gasp_ticks) } else { :singing(effort - level) }
      :sang(effort)
    }
    :breathing(left) => {
      @air = inhaled(@air, @capacity, left)
      @activity = if left == 1 { :singing(0) } else { :breathing(left - 1) }
      :breathed
    }
    :gasping(left) => {
      @air = inhaled(@air, @capacity / 2, left)
      @activity = if left == 1 { :singing(0) } else { :gasping(left - 1) }
      :gasped
    }
  }
}

// A singer leans into a gap by one more unit each tick, up to twice the written level. So every
// breath nicks the volume, and breaths that start together dent it, even on different notes.
fn covering_effort(level: Level, share: Size, last_extra: Effort) -> Effort {
  extra = min(share, min(last_extra + 1, level))
  min(level + extra, max_effort)
}

// The air after one tick of filling steadily toward `goal`.
fn inhaled(air: Air, goal: Air, ticks_left: TicksLeft) -> Air {
  if air >= goal { air } else { air + (goal - air) / ticks_left }
}
