// One singer's lungs. Time passes in ticks, and singing for a tick with an effort of n makes n
// units of sound and spends n units of air.

pub const max_effort = 20
pub const breath_ticks = 12
pub const gasp_ticks = 24

pub type Air = Int where 0 <= it <= 1400
pub type Capacity = Int where 1000 <= it <= 1400
pub type Effort = Int where 0 <= it <= max_effort

// The effort that the score asks of each singer.
pub type Level = Int where 1 <= it <= max_effort

pub type TicksLeft = Int where 1 <= it <= gasp_ticks

// `extra` is how far above the written level they sang in the last tick.
pub type Activity = singing(extra: Effort) | breathing(TicksLeft) | gasping(TicksLeft)

// What a singer did for one tick.
pub type Voice = sang(Effort) | breathed | gasped

pub fn Voice.volume(self) -> Effort {
  if self is :sang(effort) { effort } else { 0 }
}

pub type Singer {
  pub readonly capacity: Capacity,
  pub readonly air: Air,
  pub readonly activity: Activity = :singing(0),
}
  claim @air <= @capacity
  // An empty singer always gasps.
  claim if @air == 0 { @activity is :gasping(_) }
  claim if @activity is :gasping(_) { @air <= @capacity / 2 }

pub fn Singer.new(capacity: Capacity) -> Singer { Singer { capacity, air: capacity } }

pub fn Singer.is_singing(self) -> Bool { @activity is :singing(_) }

pub fn Singer.is_breathing(self) -> Bool { @activity is :breathing(_) }

// How long it is until their breath or gasp is over.
pub fn Singer.ticks_away(self) -> Size {
  match @activity {
    :singing(_) => 0
    :breathing(left) | :gasping(left) => left
  }
}

pub spec fn Singer.is_rested(self) -> Bool { @air == @capacity and @activity is :singing(0) }

// A cue starts a breath, unless the singer is already breathing or gasping. It gives them no air.
// These rules spell out the numbers in NOTES.md, so that a slip in a constant can't change both.
pub spec fn takes_cue(before: Singer, after: Singer) -> Bool {
  after.capacity == before.capacity
    and after.air == before.air
    and if before.activity is :singing(_) {
      after.activity is :breathing(12)
    } else {
      after == before
    }
}

// Being brought in ends a breath, with no cover built up, but never a gasp. It neither gives air
// nor takes any.
pub spec fn is_brought_in(before: Singer, after: Singer) -> Bool {
  after.capacity == before.capacity
    and after.air == before.air
    and if before.activity is :breathing(_) {
      after.activity is :singing(0)
    } else {
      after == before
    }
}

// The voice is what the singer was doing for that tick, and accounts for the change in their air.
pub spec fn passes_tick(before: Singer, voice: Voice, after: Singer) -> Bool {
  after.capacity == before.capacity and match before.activity {
    :singing(_) => voice is :sang(effort) and spends(before, effort, after)
    :breathing(1) => voice == :breathed and comes_back(after, after.capacity)
    :gasping(1) => voice == :gasped and comes_back(after, after.capacity / 2)
    :breathing(left) =>
      voice == :breathed and after.air >= before.air and after.activity == :breathing(left - 1)
    :gasping(left) =>
      voice == :gasped and after.air >= before.air and after.activity == :gasping(left - 1)
  }
}

spec fn spends(before: Singer, effort: Effort, after: Singer) -> Bool {
  effort > 0
    and after.air == before.air - effort
    and if after.air == 0 { after.activity is :gasping(24) } else { after.activity is :singing(_) }
}

spec fn comes_back(singer: Singer, air: Int) -> Bool {
  singer.air == air and singer.activity is :singing(0)
}

// The most that a singer can give to the next tick.
pub spec fn Singer.utmost(self, level: Level) -> Int {
  :singing(extra) = @activity else return 0
  min(min(level + extra + 1, 2 * level), min(20, @air))
}

// Cover builds on what was really sung in the last tick, and starts from nothing after a breath.
pub spec fn Singer.remembers(self, voice: Voice, level: Level) -> Bool {
  if @activity is :singing(extra) { extra == max(voice.volume() - level, 0) } else { true }
}

pub fn Singer.cue(edit self) {
  claim takes_cue(old self, self)

  if @is_singing() { @activity = :breathing(breath_ticks) }
}

pub fn Singer.bring_in(edit self) {
  claim is_brought_in(old self, self)

  if @is_breathing() { @activity = :singing(0) }
}

// Passes one tick. `share` is this singer's part of the sound that's missing from their note.
pub fn Singer.advance(edit self, level: Level, share: Size) -> Voice {
  claim passes_tick(old self, result, self)
  claim result.volume() == min(level + share, (old self).utmost(level))
  claim @remembers(result, level)
  claim if (old self).is_singing() { result.volume() >= min(level, old @air) }

  match @activity {
    :singing(extra) => {
      effort = min(covering_effort(level, share, extra), @air)
      @air -= effort
      @activity = if @air == 0 { :gasping(gasp_ticks) } else { :singing(effort - level) }
      :sang(effort)
    }
    :breathing(left) => {
      @air = inhaled(@air, @capacity, left)
      @activity = if left == 1 { :singing(0) } else { :breathing(left - 1) }
      :breathed
    }
    :gasping(left) => {
      @air = inhaled(@air, @capacity / 2, left)
      @activity = if left == 1 { :singing(0) } else { :gasping(left - 1) }
      :gasped
    }
  }
}

// A singer leans into a gap by one more unit each tick, up to twice the written level. So every
// breath nicks the volume, and breaths that start together dent it, even on different notes.
fn covering_effort(level: Level, share: Size, last_extra: Effort) -> Effort {
  extra = min(share, min(last_extra + 1, level))
  min(level + extra, max_effort)
}

// The air after one tick of filling steadily toward `goal`.
fn inhaled(air: Air, goal: Air, ticks_left: TicksLeft) -> Air {
  if air >= goal { air } else { air + (goal - air) / ticks_left }
}
