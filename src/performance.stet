// The choir sings a score from start to end, while the player cues breaths.
import ./choir {
  Choir, after_bringing_in, after_cue, after_singing, brings_all_in, cues_seat, sample_of,
  sings_tick,
}
import ./chord { Chord, Seat }
import ./recording { Recording }
import ./score { Score }

pub type Signal = breathe(Seat) | bring_in

// A cue that started a breath or cut one short, and the tick that was about to be sung.
pub data Cue { tick: Size, signal: Signal }

pub type Performance {
  pub readonly score: Score,
  pub readonly choir: Choir,
  pub readonly recording: Recording,
  pub readonly cues: List<Cue> = [],
  pub readonly is_rehearsal: Bool = false,
}
  // The recording is of this score, with no tick skipped or repeated.
  claim @recording.samples.size <= @score.chords.size
  claim every tick, sample in @recording.samples { sample.chord == @score.chords[tick] }

  // The cues are in order, and each started a breath or cut one short.
  claim every at, cue in @cues {
    cue.tick <= @recording.samples.size
      and (every before in 0..at { @cues[before].tick <= cue.tick })
      and heeds(unbroken(@score.chords, @cues[..at], cue.tick), cue.signal)
  }

  // However it came about, it's what one unbroken performance with those cues would give.
  claim @choir == unbroken(@score.chords, @cues, @recording.samples.size)
  claim every tick, sample in @recording.samples {
    sample == sample_of(unbroken(@score.chords, @cues, tick), @score.chords[tick])
  }

spec fn heeds(choir: Choir, signal: Signal) -> Bool {
  match signal {
    :breathe(seat) => choir.singers[seat].activity is :singing(_)
    :bring_in => any singer in choir.singers { singer.activity is :breathing(_) }
  }
}

// The choir that's about to sing this tick, having begun rested and sung straight through with
// these cues.
spec fn unbroken(chords: [Chord], cues: [Cue], tick: Int) -> Choir {
  decreases cues.size + max(tick, 0)

  if cues.last() is some(cue) and cue.tick >= tick {
    choir = unbroken(chords, cues[..cues.size - 1], tick)
    if cue.tick > tick { return choir }
    return match cue.signal {
      :breathe(seat) => after_cue(choir, seat)
      :bring_in => after_bringing_in(choir)
    }
  }

  if not 0 < tick <= chords.size { return Choir.new() }
  after_singing(unbroken(chords, cues, tick - 1), chords[tick - 1])
}

pub spec fn Performance.is_fresh(self) -> Bool {
  @now() == 0
    and @cues.is_empty()
    and not @is_rehearsal
    and every singer in @choir.singers { singer.is_rested() }
}

pub fn Performance.new(take score: Score) -> Performance {
  claim result.score == score and result.is_fresh()

  Performance { score, choir: Choir.new(), recording: Recording.new() }
}

// The tick that will be sung next.
pub fn Performance.now(self) -> Size { @recording.samples.size }

pub fn Performance.breaths(self) -> Size { @cues.count(cue => cue.signal is :breathe(_)) }

pub fn Performance.is_over(self) -> Bool {
  claim result == (@recording.samples.size == @score.chords.size)

  @now() == @score.length()
}

// A cue takes no time, and is kept just if it starts a breath or cuts one short.
pub spec fn is_cued(before: Performance, signal: Signal, after: Performance) -> Bool {
  is_obeyed = match signal {
    :breathe(seat) => cues_seat(before.choir, seat, after.choir)
    :bring_in => brings_all_in(before.choir, after.choir)
  }

  cue = Cue { tick: before.now(), signal }
  is_obeyed
    and after.cues == (if heeds(before.choir, signal) { before.cues + [cue] } else { before.cues })
    and after.recording == before.recording
    and after.is_rehearsal == before.is_rehearsal
    and after.score == before.score
}

pub fn Performance.cue(edit self, signal: Signal) {
  claim is_cued(old self, signal, self)

  cue = Cue { tick: @now(), signal }
  match signal {
    :breathe(seat) if @choir.singers[seat].is_singing() => @choir.cue(seat)
    :bring_in if @choir.singers.any(singer => singer.is_breathing()) => @choir.bring_in()
    :breathe(_) | :bring_in => return
  }

  @cues.push(cue)
}

// The choir has sung one tick by the rules, and just that has been added to the recording.
pub spec fn is_one_tick_on(before: Performance, after: Performance) -> Bool {
  after.recording.samples.last() is some(sample)
    and after.recording.samples == before.recording.samples + [sample]
    and sings_tick(before.choir, sample, after.choir)
    and after.choir == after_singing(before.choir, sample.chord)
    and after.cues == before.cues
    and after.is_rehearsal == before.is_rehearsal
    and after.score == before.score
}

pub fn Performance.advance(edit self) {
  require not @is_over()
  claim is_one_tick_on(old self, self)

  @recording.add(@choir.sing(@score.chords[@now()]))
}

// It's a rehearsal, with just the ticks and the cues that `later` had before this tick.
pub spec fn Performance.is_earlier_in(self, later: Performance) -> Bool {
  @score == later.score
    and @is_rehearsal
    and @now() <= later.now()
    and @recording.samples == later.recording.samples[..@now()]
    and @cues.size <= later.cues.size
    and @cues == later.cues[..@cues.size]
    and every at, cue in later.cues { (cue.tick < @now()) == (at < @cues.size) }
}

// The performance as it was at this tick, before that tick's own cues. A rested choir sings it
// again by the real rules, so nothing has to be undone. Whatever is sung on from it is a rehearsal.
pub fn Performance.back_to(self, tick: Size) -> Performance {
  require tick <= @now()
  claim result.is_earlier_in(self) and result.now() == tick

  var earlier = Performance.new(@score)
  earlier.is_rehearsal = true
  for at, cue in @cues {
    invariant earlier.score == @score and earlier.is_rehearsal and earlier.cues == @cues[..at]
    invariant earlier.now() == if at == 0 { 0 } else { @cues[at - 1].tick }
    invariant at == 0 or @cues[at - 1].tick < tick

    if cue.tick >= tick { break }
    earlier.advance_to(cue.tick)
    earlier.cue(cue.signal)
  }

  earlier.advance_to(tick)
  prove every sung in 0..tick {
    unbroken(@score.chords, @cues, sung) == unbroken(@score.chords, earlier.cues, sung)
  } by {
    later_cues_change_nothing(@score.chords, @cues, earlier.cues.size, sung)
  }

  earlier
}

proof fn later_cues_change_nothing(chords: [Chord], cues: [Cue], kept: Int, tick: Int) {
  require 0 <= kept <= cues.size and every at in kept..cues.size { cues[at].tick > tick }
  claim unbroken(chords, cues, tick) == unbroken(chords, cues[..kept], tick)

  if kept < cues.size {
    later_cues_change_nothing(chords, cues[..cues.size - 1], kept, tick)
  }
}

fn Performance.advance_to(edit self, tick: Size) {
  claim @now() == max((old self).now(), tick)
  claim (@score, @cues, @is_rehearsal) == (old @score, old @cues, old @is_rehearsal)

  while @now() < tick { @advance() }
}

pub data Rating { percent_clean: Int, breaths: Size }

pub fn Performance.rating(self) -> Rating {
  require @is_over()
  claim result.breaths == @cues.count(cue => cue.signal != :bring_in)
  claim result.percent_clean == @recording.percent_clean()

  Rating { percent_clean: @recording.percent_clean(), breaths: @breaths() }
}

// Fewer breaths break a tie, so reading the gauges beats going round the choir by rote.
pub fn Rating.beats(self, other: Rating) -> Bool {
  claim result
    == if @percent_clean == other.percent_clean {
      @breaths < other.breaths
    } else {
      @percent_clean > other.percent_clean
    }

  (@percent_clean, -@breaths) > (other.percent_clean, -other.breaths)
}

pub fn Rating.summary(self) -> Text {
  "{@percent_clean}% clean in {@breaths.with_noun("breath", "breaths")}"
}
