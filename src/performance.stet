// The choir sings a score from start to end, while the player cues breaths.
import ./choir { Choir, after_singing, cues_seat, sings_tick }
import ./chord { Seat }
import ./recording { Recording }
import ./score { Score }

// A cue that started a breath, and the tick that was about to be sung.
pub data Cue { tick: Size, seat: Seat }

pub type Performance {
  pub readonly score: Score,
  pub readonly choir: Choir,
  pub readonly recording: Recording,
  pub readonly cues: List<Cue> = [],
  pub readonly is_rehearsal: Bool = false,
}
  // The recording is of this score, with no tick skipped or repeated.
  claim @recording.samples.size <= @score.chords.size
  claim every tick, sample in @recording.samples { sample.chord == @score.chords[tick] }

pub spec fn Performance.is_fresh(self) -> Bool {
  @now() == 0
    and @cues.is_empty()
    and not @is_rehearsal
    and every singer in @choir.singers { singer.is_rested() }
}

pub fn Performance.new(take score: Score) -> Performance {
  claim result.score == score and result.is_fresh()

  Performance { score, choir: Choir.new(), recording: Recording.new() }
}

// The tick that will be sung next.
pub fn Performance.now(self) -> Size { @recording.samples.size }

pub fn Performance.breaths(self) -> Size { @cues.size }

pub fn Performance.is_over(self) -> Bool {
  claim result == (@recording.samples.size == @score.chords.size)

  @now() == @score.length()
}

// A cue takes no time, and is kept just if it starts a breath.
pub spec fn is_cued(before: Performance, seat: Seat, after: Performance) -> Bool {
  starts_breath = before.choir.singers[seat].activity is :singing(_)
  cue = Cue { tick: before.now(), seat }
  cues_seat(before.choir, seat, after.choir)
    and after.cues == (if starts_breath { before.cues + [cue] } else { before.cues })
    and after.recording == before.recording
    and after.is_rehearsal == before.is_rehearsal
    and after.score == before.score
}

pub fn Performance.cue(edit self, seat: Seat) {
  claim is_cued(old self, seat, self)

  if @choir.singers[seat].is_singing() { @cues.push(Cue { tick: @now(), seat }) }
  @choir.cue(seat)
}

// The choir has sung one tick by the rules, and just that has been added to the recording.
pub spec fn is_one_tick_on(before: Performance, after: Performance) -> Bool {
  after.recording.samples.last() is some(sample)
    and after.recording.samples == before.recording.samples + [sample]
    and sings_tick(before.choir, sample, after.choir)
    and after.choir == after_singing(before.choir, sample.chord)
    and after.cues == before.cues
    and after.is_rehearsal == before.is_rehearsal
    and after.score == before.score
}

pub fn Performance.advance(edit self) {
  require not @is_over()
  claim is_one_tick_on(old self, self)

  @recording.add(@choir.sing(@score.chords[@now()]))
}

// The performance as it was at this tick, before that tick's own cues. A rested choir sings it
// again by the real rules, so nothing has to be undone. Whatever is sung on from it is a rehearsal.
pub fn Performance.back_to(self, tick: Size) -> Performance {
  require tick <= @now()

  var earlier = Performance.new(@score)
  earlier.is_rehearsal = true
  for cue in @cues {
    if cue.tick >= tick { break }
    earlier.advance_to(cue.tick)
    earlier.cue(cue.seat)
  }

  earlier.advance_to(tick)
  earlier
}

fn Performance.advance_to(edit self, tick: Size) {
  while @now() < tick { @advance() }
}

pub data Rating { percent_clean: Int, breaths: Size }

pub fn Performance.rating(self) -> Rating {
  require @is_over()
  claim result.breaths == @cues.size and result.percent_clean == @recording.percent_clean()

  Rating { percent_clean: @recording.percent_clean(), breaths: @breaths() }
}

// Fewer breaths break a tie, so reading the gauges beats going round the choir by rote.
pub fn Rating.beats(self, other: Rating) -> Bool {
  claim result
    == if @percent_clean == other.percent_clean {
      @breaths < other.breaths
    } else {
      @percent_clean > other.percent_clean
    }

  (@percent_clean, -@breaths) > (other.percent_clean, -other.breaths)
}

pub fn Rating.summary(self) -> Text {
  "{@percent_clean}% clean in {@breaths.with_noun("breath", "breaths")}"
}
