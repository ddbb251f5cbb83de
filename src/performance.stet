// The choir sings a score from start to end, while the player cues breaths.
import ./choir { Choir }
import ./chord { Seat }
import ./recording { Recording }
import ./score { Score }

pub type Performance {
  pub readonly score: Score,
  pub readonly choir: Choir,
  pub readonly recording: Recording,
  pub readonly breaths: Size = 0,
}
  // The recording is of this score, with no tick skipped or repeated.
  claim @recording.samples.size <= @score.chords.size
  claim every tick, sample in @recording.samples { sample.chord == @score.chords[tick] }

pub fn Performance.new(take score: Score) -> Performance {
  Performance { score, choir: Choir.new(), recording: Recording.new() }
}

// The tick that will be sung next.
pub fn Performance.now(self) -> Size { @recording.samples.size }

pub fn Performance.is_over(self) -> Bool { @now() == @score.length() }

pub fn Performance.cue(edit self, seat: Seat) {
  if @choir.singers[seat].is_singing() { @breaths += 1 }
  @choir.cue(seat)
}

pub fn Performance.advance(edit self) {
  require not @is_over()

  @recording.add(@choir.sing(@score.chords[@now()]))
}

pub data Rating { percent_clean: Int, breaths: Size }

pub fn Performance.rating(self) -> Rating {
  require @is_over()

  Rating { percent_clean: @recording.percent_clean(), breaths: @breaths }
}

// Fewer breaths break a tie, so reading the gauges beats going round the choir by rote.
pub fn Rating.beats(self, other: Rating) -> Bool {
  (@percent_clean, -@breaths) > (other.percent_clean, -other.breaths)
}

pub fn Rating.summary(self) -> Text {
  "{@percent_clean}% clean in {@breaths.with_noun("breath", "breaths")}"
}
