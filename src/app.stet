// Where the player is in the game, and what they can do there.
import ./performance { Cue, Performance, Rating, Signal, is_cued, is_one_tick_on }
import ./repertoire { Piece }
import ./score { ticks_per_beat }

// The stage opens `paused`, before the first beat.
pub type Phase = menu | paused | singing | review(selected: Size)

// What Esc asks before anything is lost. The phase stays as it was until they answer.
pub type Question = leave_piece | leave_review | quit

// How a key moves through the piece in a pause.
pub type Move = beat_back | tick_back | tick_on | beat_on

// Whether the program should go on after a key.
pub type Outcome = carry_on | quit

// The tempo changes how long a tick lasts, and nothing else.
pub table Tempo | tick: Duration {
  slow          | 160ms
  steady        | 100ms
  brisk         | 75ms
}

// A review to return to, and the incident that was selected in it.
pub data ReturnPoint { performance: Performance, selected: Size }

// How many beats before a fault its rehearsal opens.
const lead_in_beats = 4

pub type App {
  pub readonly phase: Phase = :menu,
  pub readonly question: Question? = none,
  pub readonly piece: Piece = :first_breath,
  pub readonly tempo: Tempo = :steady,
  pub readonly performance: Performance,

  // The performance as it was at the tick that the player is looking back at.
  pub readonly earlier: Performance? = none,

  // Whether a tick has been sung since they came to the stage, even if it has since been dropped.
  pub readonly has_sung: Bool = false,

  // This is none if they came to the stage for a fresh performance.
  pub readonly came_from: ReturnPoint? = none,
  pub readonly best: Map<(Piece, Tempo), Rating> = Map(),
}
  claim match @phase {
    :menu => true
    :singing => not @performance.is_over()
    :paused => not @shown().is_over()
    :review(selected) => can_review(@performance, selected)
  }

  // What's sung is the chosen piece, at one tempo, so a result can't be put down to another.
  claim @phase == :menu or @performance.score == @piece.score()
  claim every method {
    (old self).is_in(:menu) or (@piece, @tempo) == (old @piece, old @tempo)
  }

  // Nothing else that the player does can touch the choir, the recording or the best results.
  claim every pub method except [take_stage, resume, cue, tick] {
    @performance == old @performance or (old @came_from is not none and has_left(old self, self))
  }

  claim every method except [tick] { identical(@best, old @best) }

  // A piece that's under way ends only by being sung to its end, or by a yes.
  claim every pub method except [tick, answer_yes] { @is_under_way() == (old self).is_under_way() }
  claim @has_sung == @is_under_way()
  claim if @is_on_stage() and @came_from is none and @performance.now() > 0 { @is_under_way() }

  // A review is lost only to a fresh performance, to a yes, or to a rehearsal that's finished.
  claim every pub method except [take_stage, answer_yes, tick] {
    @reviewed() == (old self).reviewed()
  }

  claim every pub method {
    if (old self).is_on_stage() and @phase is not :review(_) {
      @reviewed() == (old self).reviewed()
    }
  }

  // Only an answer does anything while a question shows, and no question is asked needlessly.
  claim every pub method except [answer_yes, answer_no] {
    if old @question is not none { identical(self, old self) }
  }

  claim if @question is some(question) {
    match question {
      :leave_piece => @phase == :paused and @is_under_way()
      :leave_review => @phase is :review(_)
      :quit => @phase == :menu and not @best.is_empty()
    }
  }

  // What they look back at is this very performance, as it was.
  claim if @earlier is some(earlier) {
    @phase == :paused and earlier.is_earlier_in(@performance) and earlier.now() < @performance.now()
  }

  // The review that they came from waits for them, unchanged, and they can only rehearse meanwhile.
  claim if @came_from is some(review) {
    @is_on_stage()
      and (@performance == review.performance or @performance.is_rehearsal)
      and review.performance.score == @piece.score()
      and can_review(review.performance, review.selected)
  }

  claim every pub method {
    if (old self).is_on_stage() and @is_on_stage() { @came_from == old @came_from }
  }

  // While a piece could still set a best result, no tick or cue of it is ever taken back.
  claim every pub method {
    if (old self).is_on_stage() and @is_on_stage() and not @performance.is_rehearsal {
      not (old @performance).is_rehearsal
        and @performance.recording.samples.starts_with((old @performance).recording.samples)
        and @performance.cues.starts_with((old @performance).cues)
    }
  }

spec fn can_review(performance: Performance, selected: Size) -> Bool {
  performance.is_over() and selected < max(performance.recording.incidents.size, 1)
}

spec fn App.is_on_stage(self) -> Bool { @phase is :paused | :singing }

spec fn App.is_under_way(self) -> Bool { @is_on_stage() and @has_sung }

// The performance whose review they're in, or can go back to.
spec fn App.reviewed(self) -> Performance? {
  if @phase is :review(_) { @performance } else { @came_from?.performance }
}

// They're back in the review that they came from, or else in the menu.
spec fn has_left(before: App, after: App) -> Bool {
  if before.came_from is some(review) {
    after.is_in(:review(review.selected)) and after.performance == review.performance
  } else {
    after.is_in(:menu)
  }
}

pub fn App.new() -> App {
  claim result.best.is_empty()

  App { performance: Performance.new(Piece.first_breath.score()) }
}

// Whether they're in this phase, with no question in the way.
pub fn App.is_in(self, phase: Phase) -> Bool {
  // The code and its claims both call this, so neither would notice a slip in it.
  claim result == ((@phase, @question) == (phase, none))

  @phase == phase and @question is none
}

// What the stage shows.
pub fn App.shown(self) -> read Performance {
  if @earlier is some(earlier) { earlier } else { @performance }
}

// The cues that hadn't yet been given at the tick that's shown.
pub fn App.cues_to_come(self) -> [Cue] {
  claim every cue: Cue {
    result.has(cue)
      == (@earlier is some(earlier) and cue.tick >= earlier.now() and @performance.cues.has(cue))
  }

  @performance.cues[@shown().cues.size..]
}

pub fn App.select_piece(edit self, step: Int) {
  if not @is_in(:menu) { return }
  @piece = Piece.all[(Int(@piece) + step).floor_mod(Piece.all.size)]
}

pub fn App.select_tempo(edit self, step: Int) {
  if not @is_in(:menu) { return }
  @tempo = Tempo.all[(Int(@tempo) + step).floor_mod(Tempo.all.size)]
}

// Goes back a step, but asks first if that would lose anything.
pub fn App.escape(edit self) -> Outcome {
  // Quitting would lose the piece and the results, so Esc does it just if there are neither.
  claim (result == :quit) == ((old self).is_in(:menu) and (old @best).is_empty())
  claim if old @question is none {
    match old @phase {
      :singing => @is_in(:paused)
      :paused if (old self).is_under_way() => @question == :leave_piece
      :paused => has_left(old self, self)
      :review(_) => @question == :leave_review and @phase == old @phase
      :menu => result == :quit or @question == :quit
    }
  }

  claim if @is_on_stage() { @earlier == old @earlier }

  if @question is not none { return :carry_on }
  match @phase {
    :singing => @phase = :paused
    :paused if @has_sung => @question = :leave_piece
    :paused => @leave_stage()
    :review(_) => @question = :leave_review
    :menu if @best.is_empty() => return :quit
    :menu => @question = :quit
  }

  :carry_on
}

pub fn App.answer_yes(edit self) -> Outcome {
  claim (result == :quit) == (old @question == :quit)
  claim match old @question {
    some(:leave_piece) => has_left(old self, self)
    some(:leave_review) => @is_in(:menu)
    some(:quit) | none => identical(self, old self)
  }

  question = @question else return :carry_on
  match question {
    :leave_piece => @leave_stage()
    :leave_review => (@phase, @question) = (:menu, none)
    :quit => return :quit
  }

  :carry_on
}

pub fn App.answer_no(edit self) {
  claim identical(self, App { ..old self, question: none })

  @question = none
}

fn App.leave_stage(edit self) {
  require @phase == :paused

  @question = none
  @earlier = none
  @has_sung = false
  if @came_from.take() is some(review) {
    @performance = review.performance
    @phase = :review(review.selected)
  } else {
    @phase = :menu
  }
}

// Readies a rested choir at the start of the piece.
pub fn App.take_stage(edit self) {
  require @phase is :menu | :review(_) and @question is none
  claim @is_in(:paused) and @performance.is_fresh() and @earlier is none and @came_from is none

  @performance = Performance.new(@piece.score())
  @phase = :paused
}

// Opens the stage from the review, a few beats before the selected incident.
pub fn App.revisit_incident(edit self) {
  claim if old @phase is :review(index) and old @question is none {
    beat = (@performance.recording.incidents.get(index)?.start else 0) / 10 + 1
    @is_in(:paused)
      and @shown().now() == (if beat > 4 { 10 * (beat - 5) } else { 0 })
      and @came_from == ReturnPoint { performance: old @performance, selected: index }
  } else {
    identical(self, old self)
  }

  :review(selected) = @phase else return
  if @question is not none { return }
  start = @performance.recording.incidents.get(selected)?.start else 0
  @earlier = @performance.back_to(max(start / ticks_per_beat - lead_in_beats, 0) * ticks_per_beat)
  @came_from = ReturnPoint { performance: @performance, selected }
  @phase = :paused
}

pub fn App.look(edit self, move: Move) {
  // Looking changes nothing but which tick is shown.
  claim identical(self, App { ..old self, earlier: @earlier })
  claim if not @is_in(:paused) { @earlier == old @earlier }

  claim if @is_in(:paused) {
    from = (old self).shown().now()
    last = if @performance.is_over() { @performance.now() - 1 } else { @performance.now() }
    @shown().now() == match move {
      :beat_back => max(from - 1, 0) / 10 * 10
      :tick_back => max(from - 1, 0)
      :tick_on => min(from + 1, last)
      :beat_on => min(from / 10 * 10 + 10, last)
    }
  }

  if not @is_in(:paused) { return }

  // The stage needs a tick to sing, so it can't show the very end of a finished piece.
  furthest = min(@performance.now(), @performance.score.length() - 1)
  tick = destination(move, @shown().now()).clamp(0, furthest)
  @earlier = if tick < @performance.now() { @performance.back_to(tick) } else { none }
}

fn destination(move: Move, from: Size) -> Int {
  match move {
    :beat_back => from.round_up(ticks_per_beat) - ticks_per_beat
    :tick_back => from - 1
    :tick_on => from + 1
    :beat_on => (from + 1).round_up(ticks_per_beat)
  }
}

// Sings on from the tick that's shown, and drops all that came after it.
pub fn App.resume(edit self) {
  claim if (old self).is_in(:paused) {
    @phase == :singing and @performance == (old self).shown()
  } else {
    identical(self, old self)
  }

  if not @is_in(:paused) { return }
  if @earlier.take() is some(earlier) { @performance = earlier }
  @phase = :singing
}

pub fn App.pause(edit self) {
  if @phase == :singing { @phase = :paused }
}

pub fn App.cue(edit self, signal: Signal) {
  claim if old @phase == :singing {
    is_cued(old @performance, signal, @performance)
  } else {
    identical(self, old self)
  }

  // Nobody gains or loses air by a cue, or escapes a gasp.
  claim every seat, was in (old @performance).choir.singers {
    singer = @performance.choir.singers[seat]
    singer.air == was.air and (was.activity is not :gasping(_) or singer.activity == was.activity)
  }

  claim if signal == :bring_in { @performance.breaths() == (old @performance).breaths() }

  if @phase == :singing { @performance.cue(signal) }
}

pub fn App.tick(edit self) {
  claim if old @phase == :singing {
    is_one_tick_on(old @performance, @performance)
      and @is_in(if @performance.is_over() { :review(0) } else { :singing })
      and @is_under_way() == not @performance.is_over()
  } else {
    identical(self, old self)
  }

  // A best result changes just when its piece is finished at its tempo, and it's beaten. A
  // rehearsal doesn't count.
  claim every key: (Piece, Tempo) {
    was = (old @best).get(key)
    is_finished = key == (old @piece, old @tempo)
      and old @phase == :singing
      and @performance.is_over()
      and not @performance.is_rehearsal
    if is_finished and (was is none or (was is some(best) and @performance.rating().beats(best))) {
      @best.get(key) == @performance.rating()
    } else {
      @best.get(key) == was
    }
  }

  if @phase != :singing { return }
  @advance()
  if @performance.is_over() and not @performance.is_rehearsal {
    keep_best(edit @best, (@piece, @tempo), @performance.rating())
  }
}

// Sings a tick. The last one opens the review in the same step, because App's claims allow no stage
// with nothing left to sing.
fn App.advance(edit self) {
  require @phase == :singing

  @performance.advance()
  @has_sung = not @performance.is_over()
  if @performance.is_over() { (@phase, @came_from) = (:review(0), none) }
}

fn keep_best(edit results: Map<(Piece, Tempo), Rating>, key: (Piece, Tempo), rating: Rating) {
  edit best = results.get_or_insert(key, rating)
  if rating.beats(best) { best = rating }
}

// Moves through the review's incidents, and round from the last to the first.
pub fn App.select_incident(edit self, step: Int) {
  count = @performance.recording.incidents.size
  if @phase is :review(selected) and @question is none and count > 0 {
    @phase = :review((selected + step).floor_mod(count))
  }
}
