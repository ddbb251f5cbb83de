// Where the player is in the game, and what they can do there.
import ./chord { Seat }
import ./performance { Performance, Rating }
import ./repertoire { Piece }

// The choir is `waiting` before the first beat, and during a pause.
pub type Phase = menu | waiting | singing | review(selected: Size)

// The tempo changes how long a tick lasts, and nothing else.
pub table Tempo | tick: Duration {
  slow          | 160ms
  steady        | 100ms
  brisk         | 75ms
}

pub type App {
  pub readonly phase: Phase = :menu,
  pub readonly piece: Piece = :first_breath,
  pub readonly tempo: Tempo = :steady,
  pub readonly performance: Performance,
  pub readonly best: Map<(Piece, Tempo), Rating> = Map(),
}

pub fn App.new() -> App {
  App { performance: Performance.new(Piece.first_breath.score()) }
}

pub fn App.select_piece(edit self, step: Int) {
  @piece = Piece.all[(Int(@piece) + step).floor_mod(Piece.all.size)]
}

pub fn App.select_tempo(edit self, step: Int) {
  @tempo = Tempo.all[(Int(@tempo) + step).floor_mod(Tempo.all.size)]
}

pub fn App.open_menu(edit self) { @phase = :menu }

// Readies a rested choir at the start of the piece.
pub fn App.take_stage(edit self) {
  @performance = Performance.new(@piece.score())
  @phase = :waiting
}

pub fn App.resume(edit self) {
  if @phase == :waiting { @phase = :singing }
}

pub fn App.pause(edit self) {
  if @phase == :singing { @phase = :waiting }
}

pub fn App.cue(edit self, seat: Seat) {
  if @phase == :singing { @performance.cue(seat) }
}

pub fn App.tick(edit self) {
  if @phase != :singing { return }
  @performance.advance()
  if not @performance.is_over() { return }

  rating = @performance.rating()
  edit best = @best.get_or_insert((@piece, @tempo), rating)
  if rating.beats(best) { best = rating }
  @phase = :review(0)
}

// Moves through the review's incidents, and round from the last to the first.
pub fn App.select_incident(edit self, step: Int) {
  count = @performance.recording.incidents.size
  if @phase is :review(selected) and count > 0 {
    @phase = :review((selected + step).floor_mod(count))
  }
}
