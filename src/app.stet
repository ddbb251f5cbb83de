// Where the player is in the game, and what they can do there.
import ./chord { Seat }
import ./performance { Performance }
import ./repertoire { Piece }

// The choir is `waiting` before the first beat, and during a pause.
pub type Phase = waiting | singing | review(selected: Size)

pub type App {
  pub readonly phase: Phase = :waiting,
  pub readonly piece: Piece = :first_breath,
  pub readonly performance: Performance,
}

pub fn App.new() -> App {
  App { performance: Performance.new(Piece.first_breath.score()) }
}

// Readies a rested choir at the start of the piece.
pub fn App.take_stage(edit self) {
  @performance = Performance.new(@piece.score())
  @phase = :waiting
}

pub fn App.resume(edit self) {
  if @phase == :waiting { @phase = :singing }
}

pub fn App.pause(edit self) {
  if @phase == :singing { @phase = :waiting }
}

pub fn App.cue(edit self, seat: Seat) {
  if @phase == :singing { @performance.cue(seat) }
}

pub fn App.tick(edit self) {
  if @phase != :singing { return }
  @performance.advance()
  if @performance.is_over() { @phase = :review(0) }
}

// Moves through the review's incidents, and round from the last to the first.
pub fn App.select_incident(edit self, step: Int) {
  count = @performance.recording.incidents.size
  if @phase is :review(selected) and count > 0 {
    @phase = :review((selected + step).floor_mod(count))
  }
}
