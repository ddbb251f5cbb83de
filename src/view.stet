// Which screen is shown, and what each key does.
import extra/term_ui as ui
import extra/tui { Frame }
import ./app { App }
import ./chord { seats }
import ./menu
import ./question
import ./review
import ./roster
import ./stage

const min_columns = 80
const min_rows = 24

// This runs again after every key or timer, so the state changes only inside a handler.
pub fn show(edit app: App) {
  // Ctrl-Z pauses the piece, and is then passed on, so that it still suspends the program.
  ui.intercept_keys(event => {
    if event is :key(:char('z'), :ctrl) { app.pause() }
    false
  })

  ui.with_size((columns, rows) => {
    if columns < min_columns or rows < min_rows {
      // Nobody can cue singers whom they can't see. Pausing again does no harm.
      app.pause()
      ui.text(
        "Please make the window at least {min_columns} by {min_rows}, or press Ctrl-C to quit."
      )
      return
    }

    handle_keys(edit app)
    ui.canvas((edit frame) => {
      draw_screen(edit frame, app)
      draw_footer(edit frame, app)
    })
  })
}

fn draw_screen(edit frame: Frame, app: App) {
  match app.phase {
    :menu => menu.draw(edit frame, app)
    :paused | :singing => stage.draw(edit frame, app)
    :review(selected) => review.draw(edit frame, app, selected)
  }
}

// The footer has any message, and help on the keys that work.
fn draw_footer(edit frame: Frame, app: App) {
  if app.question is some(asked) { return question.draw(edit frame, asked) }
  match app.phase {
    :menu => menu.draw_footer(edit frame)
    :paused => stage.draw_paused_footer(edit frame, app)
    :singing => stage.draw_singing_footer(edit frame, app.performance.recording)
    :review(_) => review.draw_footer(edit frame)
  }
}

fn handle_keys(edit app: App) {
  match app.phase {
    _ if app.question is not none => question_keys(edit app)
    :menu => menu_keys(edit app)
    :paused => paused_keys(edit app)
    :singing => singing_keys(edit app)
    :review(_) => review_keys(edit app)
  }

  if ui.is_pressed(:escape) and app.escape() == :quit { ui.quit() }
}

fn menu_keys(edit app: App) {
  if ui.is_pressed(:up) { app.select_piece(-1) }
  if ui.is_pressed(:down) { app.select_piece(1) }
  if ui.is_pressed(:left) { app.select_tempo(-1) }
  if ui.is_pressed(:right) { app.select_tempo(1) }
  if ui.is_pressed(:enter) or ui.is_pressed(:char(' ')) { app.take_stage() }
}

fn paused_keys(edit app: App) {
  if ui.is_pressed(:char(' ')) or ui.is_pressed(:enter) { app.resume() }
  if ui.is_pressed(:left) { app.look(:beat_back) }
  if ui.is_pressed(:right) { app.look(:beat_on) }
  if ui.is_pressed(:char(',')) { app.look(:tick_back) }
  if ui.is_pressed(:char('.')) { app.look(:tick_on) }
}

fn singing_keys(edit app: App) {
  for seat in seats {
    if is_typed(roster.keys[seat]) { app.cue(:breathe(seat)) }
  }

  if is_typed('b') { app.cue(:bring_in) }
  if ui.is_pressed(:char(' ')) { app.pause() }
  if ui.every("tick", app.tempo.tick) { app.tick() }
}

// None of these is a singer's key, so a late cue can't dismiss the review.
fn review_keys(edit app: App) {
  if ui.is_pressed(:up) or ui.is_pressed(:left) { app.select_incident(-1) }
  if ui.is_pressed(:down) or ui.is_pressed(:right) { app.select_incident(1) }
  if ui.is_pressed(:enter) { app.take_stage() }
  if is_typed('r') { app.revisit_incident() }
}

fn question_keys(edit app: App) {
  if is_typed('y') and app.answer_yes() == :quit { ui.quit() }
  if is_typed('n') { app.answer_no() }
}

// Caps Lock is beside the tenors' keys, so a capital counts too.
fn is_typed(key: Char) -> Bool {
  ui.is_pressed(:char(key)) or ui.is_pressed(:char(key.upper_ascii()))
}
