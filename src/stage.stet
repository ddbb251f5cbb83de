// The screen on which a piece is sung.
import extra/tui { Frame }
import ./app { App }
import ./lanes
import ./paint
import ./roster

pub fn draw(edit frame: Frame, app: App) {
  top = frame.rows - roster.rows - 2
  frame.put(1, 0, app.piece.title, paint.strong)
  roster.draw(edit frame, top, app.performance.choir)
  lanes.draw(edit frame, top, app.performance)
  if app.phase == :waiting {
    paint.key_help(edit frame, [("Space", "sing"), ("Esc", "leave")])
  } else {
    paint.key_help(edit frame, [("123 qwe asd zxc", "cue a breath"), ("Space", "pause")])
  }
}
