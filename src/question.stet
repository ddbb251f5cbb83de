// The question that Esc asks, which takes the place of a screen's message and key help.
import extra/tui { Frame }
import ./app { Question }
import ./paint
import ./stage

pub fn draw(edit frame: Frame, question: Question) {
  (row, words, action): (Int, Text, Str) = match question {
    :leave_piece => (stage.message_row(frame), "Leave this piece?", "leave")
    // A full page of incidents reaches this row, so the question has to cover all of it.
    :leave_review => (frame.rows - 2, "Leave this review?".pad_end(frame.columns), "leave")
    :quit => (frame.rows - 2, "Quit, and lose your best results?", "quit")
  }

  frame.put(1, row, words, paint.warning)
  paint.key_help(edit frame, [("y", action), ("n", "stay")])
}
