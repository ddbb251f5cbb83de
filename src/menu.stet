// The first screen: how to play, and the choice of piece and tempo.
import extra/tui { Frame, Style }
import ./app { App, Tempo }
import ./fault { Kind }
import ./paint
import ./repertoire { Piece }

const introduction: [Str; 5] = [
  "A choir can hold a chord forever, if its singers breathe in turns.",
  "",
  "Press a singer's key to cue a breath. Others on the same note sing harder to",
  "cover the gap, and spend their own air faster. Cue each singer before the ×",
  "on their line reaches them, or they'll run out and gasp.",
]

table meaning(kind: Kind) -> Str {
  :hole     => "Nobody is singing one of the notes."
  :scramble => "Someone gasps, or over half of a note's singers are away."
  :lurch    => "The whole chord sags, as when several breaths start together."
}

pub fn draw(edit frame: Frame, app: App) {
  frame.put(0, 1, "━".repeat(frame.columns), paint.good)
  frame.put(4, 1, "  T H E   E N D L E S S   C H O R D  ", paint.strong)
  for index, line in introduction { frame.put(2, 3 + index, line, paint.plain) }
  for index, kind in Kind.all {
    frame.put(2, 9 + index, "{paint.fault_mark(kind)} {kind.name}", paint.fault_style(kind))
    frame.put(15, 9 + index, meaning(kind), paint.plain)
  }

  for index, piece in Piece.all {
    frame.put(2, 13 + index, " {piece.title.pad_end(20)}", Style { reverse: piece == app.piece })
    if app.best.get((piece, app.tempo)) is some(best) {
      frame.append("  best: {best.summary()}", paint.good)
    }
  }

  frame.put(3, 19, app.piece.hint, Style { italic: true })
  frame.put(3, 21, "Tempo  ", paint.faint)
  for tempo in Tempo.all {
    frame.append(" {tempo.name} ", Style { reverse: tempo == app.tempo })
  }
}

pub fn draw_footer(edit frame: Frame) {
  paint.key_help(edit frame, [
    ("↑↓", "piece"),
    ("←→", "tempo"),
    ("Enter", "take the stage"),
    ("Esc", "quit"),
  ])
}
