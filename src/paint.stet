// The styles and small drawings that the screens share.
import extra/tui { Frame, Style }
import ./fault { Kind }
import ./performance { Performance }
import ./recording { Recording }

pub const plain = Style {}
pub const strong = Style { bold: true }
pub const faint = Style { color: :numbered(244) }
pub const good = Style { color: :numbered(72) }
pub const warning = Style { color: :numbered(214), bold: true }
pub const alarm = Style { color: :numbered(196), bold: true }

// A breath is pale blue in a gauge and at its `v`, so it can't be taken for a warning or a fault.
pub const breath = Style { color: :numbered(117) }

// Lists keys and what they do, on the last row.
pub fn key_help(edit frame: Frame, keys: [(Str, Str)]) {
  frame.put(0, frame.rows - 1, " ", plain)
  for (key, action) in keys {
    frame.append(key, strong)
    frame.append(" {action}   ", faint)
  }
}

// Follows a title, to say that the piece is being rehearsed.
pub fn rehearsal_label(edit frame: Frame, performance: Performance) {
  if performance.is_rehearsal { frame.append("  Rehearsal", warning) }
}

pub table fault_style(kind: Kind) -> Style {
  :hole     => alarm
  :scramble => warning
  :lurch    => Style { color: :numbered(171), bold: true }
}

pub table fault_mark(kind: Kind) -> Str {
  :hole     => "○"
  :scramble => "!"
  :lurch    => "▼"
}

// Counts the incidents of each kind.
pub fn tallies(edit frame: Frame, column: Int, row: Int, recording: Recording) {
  frame.put(column, row, "", plain)
  for kind in Kind.all {
    count = recording.count(kind)
    style = if count == 0 { faint } else { fault_style(kind) }
    frame.append("{fault_mark(kind)} {count.with_noun(kind.name, kind.plural)}  ", style)
  }
}
