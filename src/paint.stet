// The styles and small drawings that the screens share.
import extra/tui { Frame, Style }

pub const plain = Style {}
pub const strong = Style { bold: true }
pub const faint = Style { color: :numbered(244) }
pub const good = Style { color: :numbered(72) }
pub const warning = Style { color: :numbered(214), bold: true }
pub const alarm = Style { color: :numbered(196), bold: true }

// Lists keys and what they do, on the last row.
pub fn key_help(edit frame: Frame, keys: [(Str, Str)]) {
  frame.put(0, frame.rows - 1, " ", plain)
  for (key, action) in keys {
    frame.append(key, strong)
    frame.append(" {action}   ", faint)
  }
}
