// The fixed-size stage that everything is drawn on, and the styles that its parts share.
import extra/tui { Frame, Style }

pub const width = 80
pub const height = 24

pub const plain = Style {}
pub const strong = Style { bold: true }
pub const faint = Style { dim: true }
pub const good = Style { color: :green }
pub const bad = Style { color: :red }
pub const brass = Style { color: :numbered(178) }

pub fn put_centered(edit frame: Frame, middle: Int, row: Int, text: Str, style: Style) {
  frame.put(middle - text.char_count() / 2, row, text, style)
}
