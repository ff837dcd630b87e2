// The fixed-size stage that everything is drawn on, and the styles that its parts share.
import extra/tui { Color, Frame, Style }
import ./clauses { Clause }

pub const width = 80
pub const height = 24

// Every color is numbered from 16 up. The terminal's theme chooses the others, such as `:red`, and
// a light theme makes them dark.
pub const base = Style { color: :numbered(254), background: :numbered(232) }
pub const red: Color = :numbered(160)
pub const yellow: Color = :numbered(184)
pub const green: Color = :numbered(40)

// A style that leaves out a color gets it from `base`, which the view puts under the whole window.
pub const plain = Style {}
pub const strong = Style { bold: true }
pub const faint = Style { dim: true }
pub const good = Style { color: green }
pub const bad = Style { color: red }
pub const brass = Style { color: :numbered(178) }

const clause_shades: [u8; 6] = [45, 213, 214, 141, 156, 216]

// Each clause on the agenda has a color of its own, so that its halves are easy to spot.
pub fn clause_style(agenda: [Clause], clause: Clause) -> Style {
  index = agenda.find(clause) else panic("every clause that's dealt is on the agenda")
  Style { color: :numbered(clause_shades[index]) }
}

pub fn put_centered(edit frame: Frame, middle: Int, row: Int, text: Str, style: Style) {
  frame.put(middle - text.char_count() / 2, row, text, style)
}

// Draws a border, and blanks what's inside it.
pub fn put_box(edit frame: Frame, left: Int, top: Int, columns: Size, rows: Size, style: Style) {
  (edge, inside) = ("─".repeat(columns - 2), " ".repeat(columns - 2))
  frame.put(left, top, "╭{edge}╮", style)
  for row in 1..rows - 1 { frame.put(left, top + row, "│{inside}│", style) }
  frame.put(left, top + rows - 1, "╰{edge}╯", style)
}
