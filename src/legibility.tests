// Judges a screen's colors, knowing nothing about the terminal's theme.
import extra/tui { Color, Frame, Run, Style }

// Returns the strongest of a color's red, green and blue, or none if that's up to the theme, as the
// usual color and the first 16 are.
fn brightness(color: Color) -> Int? {
  match color {
    :numbered(n) if n >= 232 => 8 + 10 * (Int(n) - 232)
    :numbered(n) if n >= 16 => {
      cube = Int(n) - 16
      [0, 95, 135, 175, 215, 255][max(cube / 36, max(cube / 6 % 6, cube % 6))]
    }
    else => none
  }
}

// A highlight has the same two colors, reversed.
fn is_light_on_dark(run: Run) -> Bool {
  is_dark = brightness(run.style.background) is some(paper) and paper < 32
  is_light = brightness(run.style.color) is some(ink) and ink >= 128
  is_dark and (is_light or (run.text.is_blank() and not run.style.reverse))
}

// Returns the first stretch of cells that isn't sure to be light on dark, even if it's blank.
pub fn first_flaw(frame: Frame) -> Run? {
  // A row's runs leave out its trailing spaces, so each row gets a mark after its last cell.
  var marked = Frame.new((frame.columns + 1, frame.rows))
  marked.put_frame(0, 0, frame)
  for row in 0..frame.rows {
    marked.put(frame.columns, row, "|", Style { color: :numbered(231), background: :numbered(16) })
  }

  for row in marked.runs() {
    if row.first_where(run => not is_light_on_dark(run)) is some(run) { return run }
  }

  none
}
