// Draws the part of the rail that's passing the attendant.
import extra/tui { Frame, Style }
import ./coats { Coat, Color, Cut, Hook, hook_count }
import ./game { Game }
import ./motor { steps_per_hook }
import ./stage { brass, faint, put_centered, strong }

const top = 14
const pointer_column = stage.width / 2

// How many hooks can be seen on each side of the pointer, even in part.
const reach = 5

table picture(cut: Cut) -> [Str; 4] {
  :cape   => ["  ▟▀▙  ", " ▟███▙ ", " █████ ", "▟█████▙"]
  :trench => ["▗▟▙ ▟▙▖", "█▐█▀█▌█", "▀▐═╪═▌▀", " ▐█ █▌ "]
  :parka  => ["  ▟▀▙  ", "▟█▙▄▟█▙", "█▐█┃█▌█", " ▝▀▀▀▘ "]
  :fur    => [" ▒▓ ▓▒ ", "▒▓▓▒▓▓▒", "▒▓▓▒▓▓▒", " ▒▒▒▒▒ "]
  :tails  => ["▗▟▌▼▐▙▖", "█▐▙ ▟▌█", "▀▐███▌▀", "  ▛ ▜  "]
  :poncho => [" ▄▟▀▙▄ ", "▟▚▚▚▚▚▙", "▝▜███▛▘", "  ▝█▘  "]
}

table shade(color: Color) -> u8 {
  :red   => 167
  :gold  => 220
  :green => 71
  :blue  => 69
  :plum  => 133
  :gray  => 247
}

fn coat_style(coat: Coat) -> Style { Style { color: :numbered(shade(coat.color)) } }

pub fn draw(edit frame: Frame, game: Game) {
  frame.put(0, top, "━".repeat(stage.width), brass)

  // One step of the motor is one column of the screen.
  passed = game.motor.position / steps_per_hook
  for n in (passed - reach)..=(passed + reach) {
    column = pointer_column + n * steps_per_hook - game.motor.position
    draw_hook(edit frame, column, game, n.floor_mod(hook_count))
  }

  frame.put(pointer_column, top - 1, "▼", strong)
  frame.put(pointer_column, top + 7, "▲", strong)
  draw_hand(edit frame, game)
}

fn draw_hand(edit frame: Frame, game: Game) {
  (column, row) = (pointer_column + 4, top + 7)
  hook = game.rail.carried() else return frame.put(column, row, " Your hands are empty", faint)

  coat = game.rail.coats[hook]
  text = " In hand: No. {coats.hook_label(hook)} {coat} "
  frame.put(column, row, text, Style { ..coat_style(coat), reverse: true })
}

fn draw_hook(edit frame: Frame, column: Int, game: Game, hook: Hook) {
  is_chosen = hook == game.motor.hook()
  tag_style = Style { ..brass, bold: true, reverse: is_chosen }
  put_centered(edit frame, column, top, " {coats.hook_label(hook)} ", tag_style)

  if game.rail.whereabouts[hook] != :on_hook { return frame.put(column, top + 1, "╯", faint) }

  coat = game.rail.coats[hook]
  for row, line in picture(coat.cut) {
    put_centered(edit frame, column, top + 1 + row, line, coat_style(coat))
  }

  // The color is named too, for terminals and players that can't tell them apart.
  label_style = if is_chosen { strong } else { faint }
  put_centered(edit frame, column, top + 5, coat.color.name, label_style)
  put_centered(edit frame, column, top + 6, coat.cut.name, label_style)
}
