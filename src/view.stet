// What the screen shows, and what each key does.
import extra/term_ui as ui
import extra/tui { Frame }
import ./counter_view
import ./game { Game }
import ./rail_view
import ./stage
import ./talk_view
import ./ticks

// This runs again after every key or timer, so the state changes only inside a handler.
pub fn show(edit game: Game) {
  if ui.every("tick", ticks.length) { game.tick() }
  if ui.is_pressed(:left) { game.spin(:nudge_back) }
  if ui.is_pressed(:right) { game.spin(:nudge_on) }
  if ui.is_pressed(:down) { game.spin(:shove_back) }
  if ui.is_pressed(:up) { game.spin(:shove_on) }
  if ui.is_pressed(:char(' ')) { game.grab() }
  for place, digit in ['1', '2', '3'] {
    if ui.is_pressed(:char(digit)) { game.serve(place) }
  }

  if ui.is_pressed(:char('q')) { ui.quit() }

  ui.canvas((edit screen) => {
    var frame = Frame.new((stage.width, stage.height))
    counter_view.draw(edit frame, game)
    talk_view.draw(edit frame, game.counter)
    rail_view.draw(edit frame, game)
    left = max(screen.columns - stage.width, 0) / 2
    top = max(screen.rows - stage.height, 0) / 2
    screen.put_frame(left, top, frame)
  })
}
