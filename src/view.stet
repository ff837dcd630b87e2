// What the screen shows, and what each key does.
import extra/term_ui as ui
import extra/tui { Frame }
import ./arrows { Arrows, Press }
import ./cards
import ./counter_view
import ./game { Game }
import ./motor { Push }
import ./rail_view
import ./stage
import ./summits { Summit }
import ./talk_view
import ./ticks
import ./vetting

pub type Phase = briefing | playing | paused | closed

// The summit that h would switch to. A deal or a refusal can take a moment to work out, so each is
// kept, and a held key doesn't repeat it.
pub type OtherSummit = untried | dealt(Game) | refused

pub data App {
  game: Game,
  phase: Phase = :briefing,
  arrows: Arrows = Arrows.new(),
  other_summit: OtherSummit = :untried,
}

// This runs again after every key or timer, so the state changes only inside a handler.
pub fn show(edit app: App) {
  ui.column(width: :fill, height: :fill, style: stage.base, () => fill_window(edit app))
}

fn fill_window(edit app: App) {
  ui.with_size((columns, rows) => {
    // Nobody loses patience while the player can't see them.
    if columns < stage.width or rows < stage.height { return ask_for_room() }

    respond(edit app)
    ui.canvas((edit screen) => {
      screen.put_frame((columns - stage.width) / 2, (rows - stage.height) / 2, picture(app))
    })
  })
}

fn ask_for_room() {
  ui.text(
    "The cloakroom needs {stage.width} columns and {stage.height} rows. Enlarge the window, or press q to quit."
  )
  if is_pressed(:char('q')) { ui.quit() }
}

fn respond(edit app: App) {
  match app.phase {
    :briefing | :paused => {
      if app.phase is :briefing and is_pressed(:char('h')) { switch_difficulty(edit app) }
      if is_any_pressed([:enter, :char(' '), :char('p'), :escape]) { app.phase = :playing }
      if is_pressed(:char('q')) { ui.quit() }
    }
    :playing => {
      play(edit app.game, edit app.arrows)

      // The q is next to the 1 and the 2, so by itself it only pauses.
      if is_any_pressed([:char('p'), :char('q'), :char('?'), :escape]) { app.phase = :paused }
      if app.game.counter.is_deserted() { app.phase = :closed }
    }
    :closed => if is_any_pressed([:enter, :char('q')]) { ui.quit() }
  }
}

fn switch_difficulty(edit app: App) {
  if app.other_summit is :untried {
    other = Summit { ..app.game.summit, difficulty: app.game.summit.difficulty.other() }
    app.other_summit = if vetting.deal_or_refuse(other) is some(game) {
      :dealt(game)
    } else {
      :refused
    }
  }

  if edit app.other_summit is :dealt(game) { swap(edit app.game, edit game) }
}

fn play(edit game: Game, edit arrows: Arrows) {
  if ui.every("tick", ticks.length) { game.tick() }
  if is_pressed(:left) { spin(edit game, edit arrows, :nudge_back) }
  if is_pressed(:right) { spin(edit game, edit arrows, :nudge_on) }
  if is_pressed(:down) { spin(edit game, edit arrows, :shove_back) }
  if is_pressed(:up) { spin(edit game, edit arrows, :shove_on) }
  if is_pressed(:char(' ')) { game.grab() }
  for place, digit in ['1', '2', '3'] {
    if is_pressed(:char(digit)) { game.serve(place) }
  }

  for turn, letter in counter_view.call_keys {
    if is_pressed(:char(letter)) { game.call(turn) }
  }
}

fn spin(edit game: Game, edit arrows: Arrows, push: Push) {
  is_held = arrows.record(Press { push, time: ui.elapsed() })
  game.spin(push, is_held)
}

// Use this and not `ui.is_pressed`, so that Caps Lock never changes what a key does.
fn is_pressed(key: tui.Key) -> Bool {
  ui.is_pressed(key) or (key is :char(letter) and ui.is_pressed(:char(letter.upper_ascii())))
}

fn is_any_pressed(keys: [tui.Key]) -> Bool { keys.any(key => is_pressed(key)) }

fn picture(app: App) -> Frame {
  var frame = Frame.new((stage.width, stage.height))
  match app.phase {
    :briefing => {
      cards.draw_briefing(edit frame, "Enter: open the cloakroom    q: quit")
      cards.draw_choice(edit frame, app.game.summit)
      if app.other_summit is :refused { cards.draw_refused_switch(edit frame, app.game.summit) }
    }
    :paused => cards.draw_briefing(
      edit frame,
      "Paused    Enter: go on    q: close early, and print the treaty",
    )
    :playing => {
      draw_cloakroom(edit frame, app.game)
      cards.draw_key_reminder(edit frame)
    }
    :closed => {
      draw_cloakroom(edit frame, app.game)
      cards.draw_closing(edit frame, app.game.counter)
    }
  }

  frame
}

fn draw_cloakroom(edit frame: Frame, game: Game) {
  counter_view.draw(edit frame, game)
  talk_view.draw(edit frame, game.counter)
  rail_view.draw(edit frame, game)
  if game.summit.difficulty == :hard { cards.draw_hard_sign(edit frame) }
}
