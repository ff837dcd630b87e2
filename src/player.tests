// A player for the view's tests, who presses keys and looks at the screen, with no terminal.
//
// Time passes in two ways. The `wait` methods go by the view's own clock, and draw every frame. The
// `skip` methods tick the game directly, which is much quicker, but takes no notice of a pause.
import extra/term_ui as ui
import extra/tui { Frame }
import ./clauses { Clause }
import ./counter { Counter, Place }
import ./game { Game }
import ./helpers { dealt, run, run_to_end, run_until }
import ./motor { Push }
import ./readout
import ./summits { Summit }
import ./ticks
import ./treaty
import ./view { App, Phase }

pub const left = "\x1b[D"
pub const right = "\x1b[C"
pub const up = "\x1b[A"
pub const down = "\x1b[B"
pub const escape = "\x1b"

pub fn arrow_for(push: Push) -> Str { [left, right, down, up][Int(push)] }

pub data Player { app: App, session: ui.Session }

pub fn Player.new(chosen: Summit, phase: Phase = :playing) -> Player {
  var player = Player { app: App { game: dealt(chosen), phase }, session: ui.Session.new((80, 24)) }
  _ = player.screen()
  player
}

// Looking

pub fn Player.frame(edit self) -> Frame {
  edit app = @app
  @session.render((edit provider) => with ui.View = edit provider { view.show(edit app) })
}

pub fn Player.screen(edit self) -> Text { @frame().text() }

pub fn Player.news(edit self) -> Text { readout.news(@screen()) }

pub fn Player.queue(edit self) -> List<Text> { readout.queue(@screen()) }

pub fn Player.look_at(edit self, place: Place) -> readout.ShownPlace {
  readout.at(@screen(), place)
}

// Returns who is at this place, with what patience and concession.
pub fn Player.at(edit self, place: Place) -> Text {
  shown = @look_at(place)
  "{shown.country} {shown.seconds} {shown.holding}"
}

// Returns the keys of those in the queue who are marked as called.
pub fn Player.called(edit self) -> List<Text> {
  @queue().filter(words => words.contains("CALLED")).map(words => "{words[..3]}")
}

// These two go to the game itself, since the screen rounds patience up to a whole second.

// Returns the ticks of patience that each of the three at the counter has left.
pub fn Player.patience(self) -> List<Int> {
  [0, 1, 2].map(place => @app.game.counter.at(place)?.patience else panic("nobody is there"))
}

// Returns the name and seconds of patience of each of the first three in the queue.
pub fn Player.queue_head(self) -> List<Text> {
  @app.game.counter.queue[..3].map(
    delegate => "{delegate.country.title} {F64(delegate.patience) / 20.0}"
  )
}

// Letting time pass

pub fn Player.wait(edit self, time: Duration) {
  _ = @screen()
  var remaining = time
  while remaining > 0s {
    step = min(remaining, @session.next_timeout() else remaining)
    @session.advance(step)
    _ = @screen()
    remaining -= step
  }
}

fn Player.wait_until(edit self, is_done: fn(Game) -> Bool) {
  while not is_done(@app.game) { @wait(ticks.length) }
}

pub fn Player.wait_for_first_three(edit self) { @wait(1100ms) }

// Waits for the rail to stop, and returns the number that's at the pointer.
pub fn Player.resting_number(edit self) -> Text {
  @wait_until(game => game.motor.is_still())
  readout.hook_at(@screen(), 0).number
}

pub fn Player.skip(edit self, seconds: Int) { run(edit @app.game, seconds * ticks.per_second) }

// Returns the ticks that it took.
pub fn Player.skip_until(edit self, is_done: fn(Counter) -> Bool) -> Int {
  run_until(edit @app.game, game => is_done(game.counter))
}

pub fn Player.skip_until_settled(edit self, clause: Clause) {
  _ = @skip_until(counter => counter.is_settled(clause))
}

// Anyone who's at this place leaves first.
pub fn Player.skip_to_newcomer(edit self, place: Place) {
  _ = @skip_until(counter => counter.at(place) is none)
  _ = @skip_until(counter => counter.at(place) is not none)
}

// Returns that news.
pub fn Player.skip_to_news(edit self) -> Text {
  before = @app.game.news
  _ = run_until(edit @app.game, game => game.news != before or game.counter.is_deserted())
  @news()
}

pub fn Player.skip_to_end(edit self) { run_to_end(edit @app.game) }

// Pressing keys

pub fn Player.press(edit self, keys: Str) {
  @session.send_keys(keys)
  _ = @screen()
}

pub fn Player.tap(edit self, keys: [Str], gap: Duration) {
  for key in keys {
    @press(key)
    @wait(gap)
  }
}

// Opens the cloakroom, and returns the name and seconds of each of the first three as they step up.
pub fn Player.open(edit self) -> List<Text> {
  @press("\r")
  var arrivals = List<Text>()
  for place in 0..3 {
    @wait_until(game => game.counter.at(place) is not none)
    shown = @look_at(place)
    arrivals.push("{shown.country} {shown.seconds}")
  }

  arrivals
}

// Brings the hook with this number to the pointer.
pub fn Player.spin_to(edit self, number: Int) {
  gap = number - 1 - @app.game.motor.hook()
  (shove, nudge) = if gap < 0 { (down, left) } else { (up, right) }
  @tap(List.filled(gap.abs() / 5, shove) + List.filled(gap.abs() % 5, nudge), 150ms)
  expect @resting_number() == number.zero_pad(2)
}

// Hands over the coat with this number, and skips to when the place is filled again.
pub fn Player.serve(edit self, number: Int, place: Place) {
  @spin_to(number)
  @press(" {place + 1}")
  expect @app.game.counter.at(place) is none
  @skip_to_newcomer(place)
}

// Closes early, and returns the treaty.
pub fn Player.treaty_so_far(edit self) -> Text {
  @press("qq")
  expect @session.has_quit()
  treaty.document(@app.game.counter, @app.game.summit)
}
