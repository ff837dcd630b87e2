// The rail as a player works it: the arrows, Space, and finding a coat by its ticket.
import ./helpers { summit }
import ./motor { Push }
import ./player { Player, arrow_for, down, left, right, up }
import ./readout

fn number_after(keys: [Str], gap: Duration) -> Text {
  var player = Player(summit(1))
  player.tap(keys, gap)
  player.resting_number()
}

// The ways that time can pass between two presses. The game ticks only in the first.
type Interval = playing | paused | cramped | stalled

fn Player.spend(edit self, time: Duration, interval: Interval) {
  match interval {
    :playing => @wait(time)
    :paused => {
      @press("p")
      @wait(time)
      @press("p")
    }
    :cramped => {
      @session.resize((40, 10))
      @wait(time)
      @session.resize((80, 24))
    }
    :stalled => @session.advance(time)
  }

  _ = @screen()
}

type Gap = Int where 0 <= it <= 300
type PressCount = Int where 1 <= it <= 6
data Burst { push: Push, count: PressCount, gap_ms: Gap, interval: Interval }
type Bursts = List<Burst> where it.size <= 8

// Presses the arrows, and checks how far each press sends the rail.
fn check_every_press(bursts: [Burst]) {
  var player = Player(summit(1)), pressed = List<(Push, Int)>(), now_ms = 0
  for burst in bursts {
    for _ in 0..burst.count {
      player.spend(Duration.from_ms(burst.gap_ms), burst.interval)
      now_ms += burst.gap_ms
      pressed.push((burst.push, now_ms))
      run = pressed.last_items(4)
      is_held = run.size == 4
        and [0, 1, 2].all(i => run[i].0 == burst.push and run[i + 1].1 - run[i].1 < 150)

      before = player.app.game.motor.travel
      player.press(arrow_for(burst.push))
      steps = burst.push.hooks * 9
      is_far_ahead = before * steps.sign() >= 3 * steps.abs()
      expect player.app.game.motor.travel - before
        == if is_held and is_far_ahead { 0 } else { steps }
    }
  }
}

// Compares a ticket with the rail as a player would, from what's on the screen.
fn looks_right(screen: Str, ticket: Str) -> Bool {
  shown = readout.hook_at(screen, 0)
  ticket == "No. {shown.number}" or ticket == "No. {shown.number[..1]}? {shown.looks}"
}

// The arrows

test "the arrows spin the rail" {
  var player = Player(summit(1))
  expect player.screen().contains(" 36 ━━━━━ 01 ━━━━━ 02 ")
  player.press("{right}{up}{up}{left}{down}")
  player.wait(1s)
  expect player.app.game.motor.hook() == 5
  expect player.screen().contains(" 10 ") and not player.screen().contains(" 36 ")
}

test "a nudge straight after a shove fetches the right coat" {
  var player = Player(summit(1))
  player.tap([up, right], 80ms)
  expect player.resting_number() == "07"
  player.press(" ")
  expect player.screen().contains("In hand: No. 07 blue fur")
}

expect number_after([up, up, right, right], 120ms) == "13"
expect number_after([down, left], 100ms) == "31"
expect number_after([up, right, right, right, left], 0s) == "08"
expect number_after([up, right, up, right, up, right, up, right], 0s) == "25"
expect number_after(List.filled(50, right), 0s) == "04"

test "every press counts in full, but for a held arrow that's three pushes ahead" (bursts: Bursts) {
  set_time_limit(120s)
  check_every_press(bursts)
}

test "presses are a held arrow only if they're less than 0.15 seconds apart" {
  check_every_press([
    Burst { push: :shove_on, count: 6, gap_ms: each(149, 150), interval: each(Interval.all) },
  ])
}

test "the rail stops soon after a held arrow is let go, if it repeats within 0.15 seconds" {
  var player = Player(summit(1))
  player.tap(List.filled(30, each(up, down)), each(30ms, 100ms, 140ms))
  player.wait(2s)
  expect player.app.game.motor.is_still()
}

// Taking a coat

test "Space stops the rail, however far it had to go" {
  var player = Player(summit(1))
  player.tap([up, right, up, right, up, " "], 0s)
  expect player.resting_number() == "01"
}

test "Space takes the coat at the pointer, and hangs it back" {
  var player = Player(summit(1))
  player.press(right)
  player.wait(1s)
  player.press(" ")
  expect player.screen().contains("In hand: No. 02 {player.app.game.rail.coats[1]}")
  expect player.screen().count(" ╯ ") == 1
  player.press(" ")
  expect player.screen().contains("Your hands are empty") and player.screen().count(" ╯ ") == 0
}

test "a player who reads the tickets and the rail is never told that it's the wrong coat" {
  var player = Player(summit(1)), smudged = 0
  player.wait(2s)
  for _ in 0..8 {
    delegate = player.app.game.counter.at(1) else panic("nobody is there")
    if delegate.ticket is :smudged(_, _) { smudged += 1 }
    while not looks_right(player.screen(), "{delegate.ticket}") {
      player.press(right)
      player.wait(200ms)
    }

    player.press(" 2")
    expect player.app.game.counter.at(1) is none
    player.wait(1100ms)
  }

  expect player.app.game.counter.signatures() == 8 and smudged > 0
}
