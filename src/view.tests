// A Session runs the view with no terminal.

const left = "\x1b[D"
const right = "\x1b[C"
const up = "\x1b[A"
const down = "\x1b[B"

type Player { game: Game, session: ui.Session }

fn Player.new(seed: u32) -> Player {
  var player = Player { game: Game.new(seed), session: ui.Session.new((80, 24)) }
  _ = player.screen()
  player
}

fn Player.screen(edit self) -> Text {
  edit game = @game
  @session.render((edit provider) => with ui.View = edit provider { show(edit game) }).text()
}

fn Player.press(edit self, keys: Str) {
  @session.send_keys(keys)
  _ = @screen()
}

fn Player.wait(edit self, time: Duration) {
  for _ in 0..time.ms() / ticks.length.ms() {
    @session.advance(ticks.length)
    _ = @screen()
  }
}

test "the arrows spin the rail" {
  var player = Player.new(1)
  expect player.screen().contains(" 36 ━━━━━ 01 ━━━━━ 02 ")
  player.press("{right}{up}{up}{left}{down}")
  player.wait(1s)
  expect player.game.motor.hook() == 5
  expect player.screen().contains(" 10 ") and not player.screen().contains(" 36 ")
}

test "Space takes the coat at the pointer, and hangs it back" {
  var player = Player.new(1)
  player.press(right)
  player.wait(1s)
  player.press(" ")
  expect player.screen().contains("In hand: No. 02 {player.game.rail.coats[1]}")
  expect player.screen().count(" ╯ ") == 1
  player.press(" ")
  expect player.screen().contains("Your hands are empty") and player.screen().count(" ╯ ") == 0
}

test "the counter shows who is waiting, with what ticket and for how long" {
  var player = Player.new(1)
  player.wait(2s)
  for place in 0..3 {
    delegate = player.game.counter.at(place) else panic("nobody is there")
    expect player.screen().contains(delegate.country.title)
    expect player.screen().contains("{delegate.ticket}")
    expect player.screen().contains("{delegate.patience.ceil_div(20)}s ■")
  }

  expect player.screen().contains("+7")
}

test "a digit offers the coat in hand at that place" {
  var player = Player.new(1)
  player.wait(2s)
  place = each(0..3)
  delegate = player.game.counter.at(place) else panic("nobody is there")
  player.press(" {place + 1}")
  expect player.screen().contains("not my coat,\" says {delegate.country.title}")
}

test "the first three delegates talk, and settle a clause if they're left alone" {
  var player = Player.new(1), seen = ""
  for _ in 0..20 {
    player.wait(1s)
    seen.add(player.screen())
  }

  clause = player.game.counter.drafts.keys()[0]
  expect seen.contains("◐ {clause.title}") and seen.contains("◑ {clause.title}")
  expect seen.contains("Small talk") and seen.contains("Settling the {clause.title} clause")
  expect seen.contains(clause.first) and player.screen().contains("✓ {clause.title}")
}
