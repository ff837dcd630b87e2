// What has to be true of every screen: it shows the game, and it's light on dark.
import ./helpers { Action, hook_of, summit }
import ./legibility
import ./player { Player, arrow_for }
import ./readout
import ./summits { Difficulty, ExtraPatience }
import ./vetting
import ./view { Phase }

type Columns = Int where 1 <= it <= 160
type Rows = Int where 1 <= it <= 60

fn check_actions(take player: Player, actions: [Action]) {
  for action in actions {
    match action {
      :spin(push) => player.press(arrow_for(push))
      :grab => player.press(" ")
      :offer(place) => player.press("{place + 1}")
      :offer_to_all => player.press("123")
      :call(turn) => player.press("asdf"[turn..turn + 1])
      :idle(seconds) => player.skip(Int(seconds) % 20)
    }

    player.wait(150ms)
    frame = player.frame()
    expect legibility.first_flaw(frame) == none
    if player.app.phase is :playing { readout.check(frame.text(), player.app.game) }
    (rail, counter) = (player.app.game.rail, player.app.game.counter)
    expect rail.whereabouts.count(place => place == :handed_over) == counter.signatures()
    for delegate in counter.queue + [0, 1, 2].filter_map(place => counter.at(place)) {
      expect rail.whereabouts[hook_of(delegate.ticket, rail)] != :handed_over
    }
  }
}

// Showing the game

test "the screen shows the game all evening, and closes only when the last delegate has gone" {
  set_time_limit(120s)
  var player = Player(summit(each(u32(1), u32(42))))
  while not player.app.game.counter.is_deserted() {
    readout.check(player.screen(), player.app.game)
    player.skip(seconds: 3)
  }

  expect player.screen().contains("Enter: print the treaty")
}

test "whatever is pressed, the screen shows the game and nobody's coat goes missing" (
  seed: u32,
  difficulty: Difficulty,
  actions: List<Action>,
) {
  set_time_limit(120s)
  check_actions(Player(summit(seed, difficulty)), actions)
}

test "with any patience, the screen shows the game and nobody's coat goes missing" (
  seed: u32,
  difficulty: Difficulty,
  extra: ExtraPatience,
  actions: List<Action>,
) {
  set_time_limit(120s)
  chosen = summit(seed, difficulty, extra)
  if vetting.deal_or_refuse(chosen) is not none { check_actions(Player(chosen), actions) }
}

// Colors

test "every screen is light on dark, at any size and at any time" (
  seed: u32,
  seconds: u8,
  columns: Columns,
  rows: Rows,
) {
  set_time_limit(120s)
  var player = Player(summit(seed))
  player.skip(Int(seconds))

  // Most of the sizes that are drawn are too small, so each is tried as a margin too.
  for size in [(columns, rows), (79 + columns, 23 + rows)] {
    player.session.resize(size)
    for phase in Phase.all {
      player.app.phase = phase
      expect legibility.first_flaw(player.frame()) == none
    }
  }
}

test "the request for more room is light on dark, even where it's wrapped or cut short" {
  var player = Player(summit(1))
  player.session.resize(each((1, 1), (12, 3), (40, 10), (79, 24), (200, 23)))
  expect legibility.first_flaw(player.frame()) == none
}
