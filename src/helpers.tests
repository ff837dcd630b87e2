// What the tests of several modules share.
import ./coats { Hook }
import ./counter { Place, Turn }
import ./game { Game }
import ./motor { Push }
import ./rail { Rail, Ticket }
import ./summits { Difficulty, ExtraPatience, Summit }
import ./vetting

pub fn summit(number: u32, difficulty: Difficulty = :ordinary, extra: ExtraPatience = 0) -> Summit {
  Summit { number, difficulty, extra_patience: extra }
}

// Returns the game that a player is dealt, and fails the test if the summit is refused.
pub fn dealt(chosen: Summit) -> Game { vetting.deal_or_refuse(chosen) else panic("it's refused") }

// Fails the test unless exactly one coat matches. The search has a lookup of its own, and this is
// kept apart from it, so that one slip can't change both.
pub fn hook_of(ticket: Ticket, rail: Rail) -> Hook {
  hooks: List<Hook> = List.filled_by(coats.hook_count, hook => hook)
  matching = hooks.filter(hook => ticket.matches(hook, rail.coats[hook]))
  expect matching.size == 1
  matching[0]
}

pub fn run(edit game: Game, tick_count: Int) {
  for _ in 0..tick_count { game.tick() }
}

// Returns the ticks that it took.
pub fn run_until(edit game: Game, is_done: fn(Game) -> Bool) -> Int {
  var tick_count = 0
  while not is_done(game) {
    game.tick()
    tick_count += 1
  }

  tick_count
}

pub fn run_to_end(edit game: Game) { _ = run_until(edit game, now => now.counter.is_deserted()) }

// Something that a player might do, for tests of generated play.
pub type Action = grab | spin(Push) | offer(Place) | offer_to_all | call(Turn) | idle(seconds: u8)
