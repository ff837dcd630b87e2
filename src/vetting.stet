// Decides whether a summit is dealt to the player or refused. It's dealt if either kind of win is
// found:
// - A direct win is one that an imaginary attendant finds with the summit's own patience.
// - A borrowed win is the search's direct win of the same summit with less patience, played again.
//
// Neither way finds every win, so a summit that's refused may still have one.
part vetting_rules

import parallel
import ./dealing
import ./game { Game }
import ./rehearsal
import ./search
import ./summits { Difficulty, ExtraPatience, Summit, min_extra_patience }
import ./ticks

// Returns the summit's game, or none if neither a direct nor a borrowed win is found.
pub fn deal_or_refuse(summit: Summit) -> Game? {
  claim if result is some(game) {
    identical(game, Game.new(summit)) and has_win_by_any_moves(game)
  }

  claim if summit.extra_patience == 0 { result is not none }
  claim (result is not none) == any tried in min_extra_patience..=summit.extra_patience {
    finds_direct_win_with(summit, tried)
  }

  game = Game.new(summit)
  if finds_direct_win(game) { return game }

  // More patience gives the search more to try, so it may give up on a summit that it wins with
  // less. Those moves win here too. A refusal needs every one of these tries, so they run at once.
  is_found = parallel.filled_by(
    summit.extra_patience - min_extra_patience,
    step => finds_direct_win_with(summit, min_extra_patience + step),
  )
  lender = Summit { ..summit, extra_patience: min_extra_patience + try is_found.find(true) }
  if not can_borrow_win(game, Game.new(lender)) { panic("more patience has spoiled a win") }
  game
}

// Draws a number whose ordinary and hard summits are both dealt with this patience, so that h works
// too. With the least patience, about one in sixty will do, so it doesn't wait for borrowed wins.
pub fn random_number(extra_patience: ExtraPatience) -> u32 {
  loop {
    number = u32(Random.below(100_000))
    if extra_patience >= 0 { return number }
    both = Difficulty.all.map(difficulty => Summit { number, difficulty, extra_patience })
    if both.all(summit => finds_direct_win(Game.new(summit))) { return number }
  }
}

// The rehearsal is the quicker, and is enough unless patience has been taken away.
fn finds_direct_win(game: Game) -> Bool {
  claim result == has_direct_win(game)

  rehearsal.succeeds_with(game.counter, dealing.ticks_to_react(game.summit.difficulty))
    or search.find_win(game.counter, game.rail) is not none
}

// The same, for this summit with another patience.
fn finds_direct_win_with(summit: Summit, extra_patience: ExtraPatience) -> Bool {
  finds_direct_win(Game.new(Summit { ..summit, extra_patience }))
}

// Whether the search's moves for the lender win this game too.
fn can_borrow_win(game: Game, lender: Game) -> Bool {
  search.find_win(lender.counter, lender.rail) is some(moves)
    and search.is_won_by(game.counter, game.rail, moves)
}
