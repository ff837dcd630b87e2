// What the claims about dealing and refusing mean.
part of vetting

// One of the two imaginary attendants has played this evening through, and won it in full.
spec fn has_direct_win(game: Game) -> Bool {
  rehearsal.succeeds_with(
    game.counter,
    if game.summit.difficulty == :hard { ticks.per_second / 2 } else { 0 },
  )
    or (search.find_win(game.counter, game.rail) is some(moves)
      and search.is_won_by(game.counter, game.rail, moves))
}

// Or the second has won it by other moves, such as borrowed ones.
spec fn has_win_by_any_moves(game: Game) -> Bool {
  has_direct_win(game)
    or any moves: List<search.Move> { search.is_won_by(game.counter, game.rail, moves) }
}

// A summit that's dealt with some patience is dealt with any more.
pub proof fn more_patience_is_never_refused(summit: Summit, less: ExtraPatience) {
  require less <= summit.extra_patience
  claim if deal_or_refuse(summit) returns none {
    deal_or_refuse(Summit { ..summit, extra_patience: less }) is none
  }
}
