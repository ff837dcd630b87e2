import ./game { Game }
import ./helpers { summit }
import ./rehearsal

fn shortened(game: Game, seconds: Int) -> Counter {
  Counter.new(game.counter.queue.map(was => Delegate {
    ..was,
    patience: was.patience - 20 * seconds,
  }))
}

test "the search wins a summit that's too hurried for the rehearsal" {
  game = Game.new(summit(1815))
  opening = shortened(game, each(2, 10))
  expect not rehearsal.succeeds_with(opening) and find_win(opening, game.rail) is not none
}

test "the search wins any summit as it's dealt" (seed: u32) {
  game = Game.new(summit(seed, each(:ordinary, :hard)))
  expect find_win(game.counter, game.rail) is not none
}

test "there's no win if somebody with a half has only five seconds" {
  game = Game.new(summit(1815))
  opening = shortened(game, 25)
  expect opening.queue.any(delegate => delegate.patience == 100 and delegate.concession is not none)
  expect find_win(opening, game.rail) is none
}

// The only delegate steps up on the first tick.
fn alone(hook: Hook, patience: Int) -> Counter {
  Counter.new([Delegate { country: :ennuy, ticket: :numbered(hook), patience }])
}

test "a coat takes a second and a tenth for each hook, the short way round" {
  rail = Game.new(summit(1)).rail
  (hook, tick_count) = each((0, 20), (3, 26), (18, 56), (35, 22))
  expect find_win(alone(hook, tick_count), rail) is not none
  expect find_win(alone(hook, tick_count - 1), rail) is none
}

test "moves don't win if they're too quick, too slow or unfinished, or lose a clause" {
  game = Game.new(summit(1815))
  opening = alone(0, 100)
  expect is_won_by(opening, game.rail, [:wait(20), :serve(0)])
  expect not is_won_by(opening, game.rail, [:wait(each(19, 101)), :serve(0)])
  expect not is_won_by(opening, game.rail, [:wait(each(20, 101))])

  holder = Counter.new(game.counter.queue.filter(delegate => delegate.concession is not none)[..1])
  expect not is_won_by(holder, game.rail, [:wait(100), :serve(0)])
}

test "moves don't win if they make a call in the first half second" {
  (opening, rail) = (alone(0, 100), Game.new(summit(1)).rail)
  tick_count = each(0, 1, 9, 10)
  moves: [Move] = [:wait(tick_count), :call(0), :wait(20), :serve(0)]
  expect is_won_by(opening, rail, moves) == (tick_count == 10)
}
