// Plays whole evenings on the real rail, as the two imaginary attendants are said to. The timings
// and what counts as a win are written out here, and not taken from the code that they check.
import ./coats { Hook }
import ./counter { Place }
import ./game { Game }
import ./helpers { hook_of, run, run_until }
import ./jams
import ./motor { Push }
import ./rehearsal
import ./search
import ./summits { Summit }

// Four keys a second.
const ticks_per_key = 5

// Presses the arrow that brings the rail's journey nearest to this hook, the short way round.
// Returns false if none is needed.
fn steer_toward(edit game: Game, hook: Hook) -> Bool {
  destination = (game.motor.position + game.motor.travel) / motor.steps_per_hook
  gap = (hook - destination + 18).floor_mod(36) - 18
  if gap == 0 { return false }

  game.spin(Push.all.min_by(push => (gap - push.hooks).abs()) else panic("there are pushes"))
  true
}

// Spins to the coat for this place and takes it. Returns the ticks that this took.
pub fn fetch(edit game: Game, place: Place) -> Int {
  hook = hook_of(game.counter.at(place)?.ticket else panic("nobody is there"), game.rail)
  if game.rail.carried() == hook { return 0 }

  var elapsed = 0
  while steer_toward(edit game, hook) {
    run(edit game, ticks_per_key)
    elapsed += ticks_per_key
  }

  elapsed += run_until(edit game, now => now.motor.is_still())
  game.grab()
  elapsed
}

fn check_won_in_full(game: Game) {
  expect game.counter.drafts.count((_, draft) => draft.is_settled()) == 6
  expect game.counter.departures.count(departure => departure.mood == :content) == 14
  expect game.rail.whereabouts.count(place => place == :handed_over) == 14
  expect game.summit.difficulty == :ordinary or game.counter.out_of_turn.size >= 3
}

// Plays as the rehearsal does, at 5 seconds a coat. In an ordinary summit it calls nobody. In a
// hard one, no key is pressed until half a second after the look that decides it.
pub fn check_unhurried_win(take game: Game) {
  is_hard = game.summit.difficulty == :hard
  ticks_to_react = if is_hard { 10 } else { 0 }
  while not game.counter.is_deserted() {
    place = rehearsal.next_to_leave(game.counter) else {
      game.tick()
      continue
    }

    run(edit game, ticks_to_react)
    elapsed = fetch(edit game, place)
    expect elapsed <= 60
    run(edit game, 100 - ticks_to_react - elapsed)
    _ = run_until(edit game, now => not rehearsal.is_negotiating(now.counter, place))
    if not rehearsal.can_be_spared(game.counter, place) { continue }

    run(edit game, ticks_to_react)
    game.serve(place)
    if is_hard and jams.first_safe_turn(game.counter.queue) is some(turn) {
      run(edit game, ticks_to_react)
      expect game.counter.queue.size <= 11
      game.call(turn)
    }
  }

  check_won_in_full(game)
}

// Returns the hook of each coat that these moves hand over, in order.
fn coats_served(game: Game, moves: [search.Move]) -> List<Hook> {
  var counter = copy game.counter, hooks = List<Hook>()
  for move in moves {
    match move {
      :serve(place) => {
        delegate = counter.at(place) else panic("nobody is there")
        hooks.push(hook_of(delegate.ticket, game.rail))
        _ = counter.send_home(place)
      }
      :call(turn) => _ = counter.call(turn)
      :wait(tick_count) => for _ in 0..tick_count { _ = counter.tick() }
    }
  }

  hooks
}

// Returns the search's moves for this evening, or else for the nearest with less patience.
fn winning_moves(game: Game) -> List<search.Move> {
  for extra in reverse -25..=game.summit.extra_patience {
    hurried = Game.new(Summit { ..game.summit, extra_patience: extra })
    if search.find_win(hurried.counter, game.rail) is some(moves) { return moves }
  }

  panic("no win was found")
}

// Presses the next arrow or Space that it takes to get this coat in hand, if any.
fn work_toward(edit game: Game, hook: Hook) {
  if steer_toward(edit game, hook) { return }
  if game.motor.is_still() and game.rail.carried() is none { game.grab() }
}

// Plays the search's moves, with a quarter of a second between the keys for a coat. A call in the
// first half second is missed.
pub fn check_win_by_heart(take game: Game) {
  moves = winning_moves(game)
  hooks = coats_served(game, moves)
  var served = 0, ticks_open = 0, ticks_away = 0, ticks_in_hand = 0
  for move in moves {
    match move {
      :serve(place) => {
        expect ticks_in_hand >= ticks_per_key
        game.serve(place)
        served += 1
        ticks_away = 0
        ticks_in_hand = 0
      }
      :call(turn) => if ticks_open >= 10 { game.call(turn) }
      :wait(tick_count) => for _ in 0..tick_count {
        game.tick()
        ticks_open += 1
        ticks_away += 1
        if game.rail.carried() is not none { ticks_in_hand += 1 }
        if ticks_away % ticks_per_key == 0 { work_toward(edit game, hooks[served]) }
      }
    }
  }

  check_won_in_full(game)
}
