// What the game's claims mean.
part of game

spec fn is_claimed_by(counter: Counter, rail: Rail, hook: Hook, ticket: Ticket) -> Bool {
  counter.holders_of(ticket) > 0 and ticket.matches(hook, rail.coats[hook])
}

spec fn Game.has_coat_for(self, place: Place) -> Bool {
  @counter.at(place) is some(delegate)
    and @rail.carried() is some(hook)
    and delegate.ticket.matches(hook, @rail.coats[hook])
}

// However it's played, a hard summit is never won in full with fewer than three out of turn.
pub proof fn hard_win_takes_three_calls(game: Game) {
  require game.difficulty == :hard
  claim if game.counter.is_triumph() { game.counter.out_of_turn.size >= 3 }

  jams.triumph_meets_need(game.counter, 2)
}

// A claim can't call a method that edits, so these give the value that it leaves.
fn after_tick(take counter: Counter) -> Counter {
  _ = counter.tick()
  counter
}

fn after_service(take counter: Counter, place: Place) -> Counter {
  _ = counter.send_home(place)
  counter
}

fn after_offense(take counter: Counter, place: Place) -> Counter {
  _ = counter.offend(place)
  counter
}

fn after_call(take counter: Counter, turn: Turn) -> Counter {
  _ = counter.call(turn)
  counter
}

fn after_push(take motor: Motor, push: Push, is_held: Bool) -> Motor {
  motor.push(push, is_held)
  motor
}

fn after_turning(take motor: Motor) -> Motor {
  motor.tick()
  motor
}
