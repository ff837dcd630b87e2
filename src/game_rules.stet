// What the game's claims mean.
part of game

spec fn is_claimed_by(counter: Counter, rail: Rail, hook: Hook, ticket: Ticket) -> Bool {
  counter.holders_of(ticket) > 0 and ticket.matches(hook, rail.coats[hook])
}

spec fn Game.has_coat_for(self, place: Place) -> Bool {
  @counter.at(place) is some(delegate)
    and @rail.carried() is some(hook)
    and delegate.ticket.matches(hook, @rail.coats[hook])
}

// Who is at this place, if the coat in hand isn't theirs and they haven't been offered it yet.
spec fn Game.newly_offended_at(self, place: Place) -> Country? {
  delegate = try @counter.at(place)
  is_wrong = @rail.carried() is not none and not @has_coat_for(place)
  if is_wrong and not @offended.has(delegate.country) { delegate.country } else { none }
}

spec fn differs_only_in_patience(dealt: Game, game: Game, seconds: Int) -> Bool {
  game.counter.is_more_patient_than(dealt.counter, seconds * ticks.per_second)
    and identical(game.rail, dealt.rail)
    and game.motor == dealt.motor
    and game.offended == dealt.offended
    and game.news == dealt.news
}

// A change of patience gives everyone exactly that much more, and changes nothing else.
pub proof fn patience_changes_nothing_else(summit: Summit) {
  claim if Game.new(Summit { ..summit, extra_patience: 0 }) returns usual {
    if Game.new(summit) returns game {
      differs_only_in_patience(usual, game, summit.extra_patience)
    }
  }
}

// However it's played, a hard summit is never won in full with fewer than three out of turn.
pub proof fn hard_win_takes_three_calls(game: Game) {
  require game.summit.difficulty == :hard
  claim if game.counter.is_triumph() { game.counter.out_of_turn.size >= 3 }

  jams.triumph_meets_need(game.counter, 2)
}

// A claim can't call a method that edits, so these give the value that it leaves.
fn after_tick(take counter: Counter) -> Counter {
  _ = counter.tick()
  counter
}

fn after_service(take counter: Counter, place: Place) -> Counter {
  _ = counter.send_home(place)
  counter
}

fn after_offense(take counter: Counter, place: Place) -> Counter {
  _ = counter.offend(place)
  counter
}

fn after_call(take counter: Counter, turn: Turn) -> Counter {
  _ = counter.call(turn)
  counter
}

fn after_push(take motor: Motor, push: Push, is_held: Bool) -> Motor {
  motor.push(push, is_held)
  motor
}

fn after_turning(take motor: Motor) -> Motor {
  motor.tick()
  motor
}
