// One evening in the cloakroom. This module knows nothing about the screen or the clock.
part game_rules

import random
import ./coats { Hook }
import ./counter { Counter, Event, Place, Turn }
import ./countries { Country }
import ./dealing
import ./jams
import ./motor { Motor, Push }
import ./rail { Rail, Ticket }
import ./rehearsal
import ./summits { Summit }
import ./ticks

pub type Game {
  pub readonly summit: Summit,
  pub readonly rail: Rail,
  pub readonly motor: Motor,
  pub readonly counter: Counter,
  // Those who have already paid for being wrongly offered the coat in hand. Each grab clears this.
  pub readonly offended: List<Country> = [],
  // The last thing that happened.
  pub readonly news: Event? = none,
}
  // Every country is in the queue, at the counter or gone, and never two of those.
  claim every country: Country { @counter.appearances(country) == 1 }

  // All evening, whoever is still waiting has a ticket of their own, which matches a coat.
  claim every ticket: Ticket {
    @counter.holders_of(ticket) == 0
      or (@counter.holders_of(ticket) == 1 and dealing.has_a_coat(ticket, @rail))
  }

  // It matches no other coat, and no other ticket matches that one.
  claim every one: Ticket {
    every other: Ticket {
      every a: Hook {
        every b: Hook {
          if is_claimed_by(@counter, @rail, a, one) and is_claimed_by(@counter, @rail, b, other) {
            (one == other) == (a == b)
          }
        }
      }
    }
  }

  // That coat has never been handed over.
  claim every ticket: Ticket {
    every hook: Hook {
      if is_claimed_by(@counter, @rail, hook, ticket) { @rail.whereabouts[hook] != :handed_over }
    }
  }

  // A hard summit always needs a third call, which `hard_win_takes_three_calls` spells out.
  claim if @summit.difficulty == :hard { jams.needs_more_than(@counter, 2) }

  // What the treaty's heading names stays the same all evening.
  claim every method { @summit == old @summit }

  // Nobody goes home content without being served.
  claim every method except [serve] { @counter.signatures() == (old @counter).signatures() }

  // The rail's keys change nothing at the counter, and nothing puts off closing time.
  claim every method except [serve, call, tick] { identical(@counter, old @counter) }
  claim every method { @counter.max_ticks_left() <= (old @counter).max_ticks_left() }

  // Nothing but a grab makes anyone pay for a wrong coat again, and only an offer lets them off.
  claim every method except [grab, serve] { @offended == old @offended }

  // Only the player's own grab takes a coat off its hook.
  claim every method except [grab] {
    every hook: Hook {
      if (old @rail).whereabouts[hook] == :on_hook { @rail.whereabouts[hook] == :on_hook }
    }
  }

// The same summit always gives the same evening. This never refuses one, even if it has too little
// patience to be won, so a game for the player comes from `vetting.deal_or_refuse`.
pub fn Game.new(summit: Summit) -> Game {
  claim dealing.has_a_coat_each(result.counter.queue, result.rail)
  claim result.rail.whereabouts.all(place => place == :on_hook)
  claim if summit.extra_patience == 0 {
    rehearsal.succeeds_with(
      result.counter,
      if summit.difficulty == :hard { ticks.per_second / 2 } else { 0 },
    )
  }

  claim result.counter.is_unopened() and result.offended.is_empty()
  claim result.summit == summit

  var rng = random.new(summit.number)
  rail = Rail.new(edit rng)
  dealt = dealing.deal(edit rng, rail, summit.difficulty)
  prove every ticket: Ticket { dealt.holders_of(ticket) <= 1 } by {
    dealing.tickets_are_unique(dealt.queue, rail, ticket)
  }

  counter = dealt.with_extra_patience_ticks(summit.extra_patience * ticks.per_second)
  Game { summit, rail, motor: Motor.new(), counter }
}

pub fn Game.spin(edit self, push: Push, is_held: Bool = false) {
  claim @motor == after_push(old @motor, push, is_held)

  @motor.push(push, is_held)
}

// Stops the rail, and takes the coat at the pointer in place of any that's in hand.
pub fn Game.grab(edit self) {
  claim every hook: Hook {
    if (old @rail).whereabouts[hook] == :on_hook {
      (@rail.whereabouts[hook] != :on_hook) == (hook == (old @motor).hook())
    }
  }

  claim @motor.hook() == (old @motor).hook() and @motor.destination() == @motor.hook()
  claim @motor.travel.abs() * 2 < motor.steps_per_hook

  // Everyone starts afresh, and never with the same coat still in hand.
  claim @offended.is_empty()
  claim @rail.carried() is none or @rail.carried() != (old @rail).carried()

  @motor.brake()
  @rail.reach_for(@motor.hook())
  @offended.clear()
}

// Offers the coat in hand to the delegate at this place.
pub fn Game.serve(edit self, place: Place) {
  // A delegate goes home content exactly when they're offered the coat on their ticket.
  claim @counter.signatures()
    == (old @counter).signatures() + if (old self).has_coat_for(place) { 1 } else { 0 }
  claim if (old self).has_coat_for(place) {
    @counter.at(place) is none and @rail.carried() is none
  } else {
    @rail.whereabouts == (old @rail).whereabouts
  }

  // The one who's offered a coat is the only one affected. Empty hands affect nobody, and nor does
  // a wrong coat that they've been offered already.
  claim identical(
    @counter,
    if (old self).has_coat_for(place) {
      after_service(old @counter, place)
    } else if (old self).newly_offended_at(place) is not none {
      after_offense(old @counter, place)
    } else {
      old @counter
    },
  )
  claim @motor == old @motor
  claim @offended
    == if (old self).newly_offended_at(place) is some(country) {
      old @offended + [country]
    } else {
      old @offended
    }

  delegate = @counter.at(place) else return
  if @rail.carried() is none { return }

  if @rail.hand_over(delegate.ticket) {
    @news = @counter.send_home(place)
  } else if @offended.has(delegate.country) {
    @news = :offended(delegate.country)
  } else {
    @offended.push(delegate.country)
    @news = @counter.offend(place) else :offended(delegate.country)
  }
}

// Calls the delegate at this position in the queue to the next place that's filled.
pub fn Game.call(edit self, turn: Turn) {
  claim identical(@counter, after_call(old @counter, turn))
  claim @rail == old @rail and @motor == old @motor

  if @counter.call(turn) is some(refusal) { @news = refusal }
}

pub fn Game.tick(edit self) {
  // One tick of the game is one tick of the counter and of the rail.
  claim identical(@counter, after_tick(old @counter))
  claim @motor == after_turning(old @motor)
  claim @rail == old @rail
  claim (old @counter).is_deserted() or @counter.max_ticks_left() < (old @counter).max_ticks_left()

  @motor.tick()
  if @counter.tick().last() is some(event) { @news = event }
  proof if @summit.difficulty == :hard { jams.need_outlasts_change(old @counter, @counter, 2) }
}
