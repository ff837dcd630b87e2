// One evening in the cloakroom. This module knows nothing about the screen or the clock.
import random
import ./counter { Counter, Event, Place }
import ./dealing
import ./motor { Motor, Push }
import ./rail { Rail }

pub type Game {
  pub readonly rail: Rail,
  pub readonly motor: Motor,
  pub readonly counter: Counter,
  // The last thing that happened.
  pub readonly news: Event? = none,
}

// The same seed always gives the same evening.
pub fn Game.new(seed: u32) -> Game {
  var rng = random.new(seed)
  rail = Rail.new(edit rng)
  counter = dealing.deal(edit rng, rail)
  Game { rail, motor: Motor.new(), counter }
}

pub fn Game.spin(edit self, push: Push) { @motor.push(push) }

// Stops the rail, and takes the coat at the pointer in place of any that's in hand.
pub fn Game.grab(edit self) {
  @motor.brake()
  @rail.reach_for(@motor.hook())
}

// Offers the coat in hand to the delegate at this place.
pub fn Game.serve(edit self, place: Place) {
  delegate = @counter.at(place) else return
  if @rail.carried() is none { return }

  if @rail.hand_over(delegate.ticket) {
    @news = @counter.send_home(place)
  } else {
    @news = @counter.offend(place) else :offended(delegate.country)
  }
}

pub fn Game.tick(edit self) {
  @motor.tick()
  if @counter.tick().last() is some(event) { @news = event }
}
