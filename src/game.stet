// One evening in the cloakroom. This module knows nothing about the screen or the clock.
import random
import ./motor { Motor, Push }
import ./rail { Rail }

pub type Game { pub readonly rail: Rail, pub readonly motor: Motor }

// The same seed always gives the same evening.
pub fn Game.new(seed: u32) -> Game {
  var rng = random.new(seed)
  Game { rail: Rail.new(edit rng), motor: Motor.new() }
}

pub fn Game.spin(edit self, push: Push) { @motor.push(push) }

// Stops the rail, and takes the coat at the pointer in place of any that's in hand.
pub fn Game.grab(edit self) {
  @motor.brake()
  @rail.reach_for(@motor.hook())
}

pub fn Game.tick(edit self) { @motor.tick() }
