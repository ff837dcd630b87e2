// One evening in the cloakroom. This module knows nothing about the screen or the clock.
import random
import ./coats { Coat }
import ./motor { Motor, Push }

pub type Game { pub readonly coats: List<Coat>, pub readonly motor: Motor }

// The same seed always gives the same evening.
pub fn Game.new(seed: u32) -> Game {
  var rng = random.new(seed)
  Game { coats: coats.shuffled(edit rng), motor: Motor.new() }
}

pub fn Game.spin(edit self, push: Push) { @motor.push(push) }

pub fn Game.tick(edit self) { @motor.tick() }
