// What the player chooses before a game.

pub type Difficulty = ordinary | hard

pub fn Difficulty.other(self) -> Difficulty {
  if self == :hard { :ordinary } else { :hard }
}

pub const min_extra_patience = -25

// The seconds that the player adds to every delegate's patience.
pub type ExtraPatience = Int where min_extra_patience <= it <= 25

// All that it takes to deal the same evening again. No field has a default, so that none can be
// forgotten on the way to the treaty's heading.
pub data Summit { number: u32, difficulty: Difficulty, extra_patience: ExtraPatience }
