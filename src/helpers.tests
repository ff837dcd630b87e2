// What the tests of several modules share.
import ./summits { Difficulty, ExtraPatience, Summit }

pub fn summit(number: u32, difficulty: Difficulty = :ordinary, extra: ExtraPatience = 0) -> Summit {
  Summit { number, difficulty, extra_patience: extra }
}
