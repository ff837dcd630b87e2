// The game's time passes in ticks, so that the same keys at the same ticks give the same game.

pub const per_second = 20
pub const length = 50ms

expect length * per_second == 1s
