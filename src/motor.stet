// The motion of the revolving rail. It's measured in steps, so that it can glide between hooks.
import ./coats { Hook, hook_count }

pub const steps_per_hook = 9
const steps_per_turn = hook_count * steps_per_hook

// In steps per tick. The rail slows down as it arrives.
const min_speed = 2
const max_speed = 5

// A key that's held repeats faster than the rail can turn. Keeping only a few of those pushes
// lets the rail stop soon after the key is released. Pushes that are further apart are taps, and
// all of them count.
const max_stored_repeats = 3
const ticks_between_taps = 3

pub table Push | hooks: Int {
  nudge_back   | -1
  nudge_on     | 1
  shove_back   | -5
  shove_on     | 5
}

pub type Motor {
  pub readonly position: Int = 0,
  // The steps that are still to go, which are negative for going back.
  pub readonly travel: Int = 0,
  // The ticks for which another push would be taken for a held key.
  repeat_window: Size = 0,
}
  claim 0 <= @position < steps_per_turn
  // The rail always comes to rest with a hook at the pointer.
  claim (@position + @travel) % steps_per_hook == 0

pub fn Motor.new() -> Motor { Motor {} }

pub fn Motor.is_still(self) -> Bool { @travel == 0 }

// Returns the hook that's nearest to the pointer.
pub fn Motor.hook(self) -> Hook {
  ((@position + steps_per_hook / 2) / steps_per_hook).floor_mod(hook_count)
}

pub fn Motor.push(edit self, push: Push) {
  steps = push.hooks * steps_per_hook
  is_surplus = @repeat_window > 0 and @travel / steps >= max_stored_repeats
  if not is_surplus { @travel += steps }
  @repeat_window = ticks_between_taps
}

pub fn Motor.tick(edit self) {
  distance = @travel.abs()
  speed = min(distance, distance.ceil_div(3).clamp(min_speed, max_speed))
  steps = if @travel < 0 { -speed } else { speed }
  @position = (@position + steps).floor_mod(steps_per_turn)
  @travel -= steps
  if @repeat_window > 0 { @repeat_window -= 1 }
}

// Forgets any pushes, and settles on the nearest hook.
pub fn Motor.brake(edit self) {
  past_hook = @position % steps_per_hook
  @travel = if past_hook <= steps_per_hook / 2 { -past_hook } else { steps_per_hook - past_hook }
}
