// The motion of the revolving rail. It's measured in steps, so that it can glide between hooks.
import ./coats { Hook, hook_count }

pub const steps_per_hook = 9
const steps_per_turn = hook_count * steps_per_hook

// In steps per tick. The rail slows down as it arrives.
const min_speed = 2
const max_speed = 5

// A key that's held repeats faster than the rail can turn. Keeping only a few of those pushes
// lets the rail stop soon after the key is released.
const max_stored_repeats = 3

pub table Push | hooks: Int {
  nudge_back   | -1
  nudge_on     | 1
  shove_back   | -5
  shove_on     | 5
}

pub type Motor {
  pub readonly position: Int = 0,
  // The steps that are still to go, which are negative for going back.
  pub readonly travel: Int = 0,
}
  claim 0 <= @position < steps_per_turn
  // The rail always comes to rest with a hook at the pointer.
  claim (@position + @travel) % steps_per_hook == 0

pub fn Motor.new() -> Motor { Motor {} }

pub fn Motor.is_still(self) -> Bool { @travel == 0 }

// Returns the hook that's nearest to the pointer.
pub fn Motor.hook(self) -> Hook {
  claim (@position - result * steps_per_hook).abs() * 2 < steps_per_hook
    or (result == 0 and (steps_per_turn - @position) * 2 < steps_per_hook)

  ((@position + steps_per_hook / 2) / steps_per_hook).floor_mod(hook_count)
}

// The hook that will be at the pointer when the rail comes to rest.
pub spec fn Motor.destination(self) -> Int {
  ((@position + @travel) / steps_per_hook).floor_mod(hook_count)
}

pub fn Motor.push(edit self, push: Push, is_held: Bool = false) {
  spec amount = push.hooks * steps_per_hook
  claim @position == old @position

  // A tap counts in full, however far the rail still has to go.
  claim if not is_held { @travel == old @travel + amount }
  claim if not is_held {
    @destination() == ((old self).destination() + push.hooks).floor_mod(hook_count)
  }

  // A held arrow is dropped exactly when the rail still has three of its pushes to make.
  claim if is_held {
    @travel
      == old @travel + if old @travel * amount.sign() >= 3 * amount.abs() { 0 } else { amount }
  }

  // So it never winds the rail up: it adds nothing, or leaves less than four pushes to go. The
  // claim above covers this, but restates the code, and would share a slip in it. This one names
  // the harm.
  claim if is_held { @travel == old @travel or @travel / amount < 4 }

  steps = push.hooks * steps_per_hook
  is_surplus = is_held and @travel / steps >= max_stored_repeats
  if not is_surplus { @travel += steps }
}

pub fn Motor.tick(edit self) {
  // Turning never changes where the rail will come to rest, and always brings it closer.
  claim (@position + @travel - old @position - old @travel) % steps_per_turn == 0
  claim @travel == 0 or @travel.abs() < (old @travel).abs()

  distance = @travel.abs()
  speed = min(distance, distance.ceil_div(3).clamp(min_speed, max_speed))
  steps = if @travel < 0 { -speed } else { speed }
  @position = (@position + steps).floor_mod(steps_per_turn)
  @travel -= steps
}

// Forgets any pushes, and settles on the nearest hook.
pub fn Motor.brake(edit self) {
  claim @position == old @position and @destination() == @hook()
  claim @travel.abs() * 2 < steps_per_hook

  past_hook = @position % steps_per_hook
  @travel = if past_hook <= steps_per_hook / 2 { -past_hook } else { steps_per_hook - past_hook }
}
