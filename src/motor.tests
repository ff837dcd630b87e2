fn Motor.come_to_rest(edit self) {
  while not @is_still() { @tick() }
}

fn hook_after(pushes: [Push], is_held: Bool = false) -> Hook {
  var motor = Motor.new()
  for push in pushes { motor.push(push, is_held) }
  motor.come_to_rest()
  motor.hook()
}

test "a nudge moves one hook, and a shove five" {
  expect hook_after([:nudge_on]) == 1
  expect hook_after([:nudge_on, :nudge_on, :shove_on]) == 7
  expect hook_after([:shove_on, :nudge_back]) == 4
}

test "the rail is a loop" { expect hook_after([:nudge_back]) == 35 }

test "a held key doesn't wind the rail up" {
  expect hook_after(List.filled(50, Push.nudge_on), is_held: true) == 3
  expect hook_after(List.filled(50, Push.shove_back), is_held: true) == 21
}

test "every tap counts, even while the rail is catching up" (taps: List<Push>) {
  var motor = Motor.new()
  for push in [Push.shove_on, Push.shove_on, Push.nudge_on] + taps {
    motor.push(push)
    for _ in 0..3 { motor.tick() }
  }

  motor.come_to_rest()
  expect motor.hook() == (11 + taps.sum(push => push.hooks)).floor_mod(36)
}

test "the rail comes to rest on a hook" (moves: List<(Push, Bool)?>) {
  var motor = Motor.new()
  for move in moves {
    if move is some((push, is_held)) { motor.push(push, is_held) } else { motor.tick() }
  }

  motor.come_to_rest()
  expect motor.position == motor.hook() * steps_per_hook
}

test "braking keeps the hook that's at the pointer" {
  var motor = Motor.new()
  motor.push(each(Push.all))
  for _ in 0..each(0..12) { motor.tick() }
  hook = motor.hook()
  motor.brake()
  motor.come_to_rest()
  expect motor.hook() == hook
}
