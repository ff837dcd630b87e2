fn new_rail(seed: u32) -> Rail {
  var rng = random.new(seed)
  Rail.new(edit rng)
}

test "a coat can be taken and hung back" {
  var rail = new_rail(1)
  rail.reach_for(4)
  expect rail.carried() == 4 and rail.whereabouts.count(place => place == :on_hook) == 35
  rail.reach_for(4)
  expect rail == new_rail(1)
}

test "taking a second coat sends the first back to its own hook" {
  var rail = new_rail(1)
  rail.reach_for(4)
  rail.reach_for(9)
  expect rail.carried() == 9 and rail.whereabouts[4] == :on_hook
}

// This reads the ticket as a player would, from what's printed on it and on the rail.
test "what's printed on a ticket fits exactly one coat" (seed: u32, hook: Hook, is_smudged: Bool) {
  rail = new_rail(seed)
  printed = "{rail.ticket_for(hook, is_smudged)}"
  for other in 0..hook_count {
    label = coats.hook_label(other)
    fits = printed == "No. {label}" or printed == "No. {label[..1]}? {rail.coats[other]}"
    expect fits == (other == hook)
  }
}

test "a coat is handed over once, and only for its own ticket" {
  var rail = new_rail(1)
  is_smudged = each(false, true)
  ticket = rail.ticket_for(4, is_smudged)
  expect not rail.hand_over(ticket)
  rail.reach_for(5)
  expect not rail.hand_over(ticket) and rail.carried() == 5
  rail.reach_for(4)
  expect rail.hand_over(ticket) and rail.carried() is none
  rail.reach_for(4)
  expect not rail.hand_over(ticket) and rail.whereabouts[4] == :handed_over
}
