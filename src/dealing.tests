test "every country comes once, with a ticket for a coat of its own" (seed: u32) {
  var rng = random.new(seed)
  rail = Rail.new(edit rng)
  queue = deal(edit rng, rail).queue
  expect queue.size == 14 and Set.of(queue.map(delegate => delegate.country)).size == 14

  var claimed = Set<Int>()
  for delegate in queue {
    before = claimed.size
    for hook, coat in rail.coats {
      if delegate.ticket.matches(hook, coat) { claimed.add(hook) }
    }

    expect claimed.size == before + 1
  }
}
