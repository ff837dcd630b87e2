import ./helpers { hook_of }

test "every country comes once, with a ticket for a coat of its own" (seed: u32) {
  var rng = random.new(seed)
  rail = Rail.new(edit rng)
  queue = deal(edit rng, rail, each(Difficulty.all)).queue
  expect queue.size == 14 and Set.of(queue.map(delegate => delegate.country)).size == 14
  expect Set.of(queue.map(delegate => hook_of(delegate.ticket, rail))).size == 14
}

test "both halves of six clauses are dealt, with no more than two clauses open" (seed: u32) {
  var rng = random.new(seed)
  rail = Rail.new(edit rng)
  counter = deal(edit rng, rail)
  held = counter.queue.filter_map(delegate => delegate.concession)
  expect counter.agenda.size == 6 and held.size == 12
  for clause in counter.agenda {
    for half in clauses.Half.all { expect held.has(Concession { clause, half }) }
  }

  for end in 0..held.size {
    open = counter.agenda.count(clause => held[..end].count(half => half.clause == clause) == 1)
    expect open <= 2
  }
}

test "a hard summit has both halves of six clauses, and the usual range of patience" (seed: u32) {
  var rng = random.new(seed)
  rail = Rail.new(edit rng)
  counter = deal(edit rng, rail, :hard)
  held = Set.of(counter.queue.filter_map(delegate => delegate.concession))
  expect counter.agenda.size == 6 and held.size == 12
  expect held.all(half => counter.agenda.has(half.clause))
  expect counter.queue.all(delegate => 30 * 20 <= delegate.patience <= 70 * 20)
}

test "the agenda is in the order that the first halves arrive" (seed: u32) {
  var rng = random.new(seed)
  rail = Rail.new(edit rng)
  counter = shuffled(edit rng, rail)
  arrivals = counter.agenda.map(
    clause => counter.queue.find_where(delegate => delegate.concession?.clause == clause)
      else panic("nobody holds it")
  )
  expect arrivals.is_sorted()
}

test "the first four tickets are never smudged" (seed: u32) {
  var rng = random.new(seed)
  rail = Rail.new(edit rng)
  expect shuffled(edit rng, rail, each(Difficulty.all)).queue[..4]
    .all(delegate => delegate.ticket is :numbered(_))
}
