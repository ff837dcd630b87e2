// Why a queue that's sure to jam can't be won in full, however the evening is played.
part of jams

// The clause that each delegate holds half of, which is all that a jam depends on.
pub spec fn holdings(queue: [Delegate]) -> [Clause?] {
  queue.map(delegate => delegate.concession?.clause)
}

// How many clauses have just one half left in the queue.
spec fn split_count(held: [Clause?]) -> Int {
  Clause.all.count(clause => held.count_of(clause) == 1)
}

// Whoever steps up next, the queue comes to a jam before it has used more than this many calls.
pub spec fn is_doomed(held: [Clause?], calls: Int) -> Bool {
  if calls < 0 or split_count(held) >= 3 { return true }
  held.size > 0
    and is_doomed(held[1..], calls)
    and (held.size <= 1 or is_doomed(held[..1] + held[2..], calls - 1))
    and (held.size <= 2 or is_doomed(held[..2] + held[3..], calls - 1))
    and (held.size <= 3 or is_doomed(held[..3] + held[4..], calls - 1))
}

spec fn has_lost_a_clause(counter: Counter) -> Bool {
  any clause: Clause { counter.agenda.has(clause) and counter.is_lost(clause) }
}

// The evening can't be won in full unless more than this many step up out of turn in all.
pub spec fn needs_more_than(counter: Counter, calls: Int) -> Bool {
  has_lost_a_clause(counter) or is_doomed(holdings(counter.queue), calls - counter.out_of_turn.size)
}

// Each half that's set aside accounts for one split clause at most.
proof fn bound_splits(among: [Clause], held: [Clause?], base: [Clause?], aside: [Clause?]) {
  require every clause: Clause {
    if held.count_of(clause) == 1 { base.count_of(clause) == 1 or aside.has(clause) }
  }

  require every clause: Clause { among.count_of(clause) <= 1 }
  claim among.count(clause => held.count_of(clause) == 1)
    <= among.count(clause => base.count_of(clause) == 1)
      + aside.count(half => half is some(clause) and among.has(clause))

  [first, ..] = among else return
  rest = among[1..]
  bound_splits(rest, held, base, aside)
  prove every clause: Clause {
    Int(among.has(clause)) == Int(rest.has(clause)) + Int(clause == first)
  }

  prove aside.count(half => half is some(clause) and among.has(clause))
    == aside.count(half => half is some(clause) and rest.has(clause)) + aside.count_of(first)
}

// While no clause is lost, each of those that are split has its other half at the counter.
proof fn split_clauses_take_places(counter: Counter) {
  require not has_lost_a_clause(counter)
  claim split_count(holdings(counter.queue)) <= counter.places.count(place => place is :taken(_))

  held = holdings(counter.queue)
  seated = [clause_at(counter, 0), clause_at(counter, 1), clause_at(counter, 2)]
  prove every clause: Clause {
    if held.count_of(clause) == 1 { seated.has(clause) }
  } by {
    prove held.count_of(clause)
      == counter.queue.count(delegate => delegate.concession?.clause == clause)
    prove not counter.is_settled(clause)
  }

  bound_splits(Clause.all, held, [], seated)
}

spec fn clause_at(counter: Counter, place: Place) -> Clause? {
  counter.at(place)?.concession?.clause
}

proof fn one_delegate_splits_one_clause(held: [Clause?], turn: Int) {
  require 0 <= turn < held.size
  claim split_count(held[..turn] + held[turn + 1..]) <= split_count(held) + 1

  bound_splits(Clause.all, held[..turn] + held[turn + 1..], held, [held[turn]])
}

// So a queue is never jammed while there's a place to step up to, and can't escape its doom.
proof fn doom_outlasts_stepping_up(held: [Clause?], calls: Int, turn: Turn, count: Int) {
  require is_doomed(held, calls) and turn < held.size
  require 1 <= count <= held.size and split_count(held) + count <= 3
  claim is_doomed((held[..turn] + held[turn + 1..])[count - 1..], calls - Int(turn > 0))

  one_delegate_splits_one_clause(held, turn)
  rest = held[..turn] + held[turn + 1..]
  if count > 1 {
    doom_outlasts_stepping_up(rest, calls - Int(turn > 0), 0, count - 1)
  }
}

pub proof fn need_outlasts_change(before: Counter, after: Counter, calls: Int) {
  require needs_more_than(before, calls) and after.follows(before)
  claim needs_more_than(after, calls)

  count = before.queue.size - after.queue.size
  if count > 0 and not has_lost_a_clause(before) {
    split_clauses_take_places(before)
    held = holdings(before.queue)
    doom_outlasts_stepping_up(held, calls - before.out_of_turn.size, before.called, count)
  }
}

pub proof fn triumph_meets_need(counter: Counter, calls: Int) {
  require needs_more_than(counter, calls)
  claim if counter.is_triumph() { counter.out_of_turn.size > calls }
}
