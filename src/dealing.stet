// Deals a summit: who is in the queue, with what ticket, what concession and how much
// patience.
//
// Careful: a number has to deal the same summit in every version of the game, and what fixes that
// summit is the order of the random draws, starting with the rail's in `Game.new`. Adding, removing
// or reordering a draw changes every summit, even if its result is never used. So does reordering a
// list that's drawn from, such as `Country.all`. A change to `is_fit`, or to the rehearsal, can
// change which shuffle is kept. The fingerprints in the tests watch for this.
import random
import ./clauses { Clause, Concession }
import ./coats { Hook, hook_count }
import ./counter { Counter, Delegate }
import ./countries { Country }
import ./jams
import ./rail { Rail, Ticket }
import ./rehearsal
import ./summits { Difficulty }
import ./ticks

const clause_count = 6
const min_calls_if_hard = 3
const patience_in_seconds = [30, 40, 45, 50, 60, 70]

// The first few tickets are clean, so that a new player can find their feet.
const clean_tickets = 4
const chance_of_smudge = 0.5

spec fn is_coat_of(delegate: Delegate, rail: Rail, hook: Hook) -> Bool {
  delegate.ticket.matches(hook, rail.coats[hook])
}

pub spec fn has_a_coat(ticket: Ticket, rail: Rail) -> Bool {
  any hook in 0..hook_count { ticket.matches(hook, rail.coats[hook]) }
}

proof fn is_found_on(delegate: Delegate, rail: Rail, hook: Hook) {
  require is_coat_of(delegate, rail, hook)
  claim has_a_coat(delegate.ticket, rail)
}

// Every ticket matches exactly one coat, and no two match the same one.
pub spec fn has_a_coat_each(queue: [Delegate], rail: Rail) -> Bool {
  (every i in 0..queue.size { has_a_coat(queue[i].ticket, rail) }) and every i in 0..queue.size {
    every j in 0..queue.size {
      every a: Hook {
        every b: Hook {
          if is_coat_of(queue[i], rail, a) and is_coat_of(queue[j], rail, b) {
            (i == j) == (a == b)
          }
        }
      }
    }
  }
}

// Since no two tickets match the same coat, no two are alike.
pub proof fn tickets_are_unique(queue: [Delegate], rail: Rail, ticket: Ticket) {
  require has_a_coat_each(queue, rail)
  claim queue.count(delegate => delegate.ticket == ticket) <= 1
}

// About one shuffle in three is fit to be an ordinary summit, and one in 400 to be a hard one.
pub fn deal(edit rng: random.Rng, rail: Rail, difficulty: Difficulty = :ordinary) -> Counter {
  claim has_a_coat_each(result.queue, rail)
  claim result.is_unopened()
  claim every country: Country { result.appearances(country) == 1 }
  claim rehearsal.succeeds_with(result, if difficulty == :hard { ticks.per_second / 2 } else { 0 })
  claim if difficulty == :hard { jams.is_doomed(jams.holdings(result.queue), 2) }

  loop {
    counter = shuffled(edit rng, rail, difficulty)
    if is_fit(counter, difficulty) { return counter }
  }
}

// A hard summit's first check only saves time, by ruling out most shuffles before their rehearsal.
fn is_fit(counter: Counter, difficulty: Difficulty) -> Bool {
  match difficulty {
    :ordinary => rehearsal.succeeds_with(counter)
    :hard => jams.may_clear_by_nearest_calls(counter.queue)
      and jams.is_certain(counter.queue, min_calls_if_hard - 1)
      and rehearsal.succeeds_with(counter, ticks_to_react(:hard))
  }
}

pub fn ticks_to_react(difficulty: Difficulty) -> Size {
  if difficulty == :hard { ticks.per_second / 2 } else { 0 }
}

fn shuffled(edit rng: random.Rng, rail: Rail, difficulty: Difficulty = :ordinary) -> Counter {
  claim has_a_coat_each(result.queue, rail)
  claim result.is_unopened()
  claim every country: Country { result.appearances(country) == 1 }

  var countries: List<Country> = copy Country.all
  prove every country: Country { countries.count_of(country) == 1 }
  rng.shuffle(edit countries)
  var hooks: List<Hook> = List.filled_by(hook_count, hook => hook)
  rng.shuffle(edit hooks)

  concessions = deal_concessions(edit rng, countries.size, difficulty)

  var queue = List<Delegate>()
  for turn, country in countries {
    invariant queue.size == turn
    invariant every other: Country {
      queue.count(delegate => delegate.country == other) == countries[..turn].count_of(other)
    }

    invariant every half: Concession {
      queue.count(delegate => delegate.concession == half) == concessions[..turn].count_of(half)
    }

    invariant every i in 0..turn {
      every hook: Hook { is_coat_of(queue[i], rail, hook) == (hook == hooks[i]) }
    }

    is_smudged = turn >= clean_tickets and rng.chance(chance_of_smudge)
    seconds = patience_in_seconds[rng.below(patience_in_seconds.size)]
    queue.push(Delegate {
      country,
      ticket: rail.ticket_for(hooks[turn], is_smudged),
      patience: seconds * ticks.per_second,
      concession: concessions[turn],
    })
  }

  prove every i in 0..queue.size { has_a_coat(queue[i].ticket, rail) } by {
    is_found_on(queue[i], rail, hooks[i])
  }

  Counter.new(queue)
}

// Returns what each delegate holds, in the order of the queue. Two places can be given to halves
// that wait for their partners, but a third would block the counter, so an ordinary summit
// never has a third.
fn deal_concessions(
  edit rng: random.Rng,
  delegate_count: Size,
  difficulty: Difficulty,
) -> List<Concession?> {
  claim every half: Concession { result.count_of(half) <= 1 }

  var dealt = List<Concession?>(), owed = List<Concession>()
  agenda = rng.sample(Clause.all, clause_count)
  for turn, clause in agenda {
    invariant every half: Concession {
      dealt.count_of(half) + owed.count_of(half)
        <= if agenda[..turn].has(half.clause) { 1 } else { 0 }
    }

    prove not agenda[..turn].has(clause)
    if owed.size == 2 { dealt.push(owed.remove(rng.below(2))) }

    var halves: List<Concession> = clauses.Half.all.map(half => Concession { clause, half })
    rng.shuffle(edit halves)
    dealt.push(halves[0])
    owed.push(halves[1])
  }

  rng.shuffle(edit owed)
  for turn, half in owed {
    invariant every other: Concession { dealt.count_of(other) + owed[turn..].count_of(other) <= 1 }

    dealt.push(half)
  }

  // That order never jams, and a hard summit has to, so it's thrown away. It's still built first,
  // since skipping its draws would change every hard summit.
  if difficulty == :hard { rng.shuffle(edit dealt) }

  // The rest come empty-handed, but not at either end, where they'd make no difference.
  while dealt.size < delegate_count { dealt.insert(rng.between(3, dealt.size - 1), none) }

  dealt
}
