// Deals a summit: who is in the queue, with what ticket and how much patience.
import random
import ./coats { Hook, hook_count }
import ./counter { Counter, Delegate }
import ./countries { Country }
import ./rail { Rail }
import ./ticks

const patience_in_seconds = [25, 30, 35, 40, 50, 60]

// The first few tickets are clean, so that a new player can find their feet.
const clean_tickets = 4
const chance_of_smudge = 0.5

pub fn deal(edit rng: random.Rng, rail: Rail) -> Counter {
  var countries: List<Country> = copy Country.all
  rng.shuffle(edit countries)
  var hooks: List<Hook> = List.filled_by(hook_count, hook => hook)
  rng.shuffle(edit hooks)

  var queue = List<Delegate>()
  for turn, country in countries {
    is_smudged = turn >= clean_tickets and rng.chance(chance_of_smudge)
    seconds = patience_in_seconds[rng.below(patience_in_seconds.size)]
    queue.push(Delegate {
      country,
      ticket: rail.ticket_for(hooks[turn], is_smudged),
      patience: seconds * ticks.per_second,
    })
  }

  Counter.new(queue)
}
