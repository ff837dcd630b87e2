// Where each coat is, and the tickets that claim them.
import random
import ./coats { Coat, Hook, are_all_different, hook_count }

// A smudged ticket has lost its last digit, but someone has noted what the coat looks like.
pub type Ticket = numbered(Hook) | smudged(first_digit: Int, Coat)

pub fn Ticket.matches(self, hook: Hook, coat: Coat) -> Bool {
  match self {
    :numbered(number) => number == hook
    :smudged(first_digit, described) => first_digit == (hook + 1) / 10 and described == coat
  }
}

pub Ticket is Shown {
  fn text(self) -> Text {
    match self {
      :numbered(hook) => "No. {coats.hook_label(hook)}"
      :smudged(first_digit, coat) => "No. {first_digit}? {coat}"
    }
  }
}

pub type Whereabouts = on_hook | in_hand | handed_over

// Both lists are indexed by hook. A coat belongs to the same hook all evening.
pub type Rail { pub readonly coats: List<Coat>, pub readonly whereabouts: List<Whereabouts> }
  where coats.size == hook_count and whereabouts.size == hook_count
  claim are_all_different(@coats)
  // The attendant carries one coat at most.
  claim every a in 0..hook_count {
    every b in 0..hook_count {
      a == b or @whereabouts[a] != :in_hand or @whereabouts[b] != :in_hand
    }
  }

  claim every method { @coats == old @coats }

  // A coat stays on its hook until it's taken.
  claim every method except [reach_for] {
    every hook in 0..hook_count {
      if (old @whereabouts)[hook] == :on_hook { @whereabouts[hook] == :on_hook }
    }
  }

pub fn Rail.new(edit rng: random.Rng) -> Rail {
  claim result.whereabouts.all(place => place == :on_hook)

  Rail { coats: coats.shuffled(edit rng), whereabouts: List.filled(hook_count, :on_hook) }
}

pub fn Rail.ticket_for(self, hook: Hook, is_smudged: Bool) -> Ticket {
  // A ticket matches its own coat, and no other.
  claim every other: Hook { result.matches(other, @coats[other]) == (other == hook) }

  if is_smudged { :smudged((hook + 1) / 10, @coats[hook]) } else { :numbered(hook) }
}

// Returns the hook of the coat that the attendant is carrying.
pub fn Rail.carried(self) -> Hook? {
  claim every hook: Hook { (result == hook) == (@whereabouts[hook] == :in_hand) }

  try @whereabouts.find(:in_hand)
}

// Takes the coat on this hook, if it's there. Any coat in hand goes back to its own hook.
pub fn Rail.reach_for(edit self, hook: Hook) {
  claim every other: Hook {
    @whereabouts[other] == match (old @whereabouts)[other] {
      :on_hook => if other == hook { Whereabouts.in_hand } else { Whereabouts.on_hook }
      :in_hand => Whereabouts.on_hook
      :handed_over => Whereabouts.handed_over
    }
  }

  carried = @carried()
  if @whereabouts[hook] == :on_hook { @whereabouts[hook] = :in_hand }
  if carried is some(previous) { @whereabouts[previous] = :on_hook }
}

// Gives up the coat in hand if it matches the ticket, and returns whether it did.
pub fn Rail.hand_over(edit self, ticket: Ticket) -> Bool {
  claim result == ((old self).carried() is some(hook) and ticket.matches(hook, @coats[hook]))
  claim every hook: Hook {
    was = (old @whereabouts)[hook]
    @whereabouts[hook] == if result and was == :in_hand { Whereabouts.handed_over } else { was }
  }

  hook = @carried() else return false
  if not ticket.matches(hook, @coats[hook]) { return false }
  @whereabouts[hook] = :handed_over
  true
}
