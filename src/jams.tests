import ./clauses { Concession }

// Each letter is a clause, in capitals for its first half. A dot is someone who holds nothing.
fn queue_of(holdings: Str) -> List<Delegate> {
  List.filled_by(holdings.size, turn => {
    letter = holdings[turn]
    concession: Concession? = if letter == '.' {
      none
    } else {
      Concession {
        clause: Clause.all[Int(letter.lower_ascii() - 'a')],
        half: if letter is 'A'..='Z' { :first } else { :second },
      }
    }

    Delegate { country: :ennuy, ticket: :numbered(turn), patience: 1000, concession }
  })
}

// Returns the fewest calls that avoid a jam, if up to three do.
fn calls_needed(holdings: Str) -> Int? {
  [0, 1, 2, 3].first_where(calls => not is_certain(queue_of(holdings), calls))
}

test calls_needed {
  ""                   => 0
  "ABab..CDdc"         => 0
  "ABCabc"             => 1
  "ABC..abc"           => 1
  "ABC...abc"          => 2
  "ABCabcDEFdef"       => 2
  "ABCaDbEcde"         => 2  // by calling b and c, though calling the nearest each time takes three
  "ABCabcDEFdefGHIghi" => 3
  "ABCDEFabcdef"       => none
}

fn safe_turn(holdings: Str) -> Int? { first_safe_turn(queue_of(holdings)) }

test safe_turn {
  ""           => none
  "CDabcd"     => 2
  "Cbc"        => 0
  "aCbc"       => 0
  "C.abc"      => 1
  "CDEabcde"   => 3
  "CDEFabcdef" => none
}
