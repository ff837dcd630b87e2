// The clauses that a summit may have on its agenda. Each is a compromise in two halves, and binds
// whichever countries happen to hold those halves when it's drafted.
import ./countries { Country }
import ./ticks

pub const ticks_to_settle = 8 * ticks.per_second

pub table Clause | title: Str | first: Str                               | second: Str {
  goose          | "Goose"    | "shall return the goose"                 | "shall stop calling it Ambassador"
  river          | "River"    | "shall have the left bank of the river"  | "may decide which way is left"
  moon           | "Moon"     | "renounces its claim to the Moon"        | "shall stop pointing at it"
  cheese         | "Cheese"   | "admits that it stole the cheese recipe" | "admits that the cheese is awful"
  anthem         | "Anthem"   | "shall cut its anthem to forty verses"   | "shall stay awake for them"
  herring        | "Herring"  | "shall own all herring swimming north"   | "shall not turn them around"
  beacon         | "Beacon"   | "shall keep the disputed lighthouse"     | "may switch it off on Sundays"
  clocks         | "Clocks"   | "shall give back the missing hour"       | "shall not ask where it has been"
  border         | "Border"   | "shall move the border out of the pub"   | "shall pay for the next round"
  statue         | "Statue"   | "shall turn its statue to face inland"   | "shall knit it some trousers"
  navy           | "Navy"     | "shall reduce its navy to one canoe"     | "shall supply the paddle"
  apology        | "Apology"  | "regrets the events of 1742"             | "shall find out what they were"
}

pub type Half = first | second
pub data Concession { clause: Clause, half: Half }

// A clause that has been worked on, and the countries that last held each half while it was.
pub data Draft { clause: Clause, progress: Size, first: Country, second: Country }

pub fn Draft.is_settled(self) -> Bool { @progress >= ticks_to_settle }

// Returns the words that have been agreed so far, with a line for each half.
pub fn Draft.wording(self) -> Text {
  whole = "{@first.title} {@clause.first},\nand {@second.title} {@clause.second}."
  if @is_settled() { whole } else { whole.first_bytes(whole.size * @progress / ticks_to_settle) }
}

test "a clause is written out as it advances" {
  draft = Draft { clause: :moon, progress: 160, first: :snubia, second: :ennuy }
  expect draft.wording()
    == "Snubia renounces its claim to the Moon,\nand Ennuy shall stop pointing at it."
  expect Draft { ..draft, progress: 159 }.wording().ends_with("pointing at it")
  expect Draft { ..draft, progress: 40 }.wording() == "Snubia renounces it"
}
