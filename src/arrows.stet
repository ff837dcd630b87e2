// Tells a held arrow from taps. A terminal doesn't say when a key is released, so this goes by the
// time between presses. That's real time and not ticks, which are coarse, and stop in a pause.
import ./motor { Push }

const min_held_run = 4
const min_gap_between_runs = 150ms

pub data Press { push: Push, time: Duration }

// A run is presses of the same arrow, each less than 0.15 seconds after the one before.
spec fn ends_in_run(presses: [Press], length: Int) -> Bool {
  presses.size >= length and every i in (presses.size - length + 1)..presses.size {
    presses[i].push == presses[i - 1].push and presses[i].time - presses[i - 1].time < 150ms
  }
}

pub type Arrows {
  latest: Press? = none,
  run_length: Size = 0,
  history: ProofOnly<List<Press>> = proof_only([]),
}
  claim @latest == @history.last()
  claim every length in 1..=4 { (@run_length >= length) == ends_in_run(@history, length) }

pub fn Arrows.new() -> Arrows { Arrows {} }

// Records a press, and returns whether it's taken for a held key.
pub fn Arrows.record(edit self, press: Press) -> Bool {
  claim @history == old @history + [press]
  claim result == ends_in_run(@history, 4)

  continues_run = @latest is some(previous)
    and press.push == previous.push
    and press.time - previous.time < min_gap_between_runs
  @run_length = if continues_run { @run_length + 1 } else { 1 }
  @latest = press
  @history = proof_only(@history + [press])
  @run_length >= min_held_run
}
