// Draws the cards that are shown while the clock is stopped, and the notices that stay up in play.
import extra/tui { Frame, Style }
import ./counter { Counter }
import ./stage { bad, brass, faint, plain, put_box, put_centered, strong }
import ./summits { Summit }
import ./treaty

const middle = stage.width / 2
const heading = Style { ..brass, bold: true }

const briefing = """
  The talks have collapsed. The delegates want their coats. You run the
  cloakroom, and are now the last hope for peace.

  ◐ ◑  Each clause has two halves. Leave their holders SIDE BY SIDE
       until they settle it. If a half goes home, the clause is lost.
  ◐ →  Other neighbors make small talk, and then SWAP what they hold.
       Let a tired delegate pass a half on before you serve them.
  >_<  Too slow, and they storm off. Only those who get a coat will sign.
  2?   A smudged ticket has lost a digit, so go by the coat's looks.
  [d]  CALL someone to step up next, out of turn. Everyone ahead of them
       loses 5 seconds, and nobody will be passed over more than twice.
  """

const controls = [
  ("← →", "spin the rail by one hook"),
  ("↓ ↑", "spin it back or on by five"),
  ("Space", "take the coat at the pointer, or hang it back"),
  ("1 2 3", "hand it over at that place"),
  ("a s d f", "call the 1st, 2nd, 3rd or 4th in the queue (a cancels)"),
]

pub fn draw_briefing(edit frame: Frame, prompt: Str) {
  put_box(edit frame, 0, 0, stage.width, stage.height, brass)
  put_centered(edit frame, middle, 1, "C L O A K R O O M   D I P L O M A C Y", heading)
  for row, line in briefing.lines() { frame.put(4, 3 + row, line, plain) }
  for row, (keys, action) in controls {
    frame.put(9, 15 + row, keys, heading)
    frame.put(18, 15 + row, action, plain)
  }

  put_centered(edit frame, middle, 22, " {prompt} ", Style { ..strong, reverse: true })
}

// This goes on the briefing, while the summit can still be changed.
pub fn draw_choice(edit frame: Frame, summit: Summit) {
  chosen = "Chosen: {summit.difficulty.name.upper_ascii()} summit {summit.number}"
  put_centered(
    edit frame,
    middle,
    21,
    "{chosen}{treaty.patience_note(summit.extra_patience)}    h: switch to {summit.difficulty.other().name}",
    strong,
  )
}

pub fn draw_refused_switch(edit frame: Frame, summit: Summit) {
  reason = "no way was found to win the {summit.difficulty.other().name} one with this patience"
  put_centered(edit frame, middle, 20, "Can't switch: {reason}.", bad)
}

// This covers the deserted counter, and leaves the agenda and the rail in view.
pub fn draw_closing(edit frame: Frame, counter: Counter) {
  put_box(edit frame, 0, 1, stage.width, 11, brass)
  put_centered(edit frame, middle, 3, treaty.title(treaty.settled_count(counter)), heading)
  put_centered(edit frame, middle, 5, treaty.tally(counter), strong)
  put_centered(edit frame, middle, 7, treaty.verdict(counter), plain)
  put_centered(edit frame, middle, 9, " Enter: print the treaty ", Style {
    ..strong,
    reverse: true,
  })
}

// This and the reminder of keys are drawn while the clock runs.
pub fn draw_hard_sign(edit frame: Frame) {
  frame.put(1, 21, " HARD SUMMIT ", Style { ..heading, reverse: true })
}

pub fn draw_key_reminder(edit frame: Frame) {
  calling = "a s d f call who comes next: each one passed over loses 5s, twice at most"
  put_centered(edit frame, middle, stage.height - 2, calling, faint)
  keys = "← → one hook    ↓ ↑ five hooks    Space take    1 2 3 serve    p pause, help"
  put_centered(edit frame, middle, stage.height - 1, keys, faint)
}
