// Types into the built program, PROGRAM, on a terminal of its own, and checks what it draws.
import exec
import net
import tasks
import extra/tui

// Plays the program's output on `screen`, which is a terminal emulator, until that shows `text`.
fn wait_for(terminal: net.Conn, edit screen: tui.Pane, text: Str) {
  while not screen.frame(0).text().contains(text) {
    output = tasks.limit_waits(10s, () => terminal.next()) catch _ { none }
    _ = screen.push(output else panic("it didn't show {text}, but {screen.frame(0).text()}"))
  }
}

// Once the first three have stepped up, calls the fourth in the queue.
fn call_out_of_turn(terminal: net.Conn, edit screen: tui.Pane) {
  wait_for(terminal, edit screen, "HARD SUMMIT")
  wait_for(terminal, edit screen, "+7")
  terminal.add("f".bytes)
  wait_for(terminal, edit screen, "CALLED")
}

fn main() {
  program = Env.get("PROGRAM") else panic("PROGRAM isn't set")
  for is_hard in [false, true] { play("{program}", is_hard) }

  // The least patience takes the longest to find a random summit for.
  play("{program} --patience -25", is_hard: false, note: ", patience -25 s")
  play("{program} --patience 25", is_hard: true, note: ", patience +25 s")

  // This one is won only by the moves for less patience.
  play("{program} --seed 123 --patience -22", is_hard: false, note: ", patience -22 s")

  // The slowest refusal that's known, since the search gives up at every patience from -24 to -11.
  refusal = exec.run("{program} --hard --seed 3633 --patience -11", timeout: 10s)
  if refusal.status is not :exited(2) { panic("it wasn't refused") }
}

fn play(command: exec.Command, is_hard: Bool, note: Str = "") {
  options = exec.Start {
    input: :terminal,
    output: :terminal,
    rows: 24,
    columns: 80,
    input_permit: exec.any_input(),
  }

  :started(child) = exec.start(command, options) else panic("it didn't start")
  terminal = Exec.stream(child, :input) else panic("it has no terminal")
  var screen = tui.Pane.new(80, 24, 0)
  wait_for(terminal, edit screen, "open the cloakroom")
  if is_hard {
    terminal.add("h".bytes)
    wait_for(terminal, edit screen, "HARD summit")
  }

  wait_for(terminal, edit screen, "{note}    h: switch")
  terminal.add("\r".bytes)
  wait_for(terminal, edit screen, " 01 ")
  if is_hard { call_out_of_turn(terminal, edit screen) }
  terminal.add("\x1b[A".bytes)
  wait_for(terminal, edit screen, " 10 ")
  terminal.add(" ".bytes)
  wait_for(terminal, edit screen, "In hand")
  terminal.add("qq".bytes)
  wait_for(terminal, edit screen, "0 of 6 clauses settled")

  // Read to the end, since it can't end while the terminal's buffer is full.
  while tasks.limit_waits(10s, () => terminal.next()) is not none {}
  if not exec.wait_for_end(child) is :exited(0) { panic("it didn't end cleanly") }
}
