// Sings the longest piece at the brisk tempo in a window that shows all of it, and checks that no
// tick was late. Then it looks back through the piece, and checks that a held arrow wouldn't lag.
// This takes 70 seconds, and needs a machine that isn't busy.
//
//     stet build && PROGRAM=tmp/main stet run slow/keeps_time.stet
import exec
import net
import settings
import tasks

const ticks = 920
const tick = 75ms

// A held key usually repeats about 30 times a second.
const key_repeat = 33ms

fn read_until(terminal: net.Conn, word: Str) {
  var output = List<u8>()
  while not output.contains(word) {
    output = copy output.last_items(word.size)
    output.extend(tasks.limit_waits(10s, () => terminal.next()) else panic("it never said {word}"))
  }
}

// Steps back from the end of the piece to its start, and returns the longest wait for a beat.
fn slowest_step_back(terminal: net.Conn) -> Duration {
  terminal.add("r{"\x1b[C".repeat(ticks / 10)}".bytes)
  read_until(terminal, "beat {ticks / 10} ")
  terminal.add("\x1b[D".repeat(2).bytes)
  read_until(terminal, "beat {ticks / 10 - 1} ")

  var slowest = 0ms
  for beat in reverse 1..ticks / 10 - 1 {
    start = Clock.monotonic()
    terminal.add("\x1b[D".bytes)
    read_until(terminal, "beat {beat} ")
    slowest = max(slowest, Clock.monotonic() - start)
  }

  slowest
}

fn main() {
  program = settings.program("PROGRAM") else panic("PROGRAM isn't set")
  options = exec.Start {
    input: :terminal,
    output: :terminal,
    rows: 60,
    columns: 500,
    input_permit: exec.any_input(),
  }

  :started(child) = exec.start(program, options) else panic("it didn't start")
  terminal = Exec.stream(child, :input) else panic("it has no terminal")
  read_until(terminal, "Tempo")
  terminal.add("\x1b[A\x1b[C\r".bytes)
  read_until(terminal, "Sopranos")

  start = Clock.monotonic()
  terminal.add(" ".bytes)
  read_until(terminal, "clean")
  taken = Clock.monotonic() - start
  step = slowest_step_back(terminal)
  _ = take child  // This ends the game.

  Console.print("{ticks} ticks took {taken}, and the slowest step back took {step}")
  if not tick * (ticks - 1) < taken < tick * (ticks + 1) { panic("it didn't keep time") }
  if step > key_repeat { panic("a held arrow would lag") }
}
