// Sings the longest piece at the brisk tempo in a window that shows all of it, and checks that no
// tick was late. This takes 69 seconds, and needs a machine that isn't busy.
//
//     stet build && PROGRAM=tmp/main stet run slow/keeps_time.stet
import exec
import net
import settings
import tasks

const ticks = 920
const tick = 75ms

fn read_until(terminal: net.Conn, word: Str) {
  var output = List<u8>()
  while not output.contains(word) {
    output = copy output.last_items(word.size)
    output.extend(tasks.limit_waits(10s, () => terminal.next()) else panic("it never said {word}"))
  }
}

fn main() {
  program = settings.program("PROGRAM") else panic("PROGRAM isn't set")
  options = exec.Start {
    input: :terminal,
    output: :terminal,
    rows: 60,
    columns: 500,
    input_permit: exec.any_input(),
  }

  :started(child) = exec.start(program, options) else panic("it didn't start")
  terminal = Exec.stream(child, :input) else panic("it has no terminal")
  read_until(terminal, "Tempo")
  terminal.add("\x1b[A\x1b[C\r".bytes)
  read_until(terminal, "Sopranos")

  start = Clock.monotonic()
  terminal.add(" ".bytes)
  read_until(terminal, "clean")
  taken = Clock.monotonic() - start
  _ = take child  // This ends the game.

  Console.print("{ticks} ticks took {taken}")
  if not tick * (ticks - 1) < taken < tick * (ticks + 1) { panic("it didn't keep time") }
}
