// A task that has ended for good costs no more for having depended on a guess. This compares the
// process's peak memory after a million children that did, with that after a million that didn't.

import io
import runahead { Call, Machine, Program, Reply }
import ./props { Server, check }

const children = 1_000_000
const status_file = "/proc/self/status"

// In each round it makes the `before` calls, forks a child that exits at once, and joins it.
type Job { before: Frozen<List<Call>>, rounds_left: Int, next: Size = 0 }

Job is Program {
  fn step(edit self, reply: Reply) -> Call {
    match reply {
      :child_of(_) => return :exit(0)
      :parent_of(child) => return :join(child)
      :ended(_) => (@rounds_left, @next) = (@rounds_left - 1, 0)
      else => {}
    }

    if @rounds_left == 0 { return :exit(0) }
    @next += 1
    @before.get(@next - 1) else :fork
  }
}

type Failure = unfinished | too_large

fn peak_kilobytes() -> Int {
  status = io.read_text(status_file)
  line =
    status.lines().first_where(line => line.starts_with("VmHWM:")) else panic("Linux gives a peak")
  line.words().get(1)?.to_int() else panic("the peak is a number")
}

fn peak_after_run(checks: Bool) -> Int {
  var machine = Machine<Job>.new(), server = Server { delay: 100us }, before = List<Call>()
  if checks { before.push(check(machine.add_predictor("files"), "a")) }
  machine.spawn(Job { before: Frozen.of(before), rounds_left: children })
  if machine.run(edit server).time_gained() is none { fail Failure.unfinished }
  peak_kilobytes()
}

fn main() {
  if not io.exists(status_file) {
    io.save(
      "{Env.get("SKIP_FILE") else panic("stet test names the file")}",
      "it needs Linux's /proc",
    )
    return
  }

  plain = peak_after_run(checks: false)
  checked = peak_after_run(checks: true)
  Console.print("{checked / 1024} MB with checks, and {plain / 1024} MB without")
  if checked * 4 > plain * 5 { fail Failure.too_large }
}
