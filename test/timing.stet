// Times the large requests, and stops any that takes too long.

import renumber { Change }
import tasks

// How many items each large list has.
pub const size = 1_000_000

// Makes the request, and prints how many changes or writes it gave and how long it took.
pub fn timed<E: Copy>(
  name: Str,
  noun: Str,
  cpu_limit: Duration,
  request: concurrent fn() -> List<Change> fails E,
) -> List<Change> fails E {
  started = Clock.monotonic()
  limits = tasks.Limits { cpu: :total(cpu_limit) }
  answer = tasks.isolated(limits: limits, request) catch tasks.StopReport(report) {
    panic("{name} was stopped: {report}")
  }

  Console.print("{name}: {answer.size} {noun} in {Clock.monotonic() - started}")
  answer
}
