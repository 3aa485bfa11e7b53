// Runs a call under limits on its time and memory, for the timing programs in test/.

import tasks

// Each names the case that went wrong.
pub type Fault = wrong_answer(Text) | wrong_labels(Text) | wrong_order(Text) | too_slow(Text)

// Returns the answer of `work`, which has to be right and on time. `time_limit` measures some other
// work just before each try, so that the limit fits the machine. A busy machine can still slow any
// one call down, so a case only fails if it's slow three times running.
pub fn run_within_limits<T: Owned + Copy, E: Copy>(
  name: Str,
  time_limit: fn() -> Duration fails E,
  work: fn() -> T fails E,
  is_right: fn(T) -> Bool,
  memory: Int = Size.max_items(),
) -> T {
  for _ in 0..3 {
    limit = time_limit()
    limits = tasks.Limits { cpu: :total(limit * 10), memory }
    (answer, took) = timed(() => tasks.isolated(limits, work))
    Console.print("{name}: {took}, of {limit} allowed")
    if not is_right(answer) { fail Fault.wrong_answer(name) }
    if took <= limit { return answer }
  }

  fail Fault.too_slow(name)
}

pub fn timed<T: Owned, E>(work: fn() -> T fails E) -> (T, Duration) {
  start = Clock.monotonic()
  answer = work()
  (answer, Clock.monotonic() - start)
}

// The number that the program's argument multiplies its sizes by.
pub fn scale() -> Int {
  Env.args().first().map(arg => arg.to_int() else panic("the scale is a number")) else 1
}
