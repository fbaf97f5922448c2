// The one timer of the benchmarks and the stress programs.

// The best time of some work, since the machine may be busy. Printing the sum of its answers keeps
// the compiler from dropping the work, and shows that two builds agree.
pub data Timing { best: Duration = 1h, checksum: Int = 0 }

// Runs the work once more.
pub inline fn Timing.add_run<E>(edit self, work: fn() -> Int fails E) fails E {
  start = Clock.monotonic()
  @checksum = @checksum +% work()
  @best = min(@best, Clock.monotonic() - start)
}

pub inline fn best_of<E>(runs: Int, work: fn() -> Int fails E) -> Timing fails E {
  var timing = Timing {}
  for _ in 0..runs { timing.add_run(work) }
  timing
}

// Prints a row of a benchmark's table, with the best time in milliseconds.
pub fn Timing.print(self, name: Str) { @print_as(name, 1e3 * @best.float_seconds(), "ms") }

// The same, with the time shared out among the values that each run covered.
pub fn Timing.print_per_value(self, name: Str, count: Size) {
  @print_as(name, 1e9 * @best.float_seconds() / F64(count), "ns a value")
}

fn Timing.print_as(self, name: Str, figure: F64, unit: Str) {
  Console.print("  {name.pad_end(36)} {figure.to_fixed(3).pad_start(8)} {unit}  ({@checksum})")
}
