// A summary of how long frames took, in microseconds. It stays small however long the run is.

pub type Delays {
  counts: Map<Int, Int> = Map(),  // by delay, rounded up to three significant digits
  total: i128 = 0,
  pub readonly count: Int = 0,
  longest: Int = 0,
}

pub fn Delays.new() -> Delays { Delays {} }

pub fn Delays.add(edit self, delay: Size) {
  var step = 1
  while delay / step >= 1000 { step *= 10 }
  @counts.increment(delay.round_up(step))
  @total += delay
  @count += 1
  @longest = max(@longest, delay)
}

pub fn Delays.mean(self) -> F64? {
  if @count == 0 { none } else { F64(@total) / F64(@count) }
}

// The delay that this percentage of the frames didn't exceed. It's up to 1% too high, but exact for
// 100.
pub fn Delays.percentile(self, percent: Int) -> Int? {
  require 1 <= percent <= 100

  var seen = 0
  for delay in @counts.keys().sorted() {
    seen += @counts.get(delay) else panic("it's a key")
    if seen * 100 >= @count * percent { return min(delay, @longest) }
  }

  none
}
