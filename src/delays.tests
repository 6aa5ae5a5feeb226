test "no frames have no delay" {
  expect Delays().mean() is none
  expect Delays().percentile(99) is none
}

type Percent = Int where 1 <= it <= 100

test "agrees with a sorted list" (first: u32, others: List<u32>, percent: Percent) {
  all = (others + [first]).map(delay => Int(delay)).sorted()
  var delays = Delays()
  for delay in reverse all { delays.add(delay) }
  exact = all[(all.size * percent).ceil_div(100) - 1]
  expect delays.percentile(percent) is some(found) and exact <= found <= exact + exact / 100
  expect delays.percentile(100) == all.last()
  expect delays.mean() == F64(all.sum()) / F64(all.size)
}
