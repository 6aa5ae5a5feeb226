import random

fn gaps(pattern: Arrivals, count: Int) -> List<Int> {
  var source = Source(7.0, 1000, pattern, random.new(1)), all = List<Int>()
  for _ in 0..count {
    before = source.next_time()
    source.step()
    all.push(source.next_time() - before)
  }

  all
}

test "steady frames keep their load, although the gap isn't a whole microsecond" {
  steady = gaps(:steady, 7000)
  expect steady.all(gap => gap is 1142 | 1143)
  expect steady.sum() == 8_000_000
}

test "random frames have the same load, with exponential gaps" {
  drawn = gaps(:random, 7000)
  expect F64(drawn.sum()).is_near(8_000_000.0, 300_000.0)
  expect (F64(drawn.count(gap => gap > 1143)) / 7000.0).is_near(0.368, 0.02)
}

test "a frame isn't offered before its time" {
  expect Source { ..Source(7.0, 1000, :steady, random.new(1)), next_us: 2.25 }.next_time() == 3
}

test "flows don't begin in step" {
  pattern = each(Arrivals.all)
  firsts = List.filled_by(2000, seed => Source(8.0, 1000, pattern, random.new(seed)).next_time())
  mean = F64(firsts.sum()) / 2000.0
  expect mean.is_near(if pattern is :steady { 500.0 } else { 1000.0 }, 70.0)
}
