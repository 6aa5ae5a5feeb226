test "a station waits for the pause, and then for its slots" {
  var backoff = Backoff(9, 34)
  expect backoff.due() is none
  backoff.begin(0, 3)
  expect not backoff.take_turn(60)
  expect backoff.take_turn(61)
  expect not backoff.take_turn(61)
}

test "a busy channel freezes the count, and a slot that's cut short isn't counted" {
  var backoff = Backoff(9, 34)
  backoff.begin(0, 5)
  backoff.sense(34 + 2 * 9 + 8, true)
  expect backoff.due() is none
  backoff.sense(1000, false)
  expect backoff.due() == 1000 + 34 + 3 * 9
}

test "a gap that's shorter than the pause counts for nothing" {
  var backoff = Backoff(9, 34)
  backoff.sense(0, true)
  backoff.begin(10, 0)
  backoff.sense(100, false)
  backoff.sense(133, true)
  expect not backoff.take_turn(134)
  backoff.sense(200, false)
  expect backoff.due() == 234
}

test "a frame that comes during a long silence waits for a slot boundary" {
  var backoff = Backoff(9, 34)
  backoff.begin(each(116..=124), 2)
  expect backoff.due() == 124 + 2 * 9
}

test window_after {
  0, 15, 1023    => 15
  1, 15, 1023    => 31
  6, 15, 1023    => 1023
  1000, 15, 1023 => 1023
  2, 0, 1023     => 3
  2, 10, 30      => 30
}
