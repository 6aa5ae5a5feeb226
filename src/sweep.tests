import ./rooms { in_a_row }

test "with no settings, there's just the scenario" {
  expect Sweep {}.apply(in_a_row([0])) == [in_a_row([0])]
}

test "every combination is tried, in the order given" {
  variants = Sweep { retry_limits: [7, 0], cw_maxes: [63], seeds: [5, 6] }.apply(in_a_row([0]))
  expect variants.map(each => (each.access.retry_limit, each.seed))
    == [(7, 5), (7, 6), (0, 5), (0, 6)]
  expect variants.all(each => each.access.cw_min == 15 and each.access.cw_max == 63)
}

test "a window that's inside out is refused" {
  expect Sweep { cw_mins: [15, 2047] }.apply(in_a_row([0])) fails Invalid {
    message: "cw_min 2047 is above cw_max 1023",
  }
}
