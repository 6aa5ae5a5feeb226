import ./rooms { in_a_row }

test "with no settings, there's just the scenario" {
  expect Sweep {}.apply(in_a_row([0])) == [in_a_row([0])]
}

test "every combination is tried, in the order given" {
  variants = Sweep { retry_limits: [7, 0], cw_maxes: [63], seeds: [5, 6] }.apply(in_a_row([0]))
  expect variants.map(each => (each.access.retry_limit, each.seed))
    == [(7, 5), (7, 6), (0, 5), (0, 6)]
  expect variants.all(each => each.access.cw_min == 15 and each.access.cw_max == 63)
}

test "both ends of the window can vary, and what isn't given stays as it was" {
  var base = in_a_row([0])
  base.seed = 9
  base.access.retry_limit = 2
  variants = Sweep { cw_mins: [3, 7], cw_maxes: [7, 31] }.apply(base)
  expect variants == [(3, 7), (3, 31), (7, 7), (7, 31)].map(((cw_min, cw_max)) => Scenario {
    ..base,
    access: Access { ..base.access, cw_min, cw_max },
  })
}

test "a window that's inside out is refused" {
  expect Sweep { cw_mins: [15, 2047] }.apply(in_a_row([0])) fails Invalid {
    message: "cw_min 2047 is above cw_max 1023",
  }
}
