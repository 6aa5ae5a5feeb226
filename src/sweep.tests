import ./rooms { in_a_row }
import ./scenario { Access }

test "with no settings, there's just the scenario" {
  expect Sweep {}.apply(in_a_row([0])) == [in_a_row([0])]
}

test "every combination is tried, in the order given" {
  variants = Sweep { retry_limits: [7, 0], cw_maxes: [63], seeds: [5, 6] }.apply(in_a_row([0]))
  expect variants.map(each => (each.access.retry_limit, each.seed))
    == [(7, 5), (7, 6), (0, 5), (0, 6)]
  expect variants.all(each => each.access.cw_min == 15 and each.access.cw_max == 63)
}

test "both ends of the window can vary, and what isn't given stays as it was" {
  var base = in_a_row([0])
  base.seed = 9
  base.access.retry_limit = 2
  variants = Sweep { cw_mins: [3, 7], cw_maxes: [7, 31] }.apply(base)
  expect variants == [(3, 7), (3, 31), (7, 7), (7, 31)].map(((cw_min, cw_max)) => Scenario {
    ..base,
    access: Access { ..base.access, cw_min, cw_max },
  })
}

test "a window that's inside out is refused" {
  expect Sweep { cw_mins: [15, 2047] }.apply(in_a_row([0])) fails Invalid {
    message: "cw_min 2047 is above cw_max 1023",
  }
}

test "the RTS settings vary between the window and the seed" {
  var base = in_a_row([0])
  base.access.rts_bytes = 9
  rts_settings: List<RtsSetting> = [RtsSetting { bytes: none }, RtsSetting { bytes: 5 }]
  variants =
    Sweep { cw_maxes: [31, 63], rts_settings, rts_retry_limits: [3, 1], seeds: [7, 8] }.apply(base)
  expect variants.size == 16
  for i, each in variants {
    expect (each.access.cw_max, each.access.rts_bytes, each.access.rts_retry_limit, each.seed)
      == ([31, 63][i / 8], rts_settings[i / 4 % 2].bytes, [3, 1][i / 2 % 2], [7, 8][i % 2])
  }

  expect Sweep { rts_retry_limits: [3] }.apply(base)[0].access.rts_bytes == 9
}
