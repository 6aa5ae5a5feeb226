import ./rooms { flood, in_a_row, slow }
import ./scenario { Traffic }

// With no backoff, each exchange takes 34 + 200 + 16 + 39 = 289 us.
fn clockwork(places: [Int], traffic: [Traffic]) -> Scenario {
  var scenario = in_a_row(places, traffic.map(each => Traffic { ..each, bytes: 99 }))
  scenario.rates = [slow]
  scenario.seconds = 0.00289
  scenario.access.cw_min = 0
  scenario.access.cw_max = 0
  scenario
}

test "the numbers of a run that can be worked out by hand" {
  report = measure(clockwork([0, 10, 20], [flood(0, 1)]))
  flow = report.flows[0]
  expect flow.attempts == Attempts { total: 10, acknowledged: 10 }
  expect (flow.frames.offered, flow.frames.delivered, flow.frames.queued) == (11, 10, 1)
  expect flow.throughput_mbps == 7920.0 / 2890.0 and report.throughput_mbps == flow.throughput_mbps
  expect flow.mean_rate_mbps == 6.0 and flow.airtime_share == 1.0
  expect flow.delay_ms == DelayReport { mean: 0.234, median: 0.234, p99: 0.234, max: 0.234 }
  expect report.stations.map(each => each.on_air_share) == [200.0 / 289.0, 39.0 / 289.0, 0.0]
  expect report.stations.map(each => each.airtime_share) == [200.0 / 239.0, 39.0 / 239.0, 0.0]
}

test "stations that always pick the same slot always collide" {
  report = measure(clockwork([0, -10, 10], [flood(1, 0), flood(2, 0)]))
  for flow in report.flows {
    expect flow.attempts == Attempts { total: 10, collided: 10 }
    expect flow.frames.dropped_retry_limit == 1 and flow.delay_ms is none
    expect flow.airtime_share == 0.5
  }
}

test "weak frames and lost acknowledgments are told apart" {
  var scenario = clockwork([0, 60, 500], [flood(0, 1), flood(2, 0)])
  scenario.stations[1].power_dbm = 0.0
  report = measure(scenario)
  expect report.flows[0].attempts == Attempts { total: 10, ack_lost: 10 }
  expect (report.flows[0].frames.delivered, report.flows[0].frames.duplicates) == (2, 8)
  expect report.flows[1].attempts == Attempts { total: 10, too_weak: 10 }
}

test "a run that ends during its first frame has no shares" {
  report = measure(Scenario { ..in_a_row([0, 60], [flood(0, 1)]), seconds: 0.001 })
  expect report.flows[0].frames.queued == 1
  expect report.flows[0].airtime_share is none and report.stations[0].airtime_share is none
}
