import ./rooms { flood, in_a_row, no_backoff, slow, slow_row }
import ./scenario { Traffic }

// With no backoff, each exchange takes 34 + 200 + 16 + 39 = 289 us, so there's time for ten.
fn ten_exchanges(places: [Int], traffic: [Traffic]) -> Scenario {
  short_frames = traffic.map(each => Traffic { ..each, bytes: 99 })
  Scenario { ..slow_row(places, short_frames), seconds: 0.00289, access: no_backoff }
}

test "the numbers of a run that can be worked out by hand" {
  report = measure(ten_exchanges([0, 10, 20], [flood(0, 1)]))
  flow = report.flows[0]
  expect flow.attempts == Attempts { total: 10, acknowledged: 10 }
  expect (flow.frames.offered, flow.frames.delivered, flow.frames.queued) == (11, 10, 1)
  expect flow.throughput_mbps == 7920.0 / 2890.0 and report.throughput_mbps == flow.throughput_mbps
  expect flow.mean_rate_mbps == 6.0 and flow.airtime_share == 1.0
  expect flow.delay_ms == DelayReport { mean: 0.234, median: 0.234, p99: 0.234, max: 0.234 }
  expect report.stations.map(each => each.on_air_share) == [200.0 / 289.0, 39.0 / 289.0, 0.0]
  expect report.stations.map(each => each.airtime_share) == [200.0 / 239.0, 39.0 / 239.0, 0.0]
}

test "stations that always pick the same slot always collide" {
  report = measure(ten_exchanges([0, -10, 10], [flood(1, 0), flood(2, 0)]))
  for flow in report.flows {
    expect flow.attempts == Attempts { total: 10, collided: 10 }
    expect flow.frames.dropped_retry_limit == 1 and flow.delay_ms is none
    expect flow.airtime_share == 0.5
  }
}

test "weak frames and lost acknowledgments are told apart" {
  var scenario = ten_exchanges([0, 60, 500], [flood(0, 1), flood(2, 0)])
  scenario.stations[1].power_dbm = 0.0
  report = measure(scenario)
  expect report.flows[0].attempts == Attempts { total: 10, ack_lost: 10 }
  expect (report.flows[0].frames.delivered, report.flows[0].frames.duplicates) == (2, 8)
  expect report.flows[1].attempts == Attempts { total: 10, too_weak: 10 }
}

test "an acknowledgment takes airtime even if it's lost, and one that isn't sent takes none" {
  var scenario = ten_exchanges([0, 60, 500], [flood(0, 1), flood(2, 0)])
  scenario.stations[1].power_dbm = 0.0
  report = measure(scenario)
  expect report.stations.map(each => each.on_air_share)
    == [200.0 / 289.0, 39.0 / 289.0, 200.0 / 289.0]
  expect report.flows.map(each => each.airtime_share) == [239.0 / 439.0, 200.0 / 439.0]
}

test "each delay figure is the one that its name says" {
  var delays = Delays()
  for micros in 1..=200 { delays.add(micros) }
  expect delay_report(delays) == DelayReport { mean: 0.1005, median: 0.1, p99: 0.198, max: 0.2 }
}

test "hidden pairs are listed worst first, by what both of them lost" {
  losses = Map.of_pairs([((0, 1), 5), ((2, 0), 4), ((1, 2), 3), ((2, 1), 3)])
  scenario = in_a_row([0, 100, 200])
  pairs = hidden_pairs(scenario, Links(scenario), losses)
  expect pairs.map(pair => pair.first.name + pair.second.name) == ["12", "01", "02"]
}

test "a run that ends during its first frame has no shares" {
  report = measure(Scenario { ..in_a_row([0, 60], [flood(0, 1)]), seconds: 0.001 })
  expect report.flows[0].frames.queued == 1
  expect report.flows[0].airtime_share is none and report.stations[0].airtime_share is none
}

test "a sender settles on the fastest rate that works, and now and then tries the next" {
  expect measure(in_a_row([0, 10], [flood(0, 1)])).flows[0].mean_rate_mbps == 54.0
  attempts = measure(in_a_row([0, 50], [flood(0, 1)])).flows[0].attempts
  expect attempts.too_weak == attempts.total / 11
}

test "one slow device drags a fast one down to its own throughput" {
  var scenario = in_a_row([0, -5, 5], [flood(1, 0), flood(2, 0)])
  scenario.access.rate_down_after = 5
  expect measure(scenario).flows.all(flow => flow.throughput_mbps > 13.0)

  scenario.stations[2].max_mbps = 6.0
  [fast, old_device] = measure(scenario).flows else panic("two flows")
  expect (fast.mean_rate_mbps, old_device.mean_rate_mbps) == (54.0, 6.0)
  expect fast.throughput_mbps < 6.0
    and fast.throughput_mbps.is_near(old_device.throughput_mbps, 1.0)
  expect old_device.airtime_share is some(share) and share > 0.8
}

test "a slow receiver limits the rate too" {
  var scenario = in_a_row([0, 5], [flood(0, 1)])
  scenario.stations[1].max_mbps = 53.0
  expect measure(scenario).flows[0].mean_rate_mbps == 6.0
}

test "fading loses about half the frames of a link that has no margin" {
  var scenario = in_a_row([0, 79], [flood(0, 1)])
  scenario.rates = [slow]
  scenario.access.retry_limit = 0
  expect measure(scenario).flows[0].attempts.too_weak == 0

  scenario.radio.fading_db = 5.0
  scenario.radio.fading_ms = 1
  attempts = measure(scenario).flows[0].attempts
  expect (F64(attempts.too_weak) / F64(attempts.total)).is_near(0.5, 0.08)
  expect attempts.ack_lost > 0
}

test "hidden neighbors lose most of their throughput, and are named" {
  var near = in_a_row([0, -30, 30], [flood(1, 0), flood(2, 0)])
  near.rates = [slow]
  together = measure(near)
  expect together.hidden_pairs.is_empty()
  expect together.flows.all(flow => flow.attempts.collided > 0 and flow.attempts.hidden == 0)

  apart = measure(Scenario { ..near, stations: in_a_row([0, -50, 50]).stations })
  expect apart.throughput_mbps < together.throughput_mbps / 2.0
  expect apart.flows.all(flow => flow.attempts.collided == 0)
  lost = apart.flows.map(flow => flow.attempts.hidden + flow.attempts.ack_lost)
  expect apart.hidden_pairs == [
    HiddenPair {
      first: HiddenStation { name: "1", attempts_lost: lost[0], hears_dbm: -85.0 },
      second: HiddenStation { name: "2", attempts_lost: lost[1], hears_dbm: -85.0 },
    },
  ]
}

test "stations that can't hear each other, but do each other no harm, aren't named" {
  report = measure(in_a_row([0, 5, 200, 205], [flood(0, 1), flood(2, 3)]))
  expect report.hidden_pairs.is_empty()

  // Each link carries 12,000 bits in 34 + 7.5 * 9 + 248 + 16 + 39 us, as if it were alone.
  expect report.throughput_mbps.is_near(2.0 * 12_000.0 / 404.5, 0.3)
}

test "the harm can go one way" {
  // Station 2 is close to station 0's receiver, and has its own receiver right beside it.
  report = measure(in_a_row([0, 60, 100, 101], [flood(0, 1), flood(2, 3)]))
  [pair] = report.hidden_pairs else panic("one pair")
  expect (pair.first.name, pair.second.name) == ("0", "2")
  expect pair.first.attempts_lost > 0 and pair.second.attempts_lost == 0
}

test "other retry settings meet the same traffic" {
  var scenario = in_a_row([0, 50], [Traffic { ..flood(0, 1), mbps: 2.0, arrivals: :random }])
  offered = measure(scenario).flows[0].frames.offered
  scenario.access.cw_min = each(0, 1023)
  expect measure(scenario).flows[0].frames.offered == offered
}

test "RTS and CTS are airtime for their flow and their senders, and a failed RTS has no rate" {
  // A protected attempt takes 47 + 16 + 39 + 16 us more, and a failed one takes 34 + 118 in all.
  var scenario = ten_exchanges([0, 10, 500], [flood(0, 1), flood(2, 0)])
  scenario.seconds = 0.00407
  scenario.access.rts_bytes = 0
  report = measure(scenario)
  expect report.flows.map(each => each.attempts)
    == [Attempts { total: 10, acknowledged: 10 }, Attempts { total: 26, rts_failed: 26 }]
  expect report.flows.map(each => each.mean_rate_mbps) == [some(6.0), none]
  expect report.flows.map(each => each.airtime_share) == [3250.0 / 4472.0, 1222.0 / 4472.0]
  expect report.stations.map(each => each.on_air_share)
    == [2470.0 / 4070.0, 780.0 / 4070.0, 1222.0 / 4070.0]
}

test "hidden neighbors whose RTSs collide are named, though the attempts only count as failed RTSs" {
  var scenario = ten_exchanges([0, -50, 50], [flood(1, 0), flood(2, 0)])
  scenario.access.rts_bytes = 0
  report = measure(scenario)
  expect report.flows.all(flow => flow.attempts == Attempts { total: 19, rts_failed: 19 })
  expect report.hidden_pairs.map(pair => (pair.first.attempts_lost, pair.second.attempts_lost))
    == [(19, 19)]
}

test "a threshold that protects no frame changes no result" {
  var scenario = in_a_row([0, -50, 50], [flood(1, 0), flood(2, 0)])
  scenario.radio.fading_db = 3.0
  before = measure(scenario)
  scenario.access.rts_bytes = 1500
  scenario.access.rts_retry_limit = 0
  scenario.stations[0].rts_bytes = 0
  after = measure(scenario)
  expect (after.flows, after.stations, after.hidden_pairs)
    == (before.flows, before.stations, before.hidden_pairs)
}
