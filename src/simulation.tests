import ./attempts { attempts_in }
import ./rooms { flood, in_a_row, no_backoff, slow_row }
import ./scenario { Access, Traffic }

fn flows_after(scenario: Scenario) -> List<Flow> {
  run(scenario, _ => {}).flows
}

test "a lone station sends a frame for each pause, backoff and exchange" {
  // That's 34 + 7.5 * 9 + 2068 + 16 + 39 us, on average.
  expect flows_after(slow_row([0, 10], [flood(0, 1)]))[0].ledger.delivered is 448..=450
}

test "a light load is all delivered, with little wait" {
  flow = flows_after(slow_row([0, 10], [Traffic { ..flood(0, 1), mbps: 1.2 }]))[0]
  expect flow.ledger.offered == 100 and flow.ledger.delivered >= 99
  expect flow.delays.percentile(100) is some(longest) and 2068 <= longest < 2068 + 16 * 9
}

test "too much load fills the queue" {
  ledger = flows_after(slow_row([0, 10], [Traffic { ..flood(0, 1), mbps: 12.0 }]))[0].ledger
  expect ledger.offered == 1000 and ledger.queued() is 99 | 100
  expect ledger.dropped_queue_full is 450..=453
}

test "a frame for a station that's out of range is retried with wider windows, and dropped" {
  scenario = slow_row([0, 500], [flood(0, 1)])
  attempts = attempts_in(scenario)
  expect attempts[..9].map(attempt => attempt.turn.retry) == [0, 1, 2, 3, 4, 5, 6, 0, 1]
  expect attempts.all(attempt => attempt.turn.slots < 16 << attempt.turn.retry)
  expect attempts.any(attempt => attempt.turn.slots >= 512)
  ledger = flows_after(scenario)[0].ledger
  expect ledger.delivered == 0 and ledger.dropped_retry_limit == attempts.size / 7
}

test "lost acknowledgments cause retries, but each frame is delivered once" {
  var scenario = slow_row([0, 60], [flood(0, 1)])
  scenario.stations[1].power_dbm = 0.0
  attempts = attempts_in(scenario).size
  ledger = flows_after(scenario)[0].ledger
  expect ledger.delivered == attempts.ceil_div(7) and ledger.dropped_retry_limit == 0
  expect ledger.duplicates == attempts - ledger.delivered
}

test "a station's flows take turns" {
  attempts = attempts_in(slow_row([0, 10, 20], [flood(0, 1), flood(0, 2)]))
  expect attempts[..4].map(attempt => attempt.exchange.frame.receiver) == [1, 2, 1, 2]
}

test "a station finishes a frame's retries before it turns to its next flow" {
  var scenario = slow_row([0, 500, 10], [flood(0, 1), flood(0, 2)])
  scenario.access.retry_limit = 2
  expect attempts_in(scenario)[..8].map(attempt => attempt.turn.flow) == [0, 0, 0, 1, 0, 0, 0, 1]
}

test "a sender that gets no acknowledgments slows down, although its frames arrive" {
  var scenario = in_a_row([0, 10], [flood(0, 1)])
  scenario.stations[1].power_dbm = -20.0
  attempts = attempts_in(scenario)[..4]
  expect attempts.all(attempt => attempt.exchange.outcome() is :ack_lost)
  expect attempts.map(attempt => attempt.exchange.frame.rate.mbps) == [54.0, 54.0, 6.0, 6.0]
}

test "a flow starts at the fastest rate that its signal supports, even with no margin" {
  var scenario = in_a_row([0, 10], [flood(0, 1)])
  scenario.rates[1].min_snr_db = 36.0
  expect attempts_in(scenario)[0].exchange.frame.rate.mbps == 54.0
  scenario.rates[1].min_snr_db = 36.1
  expect attempts_in(scenario)[0].exchange.frame.rate.mbps == 6.0
}

test "a frame's delay includes its wait while the sender was occupied" {
  // A frame comes every 1,000 us, and one leaves every 34 + 2068 + 16 + 39 us.
  var scenario = slow_row([0, 10], [Traffic { ..flood(0, 1), mbps: 12.0 }])
  scenario.seconds = 0.006
  scenario.access.cw_min = 0
  [first, second] = attempts_in(scenario) else panic("there's time for two")
  second_offered_at = first.turn.ready_at + 1000
  expect flows_after(scenario)[0].delays.percentile(100)
    == second.exchange.frame_end - second_offered_at
}

test "a seed repeats its run, and another seed doesn't" {
  scenario = slow_row([0, 10, 20], [flood(1, 0), flood(2, 0)])
  expect attempts_in(scenario) == attempts_in(scenario)
  expect attempts_in(scenario) != attempts_in(Scenario { ..scenario, seed: 2 })
}

test "a frame is protected if it's larger than its sender's rts_bytes, or else the scenario's" {
  var scenario = slow_row([0, 10], [flood(0, 1)])
  scenario.seconds = 0.01
  scenario.access.rts_bytes = each(none, some(1499), some(1500))
  scenario.stations[0].rts_bytes = each(none, some(1499), some(1500))
  scenario.stations[1].rts_bytes = 0
  is_protected = (scenario.stations[0].rts_bytes else scenario.access.rts_bytes) == 1499
  expect (attempts_in(scenario)[0].exchange.frame.kind is :cleared(_)) == is_protected
}

test "failed RTSs widen the window and end a frame at their own limit, but don't change the rate" {
  var scenario = in_a_row([0, 10], [flood(0, 1)])
  scenario.stations[1].power_dbm = -20.0
  scenario.access = Access { retry_limit: 0, rts_bytes: 0, rts_retry_limit: 3 }
  attempts = attempts_in(scenario)
  expect attempts[..6].map(attempt => attempt.turn.retry) == [0, 1, 2, 3, 0, 1]
  expect attempts.any(attempt => attempt.turn.slots >= 64)
  expect attempts.all(attempt => attempt.exchange.frame.rate.mbps == 54.0)
  ledger = flows_after(scenario)[0].ledger
  expect ledger.delivered == 0 and ledger.dropped_retry_limit == attempts.size / 4
}

test "data whose CTS arrived isn't sent if its sender senses a busy channel by then" {
  // The two start together, and station 0 hears station 2's long frame.
  var scenario = slow_row([0, -10, 75, 85], [flood(0, 1), flood(2, 3)])
  scenario.access.cw_min = 0
  scenario.stations[0].rts_bytes = 0
  first = attempts_in(scenario)[0].exchange
  expect (first.answer_reception, first.outcome(), first.end) == (:decoded, :rts_failed, 34 + 118)
}

// Station 1 is out of range, and station 2 is near. There's no backoff, so an attempt at 1500 bytes
// takes 2,157 us with its pause, and one at 632 bytes takes 1,000 us.
fn far_and_near(run_us: Int, take traffic: List<Traffic>) -> Scenario {
  Scenario { ..slow_row([0, 500, 10], traffic), seconds: F64(run_us) / 1e6, access: no_backoff }
}

test "a frame whose time runs out just as its attempt ends isn't retried" {
  scenario = far_and_near(4000, [Traffic { ..flood(0, 1), bytes: 632, lifetime_ms: 2 }])
  expect attempts_in(scenario).map(attempt => (attempt.exchange.end, attempt.turn.retry))
    == [(1000, 0), (2000, 1), (3000, 0), (4000, 1)]
  expect flows_after(scenario)[0].ledger.dropped_expired == 2
}

test "a waiting frame expires in the run's last microsecond, and one in an attempt doesn't" {
  run_us = each(1999, 2000)
  brief = Traffic { ..flood(0, 2), lifetime_ms: 1 }
  expect flows_after(far_and_near(run_us, [brief, brief]))
      .map(flow => (flow.ledger.dropped_expired, flow.ledger.queued()))
    == [(0, 1), (run_us / 1000, 1)]
}

test "a frame doesn't expire during its backoff, or between its CTS and its data" {
  var scenario = far_and_near(5000, [Traffic { ..flood(0, 2), lifetime_ms: 1 }])
  scenario.access.slot_us = 1000
  scenario.access.rts_bytes = each(none, some(0))
  ledger = flows_after(scenario)[0].ledger
  expect (ledger.delivered, ledger.dropped_expired) == (1, 0)
}

test "a frame that's past a retry limit and out of time is given up" {
  var scenario = far_and_near(5000, [Traffic { ..flood(0, 1), lifetime_ms: 1 }])
  scenario.access = Access { ..scenario.access, slot_us: 1400, retry_limit: 0, rts_retry_limit: 0 }
  scenario.access.rts_bytes = each(none, some(0))
  ledger = flows_after(scenario)[0].ledger
  expect (ledger.dropped_retry_limit, ledger.dropped_expired) == (1, 0)
}

test "expiry after an attempt ends a flow's turn, and expiry while waiting doesn't" {
  brief = Traffic { ..flood(0, 1), lifetime_ms: 1 }
  attempts = attempts_in(far_and_near(13_000, [brief, brief, Traffic { ..brief, mbps: 24.0 }]))
  expect attempts.map(attempt => attempt.turn.flow) == [0, 1, 2, 0, 1, 2]
}

test "a frame that arrived and ran out of time is delivered, and only its attempt affects the rate" {
  var scenario = in_a_row([0, 10], [Traffic { ..flood(0, 1), bytes: 10_000, lifetime_ms: 1 }])
  scenario.stations[1].power_dbm = -20.0
  attempts = attempts_in(scenario)
  expect attempts[..3].map(attempt => attempt.exchange.frame.rate.mbps) == [54.0, 54.0, 6.0]
  ledger = flows_after(scenario)[0].ledger
  expect (ledger.delivered, ledger.duplicates, ledger.dropped_expired) == (attempts.size, 0, 0)
}

// From G. Bianchi, "Performance Analysis of the IEEE 802.11 Distributed Coordination Function"
// (2000): the chance that an attempt collides, for a window that doubles from 16 to 1024.
fn bianchi_collision_chance(stations: Int) -> F64 {
  var chance = 0.0
  for _ in 0..500 {
    doublings = List.filled_by(6, i => (2.0 * chance).powi(i)).sum()
    sends = 2.0 / (17.0 + 16.0 * chance * doublings)
    chance += 0.1 * (1.0 - (1.0 - sends).powi(stations - 1) - chance)
  }

  chance
}

test "stations in one room collide as often as Bianchi's analysis says" {
  count = each(2, 5, 10)
  traffic = List.filled_by(count, i => Traffic { ..flood(i + 1, 0), bytes: 50 })
  var scenario = slow_row(List.filled(count + 1, 0), traffic)
  scenario.seconds = 3.0
  scenario.access.retry_limit = 1000
  attempts = attempts_in(scenario)
  lost = attempts.count(attempt => attempt.exchange.outcome() is :data_lost)
  expect (F64(lost) / F64(attempts.size)).is_near(bianchi_collision_chance(count), 0.025)
}
