// Runs a scenario, and adds up what happened.
import json { Json }
import ./delays { Delays }
import ./flow { Flow }
import ./links { Links }
import ./scenario { Scenario }
import ./simulation { Attempt }

pub data Report {
  seconds: F64,
  seed: Int,
  retry_limit: Int,
  cw_min: Int,
  cw_max: Int,
  rts_bytes: Int?,  // A station may have its own.
  rts_retry_limit: Int,
  throughput_mbps: F64,
  flows: List<FlowReport>,
  stations: List<StationReport>,
  hidden_pairs: List<HiddenPair>,  // worst first
}

pub data FlowReport {
  from: Text,
  to: Text,
  offered_mbps: F64?,
  throughput_mbps: F64,
  mean_rate_mbps: F64?,
  airtime_share: F64?,  // its frames and their answers, out of all the time spent sending
  delay_ms: DelayReport?,
  frames: Frames,
  attempts: Attempts,
}

pub data DelayReport { mean: F64, median: F64, p99: F64, max: F64 }

pub data Frames {
  offered: Int,
  delivered: Int,
  dropped_queue_full: Int,
  dropped_retry_limit: Int,
  dropped_expired: Int,
  queued: Int,
  duplicates: Int,
}

// Each attempt is counted in `total`, and under one of the others.
pub data Attempts {
  total: Int = 0,
  acknowledged: Int = 0,
  too_weak: Int = 0,
  collided: Int = 0,  // only with stations that weren't hidden
  hidden: Int = 0,    // collided with at least one hidden station
  ack_lost: Int = 0,
  rts_failed: Int = 0,  // sent no data
}

pub data StationReport { name: Text, on_air_share: F64, airtime_share: F64? }

pub data HiddenPair { first: HiddenStation, second: HiddenStation }

pub data HiddenStation {
  name: Text,
  attempts_lost: Int,  // to the other station
  hears_dbm: F64,      // the other station's level here, before fading
}

pub Report is Json { writes_null = true }
pub FlowReport is Json { writes_null = true }
pub StationReport is Json { writes_null = true }

type FlowTally { attempts: Attempts = Attempts {}, airtime_us: Int = 0, rate_sum: F64 = 0.0 }
  claim @attempts.total
    == @attempts.acknowledged
      + @attempts.too_weak
      + @attempts.collided
      + @attempts.hidden
      + @attempts.ack_lost
      + @attempts.rts_failed

type Tally {
  flows: List<FlowTally>,
  station_airtime_us: List<Int>,
  hidden_losses: Map<(Int, Int), Int> = Map(),  // by victim and culprit
}

fn Tally.add(edit self, attempt: Attempt) {
  exchange = attempt.exchange
  var sender_us = exchange.frame_end - exchange.start
  var receiver_us = if exchange.answer_reception is none {
    0
  } else {
    exchange.answer_end - exchange.answer_start
  }

  if exchange.frame.kind is :cleared(handshake) {
    sender_us += handshake.rts_us
    receiver_us += handshake.cts_us
  }

  @station_airtime_us[exchange.frame.sender] += sender_us
  @station_airtime_us[exchange.frame.receiver] += receiver_us
  for culprit in attempt.hidden_culprits {
    @hidden_losses.increment((exchange.frame.sender, culprit))
  }

  edit flow = @flows[attempt.turn.flow]
  flow.airtime_us += sender_us + receiver_us
  if exchange.frame.kind is not :rts { flow.rate_sum += exchange.frame.rate.mbps }
  flow.attempts.total += 1
  match exchange.outcome() {
    :acknowledged => flow.attempts.acknowledged += 1
    :ack_lost => flow.attempts.ack_lost += 1
    :data_lost if exchange.frame_reception is some(:too_weak) => flow.attempts.too_weak += 1
    :data_lost if attempt.hidden_culprits.is_empty() => flow.attempts.collided += 1
    :data_lost => flow.attempts.hidden += 1
    :rts_failed => flow.attempts.rts_failed += 1
  }
}

// It can't reach a clock or the system's random numbers, so a scenario always gives the same
// report.
pub fn measure(scenario: Scenario) -> Report uses nothing {
  var tally = Tally {
    flows: List.filled(scenario.traffic.size, FlowTally {}),
    station_airtime_us: List.filled(scenario.stations.size, 0),
  }

  finished = simulation.run(scenario, attempt => tally.add(attempt))
  run_us = scenario.duration_us()
  all_airtime_us = tally.station_airtime_us.sum()
  flows = List.filled_by(finished.flows.size, i => {
    flow_report(finished.flows[i], tally.flows[i], run_us, all_airtime_us)
  })

  stations = List.filled_by(scenario.stations.size, i => StationReport {
    name: scenario.stations[i].name,
    on_air_share: F64(tally.station_airtime_us[i]) / F64(run_us),
    airtime_share: per(F64(tally.station_airtime_us[i]), all_airtime_us),
  })

  Report {
    seconds: scenario.seconds,
    seed: scenario.seed,
    retry_limit: scenario.access.retry_limit,
    cw_min: scenario.access.cw_min,
    cw_max: scenario.access.cw_max,
    rts_bytes: scenario.access.rts_bytes,
    rts_retry_limit: scenario.access.rts_retry_limit,
    throughput_mbps: flows.sum(flow => flow.throughput_mbps),
    flows,
    stations,
    hidden_pairs: hidden_pairs(scenario, finished.links, tally.hidden_losses),
  }
}

fn hidden_pairs(
  scenario: Scenario,
  links: Links,
  losses: Map<(Int, Int), Int>,
) -> List<HiddenPair> {
  var places = losses.keys().map(((a, b)) => (min(a, b), max(a, b))).sorted()
  places.dedup()
  pairs = places.map(((a, b)) => HiddenPair {
    first: hidden_station(scenario, links, losses, a, b),
    second: hidden_station(scenario, links, losses, b, a),
  })

  pairs.sorted_by(pair => -(pair.first.attempts_lost + pair.second.attempts_lost))
}

fn hidden_station(
  scenario: Scenario,
  links: Links,
  losses: Map<(Int, Int), Int>,
  station: Int,
  other: Int,
) -> HiddenStation {
  HiddenStation {
    name: scenario.stations[station].name,
    attempts_lost: losses.get((station, other)) else 0,
    hears_dbm: links.mean_level(other, station),
  }
}

fn flow_report(flow: Flow, tally: FlowTally, run_us: Int, all_airtime_us: Int) -> FlowReport {
  // The report accounts for every frame, and shows the ledger's own counts.
  claim result.frames.offered
    == result.frames.delivered
      + result.frames.dropped_queue_full
      + result.frames.dropped_retry_limit
      + result.frames.dropped_expired
      + result.frames.queued
  claim result.frames.offered == flow.ledger.offered
    and result.frames.delivered == flow.ledger.delivered
    and result.frames.dropped_queue_full == flow.ledger.dropped_queue_full
    and result.frames.dropped_retry_limit == flow.ledger.dropped_retry_limit
    and result.frames.dropped_expired == flow.ledger.dropped_expired
    and result.frames.duplicates == flow.ledger.duplicates
  claim result.attempts == tally.attempts

  ledger = flow.ledger
  FlowReport {
    from: flow.traffic.from,
    to: flow.traffic.to,
    offered_mbps: flow.traffic.mbps,
    throughput_mbps: F64(ledger.delivered) * F64(8 * flow.traffic.bytes) / F64(run_us),
    mean_rate_mbps: per(tally.rate_sum, tally.attempts.total - tally.attempts.rts_failed),
    airtime_share: per(F64(tally.airtime_us), all_airtime_us),
    delay_ms: delay_report(flow.delays),
    frames: Frames {
      offered: ledger.offered,
      delivered: ledger.delivered,
      dropped_queue_full: ledger.dropped_queue_full,
      dropped_retry_limit: ledger.dropped_retry_limit,
      dropped_expired: ledger.dropped_expired,
      queued: ledger.queued(),
      duplicates: ledger.duplicates,
    },
    attempts: tally.attempts,
  }
}

fn delay_report(delays: Delays) -> DelayReport? {
  DelayReport {
    mean: (try delays.mean()) / 1000.0,
    median: F64(try delays.percentile(50)) / 1000.0,
    p99: F64(try delays.percentile(99)) / 1000.0,
    max: F64(try delays.percentile(100)) / 1000.0,
  }
}

fn per(amount: F64, count: Int) -> F64? {
  if count == 0 { none } else { amount / F64(count) }
}
