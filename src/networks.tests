// Networks that are drawn from a seed, for the tests that check whole runs.
import random
import ./scenario { Access, Point, Radio, Rate, Scenario, Station, Traffic, Wall }

pub const run_us = 12_000

// A small, busy network in which some stations are out of each other's range. Its frames and
// slots are short, so that events often fall in the same microsecond.
pub fn random_scenario(seed: Int) -> Scenario {
  var rng = random.new(seed)
  count = rng.between(2, 6)
  stations = List.filled_by(count, i => Station {
    name: "{i}",
    x: F64(rng.between(-70, 70)),
    y: F64(rng.between(-20, 20)),
    power_dbm: F64(rng.between(10, 20)),
  })

  traffic = List.filled_by(rng.between(1, 7), _ => {
    from = rng.below(count)
    Traffic {
      from: "{from}",
      to: "{(from + rng.between(1, count - 1)) % count}",
      mbps: if rng.chance(0.5) { none } else { F64(rng.between(1, 4)) },
      bytes: rng.between(1, 100),
      arrivals: if rng.chance(0.5) { :steady } else { :random },
    }
  })

  Scenario {
    seconds: F64(run_us) / 1e6,
    seed,
    stations,
    walls: [Wall { from: Point { x: 0.5, y: -9.0 }, to: Point { x: 0.5, y: 30.0 }, loss_db: 4.0 }],
    traffic,
    rates: [
      Rate { mbps: 6.0, min_snr_db: F64(rng.between(-6, 9)) },
      Rate { mbps: 24.0, min_snr_db: 12.0 },
      Rate { mbps: 54.0, min_snr_db: 20.0 },
    ],
    radio: Radio { loss_at_1m_db: 40.3, fading_db: F64(seed % 4 * 2), fading_ms: 1 },
    access: Access {
      retry_limit: rng.between(0, 4),
      cw_min: rng.between(0, 7),
      cw_max: rng.between(7, 31),
      queue_frames: rng.between(1, 4),
      slot_us: rng.between(1, 9),
      sifs_us: rng.between(1, 16),
      preamble_us: rng.between(0, 20),
      header_bytes: 0,
    },
  }
}

// A random network, with more kinds of rate control and a lighter load on some flows. It
// runs long enough for a flow to deliver over a hundred frames.
pub fn varied_scenario(seed: Int) -> Scenario {
  var scenario = random_scenario(seed), rng = random.stream(seed, 1000)
  scenario.seconds = 0.04
  scenario.access.rate_up_after = rng.between(1, 5)
  scenario.access.rate_down_after = rng.between(1, 3)
  scenario.access.header_bytes = rng.between(0, 36)
  for edit station in scenario.stations {
    if rng.chance(0.2) { station.max_mbps = F64(rng.between(6, 30)) }
  }

  for edit traffic in scenario.traffic {
    if rng.chance(0.4) { traffic.mbps = 0.05 + rng.float() }
  }

  scenario
}

// Sixteen links in a wide hall, with a narrow window, so that many frames start together and faint
// signals add up.
pub fn crowded_scenario(seed: Int) -> Scenario {
  var scenario = random_scenario(seed), rng = random.stream(seed, 1000)
  scenario.stations.clear()
  for _ in 0..16 {
    (x, y) = (rng.between(-90, 90), rng.between(-90, 90))
    for east in [0, rng.between(1, 40)] {
      name = "{scenario.stations.size}"
      scenario.stations.push(Station { name, x: F64(x + east), y: F64(y) })
    }
  }

  scenario.traffic =
    List.filled_by(16, i => Traffic { from: "{2 * i}", to: "{2 * i + 1}", bytes: 100 })
  scenario.access.cw_min = 1
  scenario.access.cw_max = 1
  scenario
}

// Stations on a small grid, whose frames can survive each other. They have no backoff and few
// sizes, so they often end together. With no fading many are exactly as strong, and nothing is
// random.
pub fn lockstep_scenario(seed: Int) -> Scenario {
  var scenario = random_scenario(seed), rng = random.stream(seed, 4000)
  spacing = rng.between(5, 60)
  scenario.stations = List.filled_by(6, i => Station {
    name: "{i}",
    x: F64(spacing * rng.between(-1, 1)),
    y: F64(spacing * rng.between(-1, 1)),
    rts_bytes: if rng.chance(0.5) { 100 } else { none },
  })

  // At the slowest rate, 20 bytes take as long as an RTS.
  scenario.traffic = List.filled_by(5, i => {
    Traffic { from: "{i + 1}", to: "{rng.below(min(i + 1, 2))}", bytes: 20 * rng.between(1, 2) }
  })

  scenario.rates = [Rate { mbps: 6.0, min_snr_db: F64(rng.between(-15, -1)) }]
  scenario.access = Access { ..scenario.access, rts_bytes: 0, cw_min: 0, cw_max: 0 }
  scenario
}

// The same network, with RTS/CTS for some or all of its frames. Sometimes the gap is longer than an
// RTS, or a frame can be decoded well below the sensing level.
pub fn with_rts(take scenario: Scenario) -> Scenario {
  var rng = random.stream(scenario.seed, 2000)
  scenario.access.rts_bytes = if rng.chance(0.5) { 0 } else { rng.between(0, 100) }
  scenario.access.rts_retry_limit = rng.between(0, 4)
  for edit station in scenario.stations {
    if rng.chance(0.2) { station.rts_bytes = rng.between(0, 100) }
  }

  if rng.chance(0.3) { scenario.radio.sense_dbm = F64(rng.between(-90, -70)) }
  if rng.chance(0.3) and scenario.stations.all(station => station.max_mbps is none) {
    scenario.rates[0].mbps = 23.0
  }

  scenario
}

// The same network, with short lifetimes on most flows. Its queues are longer and its frames get
// more retries, so that they live long enough to expire.
pub fn with_lifetimes(take scenario: Scenario) -> Scenario {
  var rng = random.stream(scenario.seed, 3000)
  scenario.access.retry_limit = rng.between(0, 10)
  scenario.access.queue_frames = rng.between(1, 12)
  for edit traffic in scenario.traffic {
    if rng.chance(0.8) { traffic.lifetime_ms = rng.between(1, 3) }
  }

  scenario
}
