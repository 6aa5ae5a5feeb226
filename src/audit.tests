// Replays the attempts of a run one microsecond at a time, and checks them against the rules in
// NOTES.md. It takes signal levels from Links, and shares no other code with the simulation.
import random
import ./links { Links }
import ./medium { Origin }
import ./scenario { Access, Point, Radio, Rate, Scenario, Station, Traffic, Wall }
import ./simulation { Attempt }

const run_us = 12_000
const longest_exchange_us = 20 + 134 + 16 + 20 + 19  // 100 bytes at 6 Mb/s, the gap and the answer

// Attempts that are cut off by the end of the run aren't reported, so the audit stops before them.
const horizon_us = run_us - longest_exchange_us

// A small, busy network in which some stations are out of each other's range. Its frames and
// slots are short, so that events often fall in the same microsecond.
pub fn random_scenario(seed: Int) -> Scenario {
  var rng = random.new(seed)
  count = rng.between(2, 6)
  stations = List.filled_by(count, i => Station {
    name: "{i}",
    x: F64(rng.between(-70, 70)),
    y: F64(rng.between(-20, 20)),
    power_dbm: F64(rng.between(10, 20)),
  })

  traffic = List.filled_by(rng.between(1, 7), _ => {
    from = rng.below(count)
    Traffic {
      from: "{from}",
      to: "{(from + rng.between(1, count - 1)) % count}",
      mbps: if rng.chance(0.5) { none } else { F64(rng.between(1, 4)) },
      bytes: rng.between(1, 100),
      arrivals: if rng.chance(0.5) { :steady } else { :random },
    }
  })

  Scenario {
    seconds: F64(run_us) / 1e6,
    seed,
    stations,
    walls: [Wall { from: Point { x: 0.5, y: -9.0 }, to: Point { x: 0.5, y: 30.0 }, loss_db: 4.0 }],
    traffic,
    rates: [
      Rate { mbps: 6.0, min_snr_db: F64(rng.between(-6, 9)) },
      Rate { mbps: 24.0, min_snr_db: 12.0 },
      Rate { mbps: 54.0, min_snr_db: 20.0 },
    ],
    radio: Radio { loss_at_1m_db: 40.3, fading_db: F64(seed % 4 * 2), fading_ms: 1 },
    access: Access {
      retry_limit: rng.between(0, 4),
      cw_min: rng.between(0, 7),
      cw_max: rng.between(7, 31),
      queue_frames: rng.between(1, 4),
      slot_us: rng.between(1, 9),
      sifs_us: rng.between(1, 16),
      preamble_us: rng.between(0, 20),
      header_bytes: 0,
    },
  }
}

// Sixteen links in a wide hall, with a narrow window, so that many frames start together and faint
// signals add up.
fn crowded_scenario(seed: Int) -> Scenario {
  var scenario = random_scenario(seed), rng = random.stream(seed, 1000)
  scenario.stations.clear()
  for _ in 0..16 {
    (x, y) = (rng.between(-90, 90), rng.between(-90, 90))
    for east in [0, rng.between(1, 40)] {
      name = "{scenario.stations.size}"
      scenario.stations.push(Station { name, x: F64(x + east), y: F64(y) })
    }
  }

  scenario.traffic =
    List.filled_by(16, i => Traffic { from: "{2 * i}", to: "{2 * i + 1}", bytes: 100 })
  scenario.access.cw_min = 1
  scenario.access.cw_max = 1
  scenario
}

data Burst { attempt: Int, is_data: Bool, from: Int, start: Int, end: Int, dbm: List<F64> }

type Replay {
  scenario: Scenario,
  attempts: List<Attempt>,
  bursts: List<Burst>,
  on_air: List<List<Int>>,       // the bursts, for each microsecond
  in_exchange: List<List<Int>>,  // the data bursts whose exchange isn't over, for each microsecond
}

fn has_arrived(attempt: Attempt) -> Bool { attempt.exchange.frame_reception == :decoded }
fn linear(db: F64) -> F64 { (db / 10.0 * F64(10).ln()).exp() }

fn Replay.new(scenario: Scenario, attempts: [Attempt]) -> Replay {
  links = Links(scenario)
  var bursts = List<Burst>()
  var on_air = List.filled(run_us, List<Int>()), in_exchange = List.filled(run_us, List<Int>())
  for i, attempt in attempts {
    exchange = attempt.exchange
    for time in exchange.start..exchange.end { in_exchange[time].push(bursts.size) }
    var spans: List<(Int, Int, Int)> = [(exchange.frame.sender, exchange.start, exchange.frame_end)]
    if has_arrived(attempt) {
      spans.push(
        (exchange.frame.receiver, exchange.frame_end + scenario.access.sifs_us, exchange.end)
      )
    }

    for (from, start, end) in spans {
      for time in start..end { on_air[time].push(bursts.size) }
      dbm = List.filled_by(scenario.stations.size, to => links.level(from, to, start))
      bursts.push(Burst { attempt: i, is_data: start == exchange.start, from, start, end, dbm })
    }
  }

  Replay { scenario, attempts: copy attempts, bursts, on_air, in_exchange }
}

// As it decides whether to send, a station can't yet sense data that begins in that microsecond.
fn Replay.is_busy(self, station: Int, time: Int, is_deciding: Bool) -> Bool {
  threshold = @scenario.radio.sense_dbm
  var energy = 0.0
  for i in @on_air[time] {
    burst = @bursts[i]
    if not (is_deciding and burst.is_data and burst.start == time) {
      energy += linear(burst.dbm[station])
    }
  }

  energy >= linear(threshold) or @in_exchange[time].any(i => {
    burst = @bursts[i]
    attempt = @attempts[burst.attempt]
    is_answering =
      attempt.exchange.frame.receiver == station and has_arrived(attempt) and time >= burst.end
    knows = burst.from == station or burst.dbm[station] >= threshold or is_answering
    knows and not (is_deciding and burst.start == time)
  })
}

// Each attempt has to start at the first slot boundary at which the channel is idle and the station
// has counted as many idle slots as it drew.
fn Replay.check_countdowns(self, station: Int) {
  slot = @scenario.access.slot_us
  pause = @scenario.access.sifs_us + 2 * slot
  attempts = @attempts.filter(attempt => attempt.exchange.frame.sender == station)

  // A station draws its next backoff when its last exchange ends, unless it has to wait for a
  // frame.
  has_flood = @scenario.traffic.any(each => each.from == "{station}" and each.mbps is none)
  for i, attempt in attempts {
    free_at = if i == 0 { 0 } else { attempts[i - 1].exchange.end }
    expect if has_flood {
      attempt.turn.ready_at == free_at
    } else {
      attempt.turn.ready_at >= free_at
    }
  }

  // It draws from its own stream of numbers, and from the whole of a window that doubles.
  var rng = random.stream(@scenario.seed, 2 * station)
  for attempt in attempts {
    window = min(((@scenario.access.cw_min + 1) << attempt.turn.retry) - 1, @scenario.access.cw_max)
    expect attempt.turn.slots == rng.between(0, window)
  }

  var next = 0, quiet = 0, counted = 0
  for time in 0..horizon_us {
    attempt = attempts.get(next) else return
    is_boundary = quiet >= pause and (quiet - pause) % slot == 0
    if is_boundary and quiet > pause and time - slot >= attempt.turn.ready_at { counted += 1 }
    is_due = is_boundary and time >= attempt.turn.ready_at and counted >= attempt.turn.slots
    starts = is_due and not @is_busy(station, time, is_deciding: true)
    expect starts == (attempt.exchange.start == time)
    if starts { (next, counted) = (next + 1, 0) }
    quiet = if @is_busy(station, time, is_deciding: false) { 0 } else { quiet + 1 }
  }
}

fn Replay.is_clear(self, index: Int, to: Int, min_snr_db: F64) -> Bool {
  burst = @bursts[index]
  for time in burst.start..burst.end {
    var noise = linear(@scenario.radio.noise_dbm)
    for other in @on_air[time] {
      if @bursts[other].from == to { return false }
      if other != index { noise += linear(@bursts[other].dbm[to]) }
    }

    if burst.dbm[to] - 10.0 * noise.log10() < min_snr_db { return false }
  }

  true
}

fn Replay.check_receptions(self) {
  for index, burst in @bursts {
    if burst.end > horizon_us { continue }
    exchange = @attempts[burst.attempt].exchange
    frame = exchange.frame
    if not burst.is_data {
      is_clear = @is_clear(index, frame.sender, @scenario.rates[0].min_snr_db)
      expect (exchange.answer_reception == :decoded) == is_clear
      continue
    }

    is_about_to_answer = @in_exchange[burst.end].any(i => {
      other = @attempts[@bursts[i].attempt]
      i != index
        and other.exchange.frame.receiver == frame.receiver
        and has_arrived(other)
        and @bursts[i].end <= burst.end <= @bursts[i].end + @scenario.access.sifs_us
    })

    is_clear = @is_clear(index, frame.receiver, frame.rate.min_snr_db)
    expect (exchange.frame_reception == :decoded) == (is_clear and not is_about_to_answer)
  }
}

// A loss is only put down to a hidden station if their exchanges overlapped and one didn't hear the
// other. A collision with no hidden station needs two exchanges that started together.
fn Replay.check_hidden_pairs(self) {
  threshold = @scenario.radio.sense_dbm
  frames = @bursts.filter(burst => burst.is_data)
  for mine in frames {
    attempt = @attempts[mine.attempt]
    if attempt.exchange.end > horizon_us { continue }
    overlapping = frames.filter(other => {
      other.from != mine.from
        and other.start < attempt.exchange.end
        and mine.start < @attempts[other.attempt].exchange.end
    })

    for station in attempt.hidden_culprits {
      expect overlapping.any(other => {
        other.from == station and min(other.dbm[mine.from], mine.dbm[station]) < threshold
      })
    }

    if (attempt.exchange.answer_reception else attempt.exchange.frame_reception)
        is some(:collided(culprits)) {
      expect culprits.all(
        other => other.start == mine.start or attempt.hidden_culprits.has(other.station)
      )

      // The hidden ones are exactly those that were to blame and out of earshot, once each.
      var hidden = overlapping
        .filter(other => culprits.has(Origin { station: other.from, start: other.start }))
        .filter(other => min(other.dbm[mine.from], mine.dbm[other.from]) < threshold)
        .map(other => other.from)
        .sorted()
      hidden.dedup()
      expect attempt.hidden_culprits.sorted() == hidden
    } else {
      expect attempt.hidden_culprits.is_empty()
    }
  }
}

// The others that are in the air with a burst, and their power at its receiver.
fn Replay.interferers(self, index: Int, to: Int, time: Int) -> List<(Origin, F64)> {
  @on_air[time].filter(other => other != index).map(other => {
    burst = @bursts[other]
    exchange = @attempts[burst.attempt].exchange
    power = if burst.from == to { F64.infinity() } else { linear(burst.dbm[to]) }
    (Origin { station: exchange.frame.sender, start: exchange.start }, power)
  })
}

// Whenever a signal begins and the interference is too much, each interferer is to blame if it's
// enough alone, or if the stronger ones aren't.
fn Replay.check_blame(self, index: Int) {
  burst = @bursts[index]
  exchange = @attempts[burst.attempt].exchange
  (to, rate, reception) = if burst.is_data {
    (exchange.frame.receiver, exchange.frame.rate, exchange.frame_reception)
  } else {
    (exchange.frame.sender, @scenario.rates[0], exchange.answer_reception)
  }

  expect (reception == :too_weak) == (burst.dbm[to] - @scenario.radio.noise_dbm < rate.min_snr_db)
  some(:collided(culprits)) = reception else return
  expect not culprits.is_empty()
  if @is_clear(index, to, rate.min_snr_db) { return }  // Its receiver was about to answer another.

  bearable = linear(burst.dbm[to] - rate.min_snr_db) - linear(@scenario.radio.noise_dbm)
  var expected = List<Origin>()
  for time in burst.start..burst.end {
    if not @on_air[time].any(other => @bursts[other].start == time) { continue }
    others = @interferers(index, to, time)
    if others.sum(other => other.1) <= bearable { continue }
    for (origin, power) in others {
      stronger = others.filter(other => other.1 > power).sum(other => other.1)
      if power > bearable or stronger <= bearable { expected.push_unique(origin) }
    }
  }

  expect culprits.size == expected.size and expected.all(origin => culprits.has(origin))
}

fn audit(scenario: Scenario) {
  var attempts = List<Attempt>()
  flows = simulation.run(scenario, attempt => attempts.push(attempt))
  expect not attempts.is_empty()
  expect attempts.all(
    attempt => attempt.exchange.end - attempt.exchange.start <= longest_exchange_us
  )

  replay = Replay(scenario, attempts)
  for station in 0..scenario.stations.size { replay.check_countdowns(station) }
  replay.check_receptions()
  replay.check_hidden_pairs()
  for index, burst in replay.bursts {
    if burst.end <= horizon_us { replay.check_blame(index) }
  }

  for i, flow in flows {
    var frames = 0, tries = 0, copies = 0, delivered = 0, dropped = 0
    for attempt in attempts.filter(attempt => attempt.turn.flow == i) {
      expect (attempt.turn.frame_number, attempt.turn.retry) == (frames, tries)
      expect attempt.turn.slots < (scenario.access.cw_min + 1) << tries
      expect attempt.turn.slots <= scenario.access.cw_max
      tries += 1
      if has_arrived(attempt) and copies == 0 { delivered += 1 }
      if has_arrived(attempt) { copies += 1 }
      if attempt.exchange.answer_reception == :decoded or tries > scenario.access.retry_limit {
        if copies == 0 { dropped += 1 }
        (frames, tries, copies) = (frames + 1, 0, 0)
      }
    }

    expect (flow.ledger.delivered, flow.ledger.dropped_retry_limit) == (delivered, dropped)
  }
}

test "twenty networks follow the rules at every microsecond" {
  set_time_limit(120s)
  audit(random_scenario(each(0..20)))
}

test "any network follows the rules at every microsecond" (seed: u32) {
  set_time_limit(120s)
  audit(random_scenario(seed))
}

test "crowded networks follow the rules at every microsecond" {
  set_time_limit(120s)
  audit(crowded_scenario(each(0..4)))
}

test "a frame that ends just as its receiver begins to answer another" {
  var scenario = random_scenario(650832700)
  scenario.radio.fading_db = 0.0
  audit(scenario)
}
