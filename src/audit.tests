// Replays the attempts of a run one microsecond at a time, and checks them against the rules in
// NOTES.md. It takes signal levels from Links, and shares no other code with the simulation.
import random
import ./attempts { airtime, attempts_in, has_sent_data, is_protected }
import ./links { Links }
import ./medium { Origin, Reception }
import ./networks {
  crowded_scenario, lockstep_scenario, random_scenario, run_us, with_lifetimes, with_rts,
}
import ./recount { recount }
import ./scenario { Rate, Scenario }
import ./simulation { Attempt }

const longest_exchange_us = 20 + 134 + 16 + 20 + 19  // 100 bytes at 6 Mb/s, the gap and the answer

const longest_handshake_us = 20 + 27 + 16 + 20 + 19 + 16

fn first_start(attempt: Attempt) -> Int {
  if attempt.exchange.frame.kind is :cleared(handshake) {
    handshake.start
  } else {
    attempt.exchange.start
  }
}

table Role | is_answer: Bool {
  rts      | false
  cts      | true
  payload  | false
  ack      | true
}

// One transmission. Those who know of it keep quiet until `holds_until`.
data Burst {
  attempt: Int,
  role: Role,
  from: Int,
  to: Int,
  rate: Rate,
  start: Int,
  end: Int,
  holds_until: Int,
  reception: Reception,
  is_answered: Bool,
  dbm: List<F64>,
}

// Lays out an attempt from its start and the rules, and takes only its receptions from the run.
fn bursts_of(scenario: Scenario, links: Links, index: Int, attempt: Attempt) -> List<Burst> {
  exchange = attempt.exchange
  (frame, slowest, gap) = (exchange.frame, scenario.rates[0], scenario.access.sifs_us)
  var steps = List<(Role, Reception?)>()
  expect is_protected(scenario, attempt) == (frame.kind is not :plain)
  if frame.kind is :cleared(_) { steps = [(:rts, :decoded), (:cts, :decoded)] }
  steps.push((if has_sent_data(attempt) { :payload } else { :rts }, exchange.frame_reception))
  steps.push((if has_sent_data(attempt) { :ack } else { :cts }, exchange.answer_reception))

  data_us = airtime(scenario, scenario.access.header_bytes + frame.bytes, frame.rate)
  (rts_us, answer_us) = (airtime(scenario, 20, slowest), airtime(scenario, 14, slowest))
  var bursts = List<Burst>(), start = first_start(attempt)
  data_due = if frame.kind is :plain { start } else { start + rts_us + gap + answer_us + gap }
  planned_end = data_due + data_us + gap + answer_us
  expect exchange.end == if has_sent_data(attempt) { planned_end } else { data_due }
  for i, (role, verdict) in steps {
    reception = verdict else break
    (from, to) = if role.is_answer {
      (frame.receiver, frame.sender)
    } else {
      (frame.sender, frame.receiver)
    }

    (rate, micros, holds_until) = match role {
      :rts => (slowest, rts_us, data_due)
      :cts => (slowest, answer_us, planned_end)
      :payload => (frame.rate, data_us, planned_end)
      :ack => (slowest, answer_us, start)
    }

    bursts.push(Burst {
      attempt: index,
      role,
      from,
      to,
      rate,
      start,
      end: start + micros,
      holds_until,
      reception,
      is_answered: not role.is_answer and steps[i + 1].1 is not none,
      dbm: List.filled_by(scenario.stations.size, station => links.level(from, station, start)),
    })

    start += micros + gap
  }

  bursts
}

type Replay {
  scenario: Scenario,
  attempts: List<Attempt>,
  bursts: List<Burst>,
  on_air: List<List<Int>>,   // the bursts, for each microsecond
  holding: List<List<Int>>,  // the bursts that may keep a station quiet, for each microsecond

  // Attempts that are cut off by the end of the run aren't reported, so the audit stops before
  // them.
  horizon_us: Int,
}

fn linear(db: F64) -> F64 { (db / 10.0 * F64(10).ln()).exp() }

fn Replay.new(scenario: Scenario, attempts: [Attempt], horizon_us: Int) -> Replay {
  links = Links(scenario)
  var bursts = List<Burst>()
  var on_air = List.filled(run_us, List<Int>()), holding = List.filled(run_us, List<Int>())
  for i, attempt in attempts {
    for burst in bursts_of(scenario, links, i, attempt) {
      for time in burst.start..burst.end { on_air[time].push(bursts.size) }
      for time in burst.start..min(burst.holds_until, run_us) { holding[time].push(bursts.size) }
      bursts.push(burst)
    }
  }

  Replay { scenario, attempts: copy attempts, bursts, on_air, holding, horizon_us }
}

// Within a microsecond, receivers decide on RTSs once the endings are over, and senders decide once
// the answers have begun.
type Phase = answering | sending | afterward

fn Burst.has_begun(self, time: Int, phase: Phase) -> Bool {
  @start < time or phase is :afterward or (phase is :sending and @role.is_answer)
}

fn Replay.is_busy(self, station: Int, time: Int, phase: Phase) -> Bool {
  threshold = @scenario.radio.sense_dbm
  var energy = 0.0
  for i in @on_air[time] {
    if @bursts[i].has_begun(time, phase) { energy += linear(@bursts[i].dbm[station]) }
  }

  energy >= linear(threshold) or @holding[time].any(i => {
    burst = @bursts[i]
    hears = burst.dbm[station] >= threshold
    if not burst.has_begun(time, phase) { return false }
    if burst.role is :cts {
      return hears and station != burst.to and not @is_sending(station, burst.start)
    }

    if burst.from == station or (burst.to == station and @is_protected_data(burst)) { return true }
    if phase is :answering and burst.role is :rts and burst.end <= time { return false }
    hears or (burst.to == station and burst.reception is :decoded and burst.end <= time)
  })
}

fn Replay.is_protected_data(self, burst: Burst) -> Bool {
  burst.role is :payload and is_protected(@scenario, @attempts[burst.attempt])
}

fn Replay.is_sending(self, station: Int, time: Int) -> Bool {
  @on_air[time].any(i => @bursts[i].from == station and @bursts[i].has_begun(time, :sending))
}

// Data that arrives is answered, and so is an RTS unless its receiver is busy. Protected data goes
// exactly if its CTS arrived and its sender is free.
fn Replay.check_decisions(self) {
  for burst in @bursts {
    has_come = burst.reception is :decoded
    if burst.role is :payload { expect burst.is_answered == has_come }
    data_due = burst.end + @scenario.access.sifs_us
    if data_due >= @horizon_us { continue }
    match burst.role {
      :rts =>
        expect burst.is_answered == (has_come and not @is_busy(burst.to, burst.end, :answering))
      :cts => expect has_sent_data(@attempts[burst.attempt])
        == (has_come and not @is_busy(burst.to, data_due, :sending))
      :payload | :ack => {}
    }
  }

  // Whatever the rules, a radio sends one thing at a time.
  for bursts in @on_air {
    expect Set.of(bursts.map(i => @bursts[i].from)).size == bursts.size
  }

  // It sends no RTS or data over data that its own CTS cleared, even in the first microsecond.
  for burst in @bursts {
    if not @is_protected_data(burst) { continue }
    for time in burst.start..burst.end {
      expect @on_air[time].all(i => @bursts[i].from != burst.to or @bursts[i].role.is_answer)
    }
  }
}

// Each attempt has to start at the first slot boundary at which the channel is idle and the station
// has counted as many idle slots as it drew.
fn Replay.check_countdowns(self, station: Int) {
  slot = @scenario.access.slot_us
  pause = @scenario.access.sifs_us + 2 * slot
  attempts = @attempts.filter(attempt => attempt.exchange.frame.sender == station)

  // A station draws its next backoff when its last exchange ends, unless it has to wait for a
  // frame.
  has_flood = @scenario.traffic.any(each => each.from == "{station}" and each.mbps is none)
  for i, attempt in attempts {
    free_at = if i == 0 { 0 } else { attempts[i - 1].exchange.end }
    expect if has_flood {
      attempt.turn.ready_at == free_at
    } else {
      attempt.turn.ready_at >= free_at
    }
  }

  // It draws from its own stream of numbers, and from the whole of a window that doubles.
  var rng = random.stream(@scenario.seed, 2 * station)
  for attempt in attempts {
    window = min(((@scenario.access.cw_min + 1) << attempt.turn.retry) - 1, @scenario.access.cw_max)
    expect attempt.turn.slots == rng.between(0, window)
  }

  var next = 0, quiet = 0, counted = 0
  for time in 0..@horizon_us {
    attempt = attempts.get(next) else return
    is_boundary = quiet >= pause and (quiet - pause) % slot == 0
    if is_boundary and quiet > pause and time - slot >= attempt.turn.ready_at { counted += 1 }
    is_due = is_boundary and time >= attempt.turn.ready_at and counted >= attempt.turn.slots
    starts = is_due and not @is_busy(station, time, :sending)
    expect starts == (first_start(attempt) == time)
    if starts { (next, counted) = (next + 1, 0) }
    quiet = if @is_busy(station, time, :afterward) { 0 } else { quiet + 1 }
  }
}

fn Replay.is_clear(self, index: Int, to: Int, min_snr_db: F64) -> Bool {
  burst = @bursts[index]
  for time in burst.start..burst.end {
    var noise = linear(@scenario.radio.noise_dbm)
    for other in @on_air[time] {
      if @bursts[other].from == to { return false }
      if other != index { noise += linear(@bursts[other].dbm[to]) }
    }

    if burst.dbm[to] - 10.0 * noise.log10() < min_snr_db { return false }
  }

  true
}

// The frames that keep a receiver from taking this clear one. That's an earlier one that it's about
// to answer, or else the strongest of those that end with it, with data before RTSs.
fn Replay.rivals(self, burst: Burst) -> List<Burst> {
  if burst.role.is_answer { return [] }
  answered = @holding[burst.end].map(i => @bursts[i]).filter(other => {
    other.to == burst.to
      and other.is_answered
      and other.end < burst.end <= other.end + @scenario.access.sifs_us
  })

  if not answered.is_empty() { return answered }
  var together = @on_air[burst.end - 1]
    .filter(i => @bursts[i].to == burst.to and @bursts[i].end == burst.end)
    .filter(
      i => not @bursts[i].role.is_answer and @is_clear(i, burst.to, @bursts[i].rate.min_snr_db)
    )
    .map(i => @bursts[i])
  if together.any(other => other.role is :payload) {
    together.retain(other => other.role is :payload)
  } else if @is_busy(burst.to, burst.end, :answering) {
    return []
  }

  strongest = together.map(other => other.dbm[burst.to]).max()
  together.filter(other => other.dbm[burst.to] == strongest and other.from != burst.from)
}

fn Replay.origin(self, burst: Burst) -> Origin {
  attempt = @attempts[burst.attempt]
  Origin { station: attempt.exchange.frame.sender, start: first_start(attempt) }
}

fn Replay.check_receptions(self) {
  for index, burst in @bursts {
    if burst.end > @horizon_us { continue }
    if not @is_clear(index, burst.to, burst.rate.min_snr_db) {
      expect burst.reception is not :decoded
      continue
    }

    rivals = @rivals(burst).map(other => @origin(other))
    expect (burst.reception is :decoded) == rivals.is_empty()
    if burst.reception is :collided(culprits) {
      expect culprits.sorted_by(it => it.station) == rivals.sorted_by(it => it.station)
    }
  }
}

// A loss is only put down to a hidden station if their attempts overlapped and one didn't hear the
// other's first frame. A collision with no hidden station needs two attempts that started together,
// or a later one that heard only an RTS.
fn Replay.check_hidden_pairs(self) {
  threshold = @scenario.radio.sense_dbm
  frames = @bursts.filter(burst => burst.start == first_start(@attempts[burst.attempt]))
  for mine in frames {
    attempt = @attempts[mine.attempt]
    if attempt.exchange.end > @horizon_us { continue }
    overlapping = frames.filter(other => {
      other.from != mine.from
        and other.start < attempt.exchange.end
        and mine.start < @attempts[other.attempt].exchange.end
    })

    for station in attempt.hidden_culprits {
      expect overlapping.any(other => {
        other.from == station and min(other.dbm[mine.from], mine.dbm[station]) < threshold
      })
    }

    if (attempt.exchange.answer_reception else attempt.exchange.frame_reception)
        is some(:collided(culprits)) {
      for origin in culprits {
        other = overlapping.first_where(
          it => it.from == origin.station and it.start == origin.start
        ) else panic("a culprit's attempt overlaps its victim's")
        earlier = if other.start < mine.start { other.role } else { mine.role }
        expect other.start == mine.start
          or earlier is :rts
          or attempt.hidden_culprits.has(other.from)
      }

      // The hidden ones are exactly those that were to blame and out of earshot, once each.
      var hidden = overlapping
        .filter(other => culprits.has(Origin { station: other.from, start: other.start }))
        .filter(other => min(other.dbm[mine.from], mine.dbm[other.from]) < threshold)
        .map(other => other.from)
        .sorted()
      hidden.dedup()
      expect attempt.hidden_culprits.sorted() == hidden
    } else {
      expect attempt.hidden_culprits.is_empty()
    }
  }
}

// The others that are in the air with a burst, and their power at its receiver.
fn Replay.interferers(self, index: Int, to: Int, time: Int) -> List<(Origin, F64)> {
  @on_air[time].filter(other => other != index).map(other => {
    burst = @bursts[other]
    power = if burst.from == to { F64.infinity() } else { linear(burst.dbm[to]) }
    (@origin(burst), power)
  })
}

// Whenever a signal begins and the interference is too much, each interferer is to blame if it's
// enough alone, or if the stronger ones aren't.
fn Replay.check_blame(self, index: Int) {
  burst = @bursts[index]
  (to, rate, reception) = (burst.to, burst.rate, burst.reception)
  expect (reception == :too_weak) == (burst.dbm[to] - @scenario.radio.noise_dbm < rate.min_snr_db)
  :collided(culprits) = reception else return
  expect not culprits.is_empty()
  if @is_clear(index, to, rate.min_snr_db) { return }  // It was lost to a rival.

  bearable = linear(burst.dbm[to] - rate.min_snr_db) - linear(@scenario.radio.noise_dbm)
  var expected = List<Origin>()
  for time in burst.start..burst.end {
    if not @on_air[time].any(other => @bursts[other].start == time) { continue }
    others = @interferers(index, to, time)
    if others.sum(other => other.1) <= bearable { continue }
    for (origin, power) in others {
      stronger = others.filter(other => other.1 > power).sum(other => other.1)
      if power > bearable or stronger <= bearable { expected.push_unique(origin) }
    }
  }

  expect culprits.size == expected.size and expected.all(origin => culprits.has(origin))
}

fn audit(scenario: Scenario) {
  attempts = attempts_in(scenario)
  expect not attempts.is_empty()
  longest_us = longest_exchange_us
    + if scenario.access.rts_bytes is none { 0 } else { longest_handshake_us }
  expect attempts.all(attempt => attempt.exchange.end - first_start(attempt) <= longest_us)

  replay = Replay(scenario, attempts, horizon_us: run_us - longest_us)
  for station in 0..scenario.stations.size { replay.check_countdowns(station) }
  replay.check_decisions()
  replay.check_receptions()
  replay.check_hidden_pairs()
  for index, burst in replay.bursts {
    if burst.end <= replay.horizon_us { replay.check_blame(index) }
  }
}

// The audit checks when each attempt happened and what came of it, and the recount checks which
// frame it carried.
fn check_rules(scenario: Scenario) {
  audit(scenario)
  recount(scenario)
}

test "twenty networks follow the rules at every microsecond" {
  set_time_limit(120s)
  check_rules(random_scenario(each(0..20)))
}

test "any network follows the rules at every microsecond" (seed: u32) {
  set_time_limit(120s)
  check_rules(random_scenario(seed))
}

test "crowded networks follow the rules at every microsecond" {
  set_time_limit(120s)
  check_rules(crowded_scenario(each(0..4)))
}

test "forty networks with RTS/CTS follow the rules at every microsecond" {
  set_time_limit(120s)
  check_rules(with_rts(random_scenario(each(0..40))))
}

test "any network with RTS/CTS follows the rules at every microsecond" (seed: u32) {
  set_time_limit(120s)
  check_rules(with_rts(random_scenario(seed)))
}

test "crowded networks with RTS/CTS follow the rules at every microsecond" {
  set_time_limit(120s)
  check_rules(with_rts(crowded_scenario(each(0..8))))
}

test "networks with lifetimes follow the rules at every microsecond" {
  set_time_limit(120s)
  scenario = with_lifetimes(random_scenario(each(0..10)))
  check_rules(each(scenario, with_rts(scenario)))
}

test "a frame that ends just as its receiver begins to answer another" {
  var scenario = random_scenario(650832700)
  scenario.radio.fading_db = 0.0
  check_rules(scenario)
}

test "a receiver acknowledges a stronger frame that arrives during data that it cleared" {
  check_rules(with_rts(random_scenario(1998955882)))
}

test "networks whose frames end together follow the rules at every microsecond" {
  set_time_limit(120s)
  check_rules(lockstep_scenario(each(0..24)))
}

test "networks that decode far more than they sense follow the rules at every microsecond" {
  set_time_limit(120s)
  var scenario = with_rts(random_scenario(each(0..20)))
  scenario.radio.sense_dbm = -50.0
  check_rules(scenario)
}
