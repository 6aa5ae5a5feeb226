// Takes the attempts of a run, whose timing audit.tests checks, and works out the rest again from
// the rules in NOTES.md and README.md: the queues, whose turn it is, the rates, and then every
// number in the report. It takes arrival times from Source and levels from Links, and shares no
// other code with the simulation or the report.
import random
import ./arrivals { Source }
import ./attempts { airtime, attempts_in, has_arrived, has_sent_data, is_protected }
import ./links { Links }
import ./networks { varied_scenario, with_lifetimes, with_rts }
import ./report { Attempts, FlowReport, Frames, HiddenPair, HiddenStation, Report, StationReport }
import ./scenario { Rate, Scenario }
import ./simulation { Attempt }

type Fate = waiting | queue_full | expired | done

// One frame, from when it was offered. `arrivals` has the time when each of its copies arrived.
data Entry {
  offered_at: Int,
  fate: Fate,
  tries: Int = 0,
  failed_rts: Int = 0,
  arrivals: List<Int> = [],
}

// One flow, with every frame that it has had.
type Book {
  sender: Int,
  receiver: Int,
  source: Source?,
  lifetime_ms: Int?,
  rates: List<Rate>,
  step: Int,
  since_step: List<Bool> = [],  // whether each attempt at this rate was acknowledged
  has_stepped_up: Bool = false,
  frames: List<Entry> = [],
  queue: List<Int> = [],  // places in `frames`
  head_number: Int = 0,   // how many frames have left from the head of the queue
}

fn Book.new(scenario: Scenario, flow: Int) -> Book {
  traffic = scenario.traffic[flow]
  sender = traffic.from.to_int() else panic("stations are named by number")
  receiver = traffic.to.to_int() else panic("stations are named by number")
  limits = [sender, receiver].filter_map(station => scenario.stations[station].max_mbps)
  rates = scenario.rates.filter(rate => limits.all(limit => rate.mbps <= limit))
  snr_db = Links(scenario).mean_level(sender, receiver) - scenario.radio.noise_dbm
  rng = random.stream(scenario.seed, 2 * flow + 1)
  Book {
    sender,
    receiver,
    source: traffic.mbps.map(mbps => Source(mbps, traffic.bytes, traffic.arrivals, rng)),
    lifetime_ms: traffic.lifetime_ms,
    rates,
    step: max(rates.count(rate => rate.min_snr_db <= snr_db) - 1, 0),
  }
}

fn Book.offer(edit self, time: Int, capacity: Int) {
  has_room = @queue.size < capacity
  if has_room { @queue.push(@frames.size) }
  @frames.push(Entry { offered_at: time, fate: if has_room { :waiting } else { :queue_full } })
}

fn Book.offer_arrivals(edit self, time: Int, capacity: Int) {
  while @source?.next_time() == time {
    @offer(time, capacity)
    if edit @source is some(source) { source.step() }
  }
}

fn Book.is_too_old(self, place: Int, time: Int) -> Bool {
  @lifetime_ms is some(ms) and (time - @frames[@queue[place]].offered_at) / 1000 >= ms
}

fn Book.expire_waiting(edit self, time: Int, is_in_attempt: Bool) {
  for place in reverse Int(is_in_attempt)..@queue.size {
    if not @is_too_old(place, time) { continue }
    @frames[@queue[place]].fate = :expired
    @queue.remove(place)
    if not is_in_attempt { @head_number += 1 }
  }
}

fn Book.adapt_rate(edit self, scenario: Scenario, is_acknowledged: Bool) {
  @since_step.push(is_acknowledged)
  in_a_row =
    @since_step.size - 1 - (@since_step.find_last_where(it => it != is_acknowledged) else -1)
  is_first_after_step_up = @has_stepped_up and @since_step.size == 1
  goes_up = is_acknowledged and in_a_row >= scenario.access.rate_up_after
  goes_down =
    not is_acknowledged and (in_a_row >= scenario.access.rate_down_after or is_first_after_step_up)
  step = (@step + Int(goes_up) - Int(goes_down)).clamp(0, @rates.size - 1)
  if step == @step { return }
  @step = step
  @has_stepped_up = goes_up
  @since_step.clear()
}

// Returns whether the sender is done with the frame.
fn Book.record(edit self, scenario: Scenario, attempt: Attempt) -> Bool {
  is_acknowledged = attempts.is_acknowledged(attempt)
  if has_sent_data(attempt) { @adapt_rate(scenario, is_acknowledged) }
  is_too_old = @is_too_old(0, attempt.exchange.end)
  edit frame = @frames[@queue[0]]
  if has_sent_data(attempt) { frame.tries += 1 } else { frame.failed_rts += 1 }
  if has_arrived(attempt) { frame.arrivals.push(attempt.exchange.frame_end) }
  may_retry = frame.tries <= scenario.access.retry_limit
    and frame.failed_rts <= scenario.access.rts_retry_limit
  if not is_acknowledged and may_retry and not is_too_old { return false }
  frame.fate = if is_acknowledged or not may_retry { :done } else { :expired }
  @queue.remove(0)
  @head_number += 1
  true
}

fn Book.counts(self) -> Frames {
  Frames {
    offered: @frames.size,
    delivered: @frames.count(frame => not frame.arrivals.is_empty()),
    dropped_queue_full: @frames.count(frame => frame.fate is :queue_full),
    dropped_retry_limit: @frames.count(frame => frame.fate is :done and frame.arrivals.is_empty()),
    dropped_expired: @frames.count(frame => frame.fate is :expired and frame.arrivals.is_empty()),
    queued: @frames.count(frame => frame.fate is :waiting and frame.arrivals.is_empty()),
    duplicates: @frames.sum(frame => max(frame.arrivals.size - 1, 0)),
  }
}

fn Book.sorted_delays(self) -> List<Int> {
  @frames.filter_map(frame => frame.arrivals.first().map(time => time - frame.offered_at)).sorted()
}

// Goes through one station's run a microsecond at a time. Each of its attempts has to be ready as
// soon as there's a frame, and carry the frame whose turn it is, at that flow's rate.
fn serve(scenario: Scenario, station: Int, attempts: [Attempt], edit books: List<Book>) {
  mine = List.filled_by(books.size, i => i).filter(flow => books[flow].sender == station)
  access = scenario.access
  var next = 0, place = 0, is_occupied = false
  for time in 0..=scenario.duration_us() {
    for flow in mine { books[flow].offer_arrivals(time, access.queue_frames) }
    for flow in mine {
      books[flow].expire_waiting(time, is_occupied and flow == mine[place])
    }

    if attempts.get(next) is some(attempt) and attempt.exchange.end == time {
      expect is_occupied
      if books[mine[place]].record(scenario, attempt) { place = (place + 1) % mine.size }
      (next, is_occupied) = (next + 1, false)
    }

    for flow in mine {
      if books[flow].source is none and books[flow].queue.is_empty() { books[flow].offer(time, 1) }
    }

    if is_occupied or mine.all(flow => books[flow].queue.is_empty()) { continue }
    while books[mine[place]].queue.is_empty() { place = (place + 1) % mine.size }
    is_occupied = true

    // The last turn may be cut off by the end of the run.
    if attempts.get(next) is some(attempt) {
      book = books[mine[place]]
      frame = attempt.exchange.frame
      expect (attempt.turn.flow, attempt.turn.ready_at) == (mine[place], time)
      expect (frame.receiver, frame.bytes) == (book.receiver, scenario.traffic[mine[place]].bytes)
      expect frame.rate == book.rates[book.step]
      expect attempt.turn.frame_number == book.head_number
      head = book.frames[book.queue[0]]
      expect attempt.turn.retry == head.tries + head.failed_rts and not book.is_too_old(0, time)
    }
  }

  expect next == attempts.size
}

fn count_attempts(attempts: [Attempt]) -> Attempts {
  answered = attempts.filter(has_arrived)
  sent = attempts.filter(has_sent_data)
  collided = sent.filter(attempt => attempt.exchange.frame_reception is some(:collided(_)))
  Attempts {
    total: attempts.size,
    acknowledged: answered.count(attempt => attempt.exchange.answer_reception == :decoded),
    too_weak: sent.count(attempt => attempt.exchange.frame_reception == :too_weak),
    collided: collided.count(attempt => attempt.hidden_culprits.size == 0),
    hidden: collided.count(attempt => attempt.hidden_culprits.size > 0),
    ack_lost: answered.count(attempt => attempt.exchange.answer_reception != :decoded),
    rts_failed: attempts.size - sent.size,
  }
}

// One transmission. All data that arrives is answered, whether or not the answer gets through.
data Use { flow: Int, station: Int, micros: Int }

fn uses_of_the_air(scenario: Scenario, attempts: [Attempt]) -> List<Use> {
  access = scenario.access
  var all = List<Use>()
  for attempt in attempts {
    (flow, frame) = (attempt.turn.flow, attempt.exchange.frame)
    if is_protected(scenario, attempt) {
      all.push(Use {
        flow,
        station: frame.sender,
        micros: airtime(scenario, 20, scenario.rates[0]),
      })

      if has_sent_data(attempt) or attempt.exchange.answer_reception is not none {
        all.push(Use {
          flow,
          station: frame.receiver,
          micros: airtime(scenario, 14, scenario.rates[0]),
        })
      }
    }

    if not has_sent_data(attempt) { continue }
    data_us = airtime(scenario, access.header_bytes + frame.bytes, frame.rate)
    all.push(Use { flow, station: frame.sender, micros: data_us })
    if has_arrived(attempt) {
      all.push(Use {
        flow,
        station: frame.receiver,
        micros: airtime(scenario, 14, scenario.rates[0]),
      })
    }
  }

  all
}

fn share(all: [Use], is_mine: fn(Use) -> Bool) -> F64? {
  if all.is_empty() { return none }
  F64(all.filter(is_mine).sum(it => it.micros)) / F64(all.sum(it => it.micros))
}

fn check_delays(reported: FlowReport, sorted_us: [Int]) {
  expect (reported.delay_ms is none) == sorted_us.is_empty()
  delay = reported.delay_ms else return
  expect delay.mean == F64(sorted_us.sum()) / F64(sorted_us.size) / 1000.0
  expect delay.max == F64(sorted_us[sorted_us.size - 1]) / 1000.0
  for (percent, shown) in [(50, delay.median), (99, delay.p99)] {
    exact = sorted_us[(sorted_us.size * percent).ceil_div(100) - 1]
    expect F64(exact) / 1000.0 <= shown <= F64(exact + exact / 100) / 1000.0
  }
}

fn check_hidden_pairs(scenario: Scenario, attempts: [Attempt], reported: Report) {
  links = Links(scenario)
  var expected = List<HiddenPair>()
  for a in 0..scenario.stations.size {
    for b in a + 1..scenario.stations.size {
      [first, second] = [(a, b), (b, a)].map(((victim, other)) => HiddenStation {
        name: "{victim}",
        attempts_lost: attempts.count(
          it => it.exchange.frame.sender == victim and it.hidden_culprits.has(other)
        ),
        hears_dbm: links.mean_level(other, victim),
      }) else panic("a pair has two")

      if first.attempts_lost + second.attempts_lost > 0 {
        expected.push(HiddenPair { first, second })
      }
    }
  }

  expect reported.hidden_pairs.size == expected.size
  expect expected.all(pair => reported.hidden_pairs.has(pair))
  losses = reported.hidden_pairs.map(pair => pair.first.attempts_lost + pair.second.attempts_lost)
  expect losses.reversed().is_sorted()
}

pub fn recount(scenario: Scenario) {
  attempts = attempts_in(scenario)
  var books = List.filled_by(scenario.traffic.size, flow => Book(scenario, flow))
  for station in 0..scenario.stations.size {
    sent = attempts.filter(attempt => attempt.exchange.frame.sender == station)
    serve(scenario, station, sent, edit books)
  }

  reported = report.measure(scenario)
  run_us = F64(scenario.duration_us())
  air = uses_of_the_air(scenario, attempts)
  expect reported.flows.size == books.size
  for i, flow in reported.flows {
    traffic = scenario.traffic[i]
    expect (flow.from, flow.to, flow.offered_mbps) == (traffic.from, traffic.to, traffic.mbps)
    expect flow.frames == books[i].counts()
    expect flow.throughput_mbps == F64(8 * traffic.bytes * flow.frames.delivered) / run_us
    check_delays(flow, books[i].sorted_delays())

    mine = attempts.filter(attempt => attempt.turn.flow == i)
    expect flow.attempts == count_attempts(mine)
    sent = mine.filter(has_sent_data)
    rate_sum = sent.sum(attempt => attempt.exchange.frame.rate.mbps)
    expect flow.mean_rate_mbps == if sent.is_empty() { none } else { rate_sum / F64(sent.size) }
    expect flow.airtime_share == share(air, it => it.flow == i)
  }

  expect reported.throughput_mbps == reported.flows.sum(flow => flow.throughput_mbps)
  expect reported.stations == List.filled_by(scenario.stations.size, i => StationReport {
    name: "{i}",
    on_air_share: F64(air.filter(it => it.station == i).sum(it => it.micros)) / run_us,
    airtime_share: share(air, it => it.station == i),
  })

  check_hidden_pairs(scenario, attempts, reported)
}

test "the reports of twenty networks agree with a recount" {
  set_time_limit(120s)
  recount(varied_scenario(each(0..20)))
}

test "any network's report agrees with a recount" (seed: u32) {
  set_time_limit(120s)
  recount(varied_scenario(seed))
}

test "the reports of twenty networks with RTS/CTS agree with a recount" {
  set_time_limit(120s)
  recount(with_rts(varied_scenario(each(0..20))))
}

test "any network's report with RTS/CTS agrees with a recount" (seed: u32) {
  set_time_limit(120s)
  recount(with_rts(varied_scenario(seed)))
}

test "the reports of twenty networks with lifetimes agree with a recount" {
  set_time_limit(120s)
  scenario = with_lifetimes(varied_scenario(each(0..20)))
  recount(each(scenario, with_rts(scenario)))
}

test "any network's report with lifetimes agrees with a recount" (seed: u32, has_rts: Bool) {
  set_time_limit(120s)
  scenario = with_lifetimes(varied_scenario(seed))
  recount(if has_rts { with_rts(scenario) } else { scenario })
}
