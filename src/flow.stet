// One entry of the scenario's traffic, and what has become of it. Times are in microseconds.
import random { Rng }
import ./arrivals { Source }
import ./delays { Delays }
import ./exchange { Exchange }
import ./ledger { Ledger }
import ./links { Links, difference_db }
import ./rate_control { RateControl }
import ./scenario { Rate, Scenario, Traffic }

pub type Flow {
  pub readonly traffic: Traffic,
  pub readonly sender: Int,
  pub readonly receiver: Int,
  pub readonly ledger: Ledger,
  pub readonly delays: Delays = Delays(),
  rates: List<Rate>,  // those that both ends support
  rate_control: RateControl,
  source: Source?,  // none if the sender always has a frame
}

pub fn Flow.new(scenario: Scenario, links: Links, traffic: Traffic, take rng: Rng) -> Flow {
  claim result.ledger.retry_limit == scenario.access.retry_limit
    and result.ledger.rts_retry_limit == scenario.access.rts_retry_limit
    and result.ledger.capacity == scenario.access.queue_frames
  claim if traffic.lifetime_ms is some(ms) {
    result.ledger.lifetime_us is some(us) and us == 1000 * ms
  } else {
    result.ledger.lifetime_us is none
  }

  sender = scenario.find_station(traffic.from) else panic("names are checked as they're read")
  receiver = scenario.find_station(traffic.to) else panic("names are checked as they're read")
  rates = scenario.rates.filter(rate => {
    scenario.stations[sender].supports(rate) and scenario.stations[receiver].supports(rate)
  })

  // Starting at the best rate for a quiet channel keeps a slow climb out of the results.
  snr_db = difference_db(links.mean_level(sender, receiver), scenario.radio.noise_dbm)
  first_step = rates.find_last_where(rate => rate.min_snr_db <= snr_db) else 0
  access = scenario.access
  Flow {
    traffic,
    sender,
    receiver,
    ledger: Ledger(
      access.queue_frames,
      access.retry_limit,
      access.rts_retry_limit,
      traffic.lifetime_ms.map(ms => 1000 * ms),
    ),
    rates,
    rate_control: RateControl(
      first_step,
      rates.size - 1,
      access.rate_up_after,
      access.rate_down_after,
    ),
    source: traffic.mbps.map(mbps => Source(mbps, traffic.bytes, traffic.arrivals, rng)),
  }
}

pub fn Flow.rate(self) -> Rate { @rates[@rate_control.step] }
pub fn Flow.has_frame(self) -> Bool { not @ledger.queue.is_empty() }
pub fn Flow.next_arrival(self) -> Int? { @source?.next_time() }

// Offers the frames that have come by `now`, and expires the waiting ones whose time has run out,
// in the order in which those things happened.
pub fn Flow.admit(edit self, now: Int) {
  claim @ledger.is_fresh(now)

  // At most steps, most flows have nothing to do.
  has_offer = if @next_arrival() is some(time) { time <= now } else { not @has_frame() }
  if has_offer or (@ledger.next_expiry() is some(time) and time <= now) { @catch_up(now) }
}

fn Flow.catch_up(edit self, now: Int) {
  claim @ledger.is_fresh(now)

  if edit @source is some(source) {
    while source.next_time() <= now {
      @ledger.expire(source.next_time() - 1)  // One that leaves as it comes makes no room for it.
      @ledger.offer(source.next_time())
      source.step()
    }

    @ledger.expire(now)
  } else {
    while @ledger.next_expiry() is some(time) and time <= now {
      @ledger.expire(time)
      @ledger.offer(time)
    }

    if not @has_frame() { @ledger.offer(now) }
  }
}

pub fn Flow.begin_attempt(edit self) { @ledger.begin_attempt() }

pub fn Flow.record(edit self, exchange: Exchange) {
  spec is_rts = exchange.frame.kind is :rts
  spec has_arrived = not is_rts and exchange.frame_reception is some(:decoded)
  spec is_acknowledged = has_arrived and exchange.answer_reception is some(:decoded)

  // Only a frame that arrived is delivered or a duplicate, and only a delivery has a delay.
  claim @ledger.delivered + @ledger.duplicates
    == old @ledger.delivered + old @ledger.duplicates + Int(has_arrived)
  claim @delays.count - old @delays.count == @ledger.delivered - old @ledger.delivered

  // The sender can't tell a lost acknowledgment from a lost frame. It retries if it may and the
  // frame has time left, and doesn't speed up.
  spec may_retry = if is_rts {
    old @ledger.rts_failures < old @ledger.rts_retry_limit
  } else {
    not is_acknowledged and old @ledger.failures < old @ledger.retry_limit
  }

  claim (@ledger.head_number == old @ledger.head_number)
    == (may_retry and not @ledger.has_run_out((old @ledger).queue[0], exchange.end))

  claim if is_acknowledged {
    @rate_control.step >= old @rate_control.step
  } else {
    @rate_control.step <= old @rate_control.step
  }

  // A failed RTS says nothing about the data's rate.
  claim if is_rts { identical(@rate_control, old @rate_control) }

  outcome = exchange.outcome()
  if outcome is not :rts_failed { @rate_control.record(outcome is :acknowledged) }
  if @ledger.record(outcome) is some(offered_at) { @delays.add(exchange.frame_end - offered_at) }
  @ledger.expire(exchange.end)
}
