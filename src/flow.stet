// One entry of the scenario's traffic, and what has become of it. Times are in microseconds.
import random { Rng }
import ./arrivals { Source }
import ./channel { Exchange }
import ./delays { Delays }
import ./ledger { Ledger }
import ./scenario { Rate, Scenario, Traffic }

pub type Flow {
  pub readonly traffic: Traffic,
  pub readonly sender: Int,
  pub readonly receiver: Int,
  pub readonly ledger: Ledger,
  pub readonly delays: Delays = Delays(),
  pub readonly rate: Rate,
  source: Source?,  // none if the sender always has a frame
}

pub fn Flow.new(scenario: Scenario, traffic: Traffic, take rng: Rng) -> Flow {
  Flow {
    traffic,
    sender: scenario.find_station(traffic.from) else panic("names are checked as they're read"),
    receiver: scenario.find_station(traffic.to) else panic("names are checked as they're read"),
    ledger: Ledger(scenario.access.queue_frames, scenario.access.retry_limit),
    rate: scenario.rates[0],
    source: traffic.mbps.map(mbps => Source(mbps, traffic.bytes, traffic.arrivals, rng)),
  }
}

pub fn Flow.has_frame(self) -> Bool { not @ledger.queue.is_empty() }
pub fn Flow.next_arrival(self) -> Int? { @source?.next_time() }

// Offers the frames that have come by `now`.
pub fn Flow.admit(edit self, now: Int) {
  if edit @source is some(source) {
    while source.next_time() <= now {
      @ledger.offer(source.next_time())
      source.step()
    }
  } else if not @has_frame() {
    @ledger.offer(now)
  }
}

pub fn Flow.record(edit self, exchange: Exchange) {
  if @ledger.record(exchange.outcome()) is some(offered_at) {
    @delays.add(exchange.data_end - offered_at)
  }
}
