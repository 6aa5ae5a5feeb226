// The shared channel. It carries exchanges: a data frame, a short gap, and then the time for an
// acknowledgment, which is only sent if the frame arrived. Times are in microseconds.
import ./ledger { Outcome }
import ./links { Links, milliwatts }
import ./medium { Medium, Origin, Power, Reception, Signal }
import ./scenario { Access, Rate, Scenario }

const ack_bytes = 14

pub data Frame { sender: Int, receiver: Int, bytes: Int, rate: Rate }

type Stage = sending | gap | answering | awaiting_timeout

pub data Exchange {
  frame: Frame,
  start: Int,
  data_end: Int,
  ack_start: Int,
  end: Int,
  data_reception: Reception? = none,
  ack_reception: Reception? = none,  // This stays none if the data didn't arrive.
}

pub fn Exchange.outcome(self) -> Outcome {
  if @data_reception is not some(:decoded) { return :data_lost }
  if @ack_reception is some(:decoded) { :acknowledged } else { :ack_lost }
}

fn Exchange.origin(self) -> Origin { Origin { station: @frame.sender, start: @start } }

type Ongoing { exchange: Exchange, stage: Stage = :sending }

fn Ongoing.stage_end(self) -> Int {
  match @stage {
    :sending => @exchange.data_end
    :gap => @exchange.ack_start
    :answering | :awaiting_timeout => @exchange.end
  }
}

pub type Channel {
  pub readonly links: Links,
  access: Access,
  ack_rate: Rate,
  noise_mw: F64,
  sense_mw: F64,
  now: Int = 0,
  medium: Medium = Medium(),
  ongoing: List<Ongoing> = [],

  // For each station, the end of the last exchange that it knows of. It keeps quiet until then,
  // even if it can't hear the acknowledgment.
  reserved_until: List<Int>,
}

pub fn Channel.new(scenario: Scenario) -> Channel {
  Channel {
    links: Links(scenario),
    access: scenario.access,
    ack_rate: scenario.rates[0],
    noise_mw: milliwatts(scenario.radio.noise_dbm),
    sense_mw: milliwatts(scenario.radio.sense_dbm),
    reserved_until: List.filled(scenario.stations.size, 0),
  }
}

pub fn Channel.is_busy(self, station: Int) -> Bool {
  @reserved_until[station] > @now or @medium.energy_at(station) >= @sense_mw
}

pub fn Channel.next_change(self) -> Int? { @ongoing.min_by(each => each.stage_end())?.stage_end() }

// The senders whose exchanges spoiled this one's data or acknowledgment, and that didn't hear it or
// weren't heard by its sender. Stations that do hear each other only collide by starting together.
pub fn Channel.hidden_culprits(self, exchange: Exchange) -> List<Int> {
  some(:collided(culprits)) = (exchange.ack_reception else exchange.data_reception) else return []
  sender = exchange.frame.sender
  var hidden = List<Int>()
  for other in culprits {
    is_mutual = @links.is_heard(sender, other.station, exchange.start)
      and @links.is_heard(other.station, sender, other.start)
    if not is_mutual { hidden.push_unique(other.station) }
  }

  hidden
}

// Starts all the data frames of this microsecond. They go together, since none of their senders can
// sense the others in time.
pub fn Channel.send(edit self, frames: [Frame]) {
  // A station never starts sending data while it senses a busy channel.
  proved require every frame in frames { not @is_busy(frame.sender) }

  for frame in frames {
    data_end = @now + @airtime(@access.header_bytes + frame.bytes, frame.rate)
    ack_start = data_end + @access.sifs_us
    end = ack_start + @airtime(ack_bytes, @ack_rate)
    exchange = Exchange { frame, start: @now, data_end, ack_start, end }
    signal = @signal(exchange.origin(), frame.sender, frame.receiver, frame.rate)
    for station, power in signal.power_mw {
      if power >= @sense_mw { @reserve(station, end) }
    }

    @medium.begin(signal)
    @ongoing.push(Ongoing { exchange })
  }
}

// Moves the clock on, and returns the exchanges that end at `now`.
pub fn Channel.advance(edit self, now: Int) -> List<Exchange> {
  require @now <= now and now <= (@next_change() else now)

  if now > @now { @medium.judge() }
  @now = now

  // Signals end before others begin, so that two that only touch don't interfere.
  for i in 0..@ongoing.size {
    if @ongoing[i].stage_end() != now { continue }
    match @ongoing[i].stage {
      :sending => @finish_data(i)
      :answering => @finish_ack(i)
      :gap | :awaiting_timeout => {}
    }
  }

  for i in 0..@ongoing.size {
    if @ongoing[i].stage is :gap and @ongoing[i].stage_end() == now { @begin_ack(i) }
  }

  ended = @ongoing.filter(each => each.exchange.end == now).map(each => each.exchange)
  @ongoing.retain(each => each.exchange.end != now)
  ended
}

fn Channel.finish_data(edit self, i: Int) {
  receiver = @ongoing[i].exchange.frame.receiver
  var reception = @medium.finish(@ongoing[i].exchange.origin())

  // A receiver that's about to answer one frame can't take another.
  if reception is :decoded
      and @ongoing.first_where(
        each => each.stage is :gap and each.exchange.frame.receiver == receiver
      ) is some(answered) {
    reception = :collided([answered.exchange.origin()])
  }

  if reception is :decoded { @reserve(receiver, @ongoing[i].exchange.end) }
  @ongoing[i].stage = if reception is :decoded { :gap } else { :awaiting_timeout }
  @ongoing[i].exchange.data_reception = reception
}

fn Channel.begin_ack(edit self, i: Int) {
  exchange = @ongoing[i].exchange
  signal = @signal(exchange.origin(), exchange.frame.receiver, exchange.frame.sender, @ack_rate)
  @medium.begin(signal)
  @ongoing[i].stage = :answering
}

fn Channel.finish_ack(edit self, i: Int) {
  @ongoing[i].exchange.ack_reception = @medium.finish(@ongoing[i].exchange.origin())
}

fn Channel.reserve(edit self, station: Int, until: Int) {
  @reserved_until[station] = max(@reserved_until[station], until)
}

fn Channel.airtime(self, bytes: Int, rate: Rate) -> Int {
  bits_us = (F64(8 * bytes) / rate.mbps).ceil().to_int() else panic("sizes and rates have ranges")
  @access.preamble_us + bits_us
}

fn Channel.signal(self, origin: Origin, from: Int, to: Int, rate: Rate) -> Signal {
  power_mw: List<Power> = List.filled_by(@reserved_until.size, station => {
    if station == from { F64.infinity() } else { milliwatts(@links.level(from, station, @now)) }
  })

  bearable_mw = milliwatts(@links.level(from, to, @now) - rate.min_snr_db) - @noise_mw
  Signal { origin, to, power_mw, bearable_mw }
}
