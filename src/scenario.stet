// The scenario file. The ranges are far wider than any real network needs. They keep the arithmetic
// finite, and catch a value in the wrong unit.
import json { Json }
import ./backoff { SlotTime, Window }

pub type Seconds = F64 where 0.001 <= it <= 1_000_000.0, "must be 0.001 to 1000000"
pub type Meters = F64 where -1_000_000.0 <= it <= 1_000_000.0, "must be -1000000 to 1000000"
pub type Level = F64 where -200.0 <= it <= 200.0, "must be -200 to 200"
pub type Loss = F64 where 0.0 <= it <= 1000.0, "must be 0 to 1000"
pub type Exponent = F64 where 0.0 <= it <= 10.0, "must be 0 to 10"
pub type Spread = F64 where 0.0 <= it <= 100.0, "must be 0 to 100"
pub type FadingPeriod = Int where 1 <= it <= 1_000_000_000
pub type LifetimeMs = Int where 1 <= it <= 1_000_000_000
pub type Mbps = F64 where 0.001 <= it <= 100_000.0, "must be 0.001 to 100000"
pub type Micros = Int where 0 <= it <= 1_000_000
pub type Overhead = Int where 0 <= it <= 10_000_000
pub type Payload = Int where 1 <= it <= 10_000_000
pub type RtsBytes = Int where 0 <= it <= 10_000_000
pub type QueueSize = Int where 1 <= it <= 1_000_000
pub type Streak = Int where 1 <= it <= 1_000_000
pub type RetryLimit = Int where 0 <= it <= 1_000_000

pub data Scenario is Json {
  seconds: Seconds = 10.0,
  seed: Int = 1,
  stations: List<Station>,
  walls: List<Wall> = [],
  traffic: List<Traffic>,
  rates: List<Rate>,  // slowest first, once it has been read
  radio: Radio = Radio {},
  access: Access = Access {},
}

pub data Point is Json { x: Meters, y: Meters }
pub data Wall is Json { from: Point, to: Point, loss_db: Loss }
pub data Rate is Json { mbps: Mbps, min_snr_db: Level }

pub data Station is Json {
  name: Text,
  x: Meters,
  y: Meters,
  power_dbm: Level = 15.0,
  max_mbps: Mbps? = none,
  rts_bytes: RtsBytes? = none,  // in place of the one in `Access`
}

pub fn Station.supports(self, rate: Rate) -> Bool { rate.mbps <= (@max_mbps else rate.mbps) }

// With no `mbps`, the sender always has a frame to send.
pub data Traffic is Json {
  from: Text,
  to: Text,
  mbps: Mbps? = none,
  bytes: Payload = 1500,
  arrivals: Arrivals = :steady,
  lifetime_ms: LifetimeMs? = none,
}

pub type Arrivals = steady | random

pub data Radio is Json {
  noise_dbm: Level = -91.0,
  sense_dbm: Level = -82.0,
  loss_at_1m_db: Loss = 46.7,
  loss_exponent: Exponent = 3.0,
  fading_db: Spread = 3.0,
  fading_ms: FadingPeriod = 20,
}

pub data Access is Json {
  retry_limit: RetryLimit = 6,
  rts_bytes: RtsBytes? = none,  // A frame with a larger payload is protected by RTS/CTS.
  rts_retry_limit: RetryLimit = 6,
  cw_min: Window = 15,
  cw_max: Window = 1023,
  rate_up_after: Streak = 10,
  rate_down_after: Streak = 2,
  queue_frames: QueueSize = 100,
  slot_us: SlotTime = 9,
  sifs_us: SlotTime = 16,
  preamble_us: Micros = 20,
  header_bytes: Overhead = 36,
}

pub data Invalid { message: Text }

pub fn read(source: [u8]) -> Scenario {
  var scenario = json.decode_strict<Scenario>(source, accepts_non_finite: false) catch e {
    fail if e.path.is_empty() {
      Invalid { message: "{e.reason}" }
    } else {
      invalid(e.path, "{e.reason}")
    }
  }

  check_rates(scenario.rates)
  scenario.rates.sort_by(rate => rate.mbps)
  check_stations(scenario.stations, scenario.rates[0])
  check_traffic(scenario)
  for i, wall in scenario.walls {
    if wall.from == wall.to { fail invalid("walls[{i}]", "has no length") }
  }

  if scenario.access.cw_min > scenario.access.cw_max {
    fail invalid("access.cw_min", "is above cw_max")
  }

  scenario
}

pub fn Scenario.duration_us(self) -> Int {
  (@seconds * 1_000_000.0).round().to_int() else panic("seconds has a range")
}

pub fn Scenario.find_station(self, name: Str) -> Int? {
  @stations.find_where(station => station.name == name)
}

fn invalid(path: Str, reason: Str) -> Invalid { Invalid { message: "{path}: {reason}" } }

fn check_stations(stations: [Station], slowest: Rate) {
  var names = Set<Text>()
  for i, station in stations {
    path = "stations[{i}].name"
    if station.name.is_blank() or station.name.char_list().any(c => c.is_unsafe_to_print()) {
      fail invalid(path, "can't be blank or have control characters")
    }

    if names.has(station.name) { fail invalid(path, "\"{station.name}\" is used twice") }
    names.add(station.name)
    if not station.supports(slowest) {
      fail invalid("stations[{i}].max_mbps", "is below the slowest rate")
    }
  }
}

fn check_traffic(scenario: Scenario) {
  if scenario.traffic.is_empty() { fail invalid("traffic", "can't be empty") }
  for i, traffic in scenario.traffic {
    for (field, name) in [("from", traffic.from), ("to", traffic.to)] {
      if scenario.find_station(name) is none {
        fail invalid("traffic[{i}].{field}", "no station is named \"{name}\"")
      }
    }

    if traffic.from == traffic.to {
      fail invalid("traffic[{i}]", "goes from a station to itself")
    }

    if traffic.mbps is some(mbps) and mbps > F64(8 * traffic.bytes) {
      fail invalid(
        "traffic[{i}].mbps",
        "is more than a frame every microsecond; leave it out to send as much as possible",
      )
    }
  }
}

fn check_rates(rates: [Rate]) {
  if rates.is_empty() { fail invalid("rates", "can't be empty") }
  for i, rate in rates {
    if rates[..i].any(other => other.mbps == rate.mbps) {
      fail invalid("rates[{i}].mbps", "{rate.mbps} is listed twice")
    }
  }
}
