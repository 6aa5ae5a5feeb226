// How strongly each station's signal reaches each of the others.
import random
import ./floor_plan { FloorPlan }
import ./scenario { Radio, Scenario }

pub type Links {
  pub readonly station_count: Size,
  mean_dbm: List<List<F64>>,  // by sender, and then by listener
  seed: Int,
  radio: Radio,
}

pub fn Links.new(scenario: Scenario) -> Links {
  claim result.station_count == scenario.stations.size

  count = scenario.stations.size
  plan = FloorPlan(scenario)
  var mean_dbm = List.filled(count, List.filled(count, 0.0))
  for a, first in scenario.stations {
    for b, second in scenario.stations[..=a] {
      loss_db = pair_loss_db(scenario, plan, a, b)
      mean_dbm[a][b] = difference_db(first.power_dbm, loss_db)
      mean_dbm[b][a] = difference_db(second.power_dbm, loss_db)
    }
  }

  Links { station_count: count, mean_dbm, seed: scenario.seed, radio: scenario.radio }
}

pub fn Links.mean_level(self, from: Int, to: Int) -> F64 { @mean_dbm[from][to] }

// The level of a transmission that starts at this time.
pub fn Links.level(self, from: Int, to: Int, time_us: Int) -> F64 {
  @level_in(from, to, @period(time_us))
}

// Levels only change from one period to the next.
pub fn Links.period(self, time_us: Int) -> Int {
  if @radio.fading_db == 0.0 { 0 } else { time_us / (1000 * @radio.fading_ms) }
}

// Each pair of stations has its own fading, which is the same both ways, and is drawn again for
// each period. It doesn't depend on what was asked before, so other retry settings meet the same
// fades.
pub inline fn Links.level_in(self, from: Int, to: Int, period: Int) -> F64 {
  if @radio.fading_db == 0.0 { return @mean_level(from, to) }
  pair = max(from, to) * (max(from, to) + 1) / 2 + min(from, to)

  // The seed's streams from 0 up belong to the stations and the flows.
  var pair_rng = random.stream(@seed, -1 - pair)
  var rng = random.stream(pair_rng.next(), period)
  @mean_level(from, to) + @radio.fading_db * rng.normal()
}

// The log-distance model, which only holds from its reference distance of a meter outward, and the
// walls. The loss is the same both ways.
fn pair_loss_db(scenario: Scenario, plan: FloorPlan, a: Int, b: Int) -> F64 {
  first = scenario.stations[a]
  second = scenario.stations[b]
  meters = max((first.x - second.x).hypot(first.y - second.y), 1.0)
  loss_db = scenario.radio.loss_at_1m_db + 10.0 * scenario.radio.loss_exponent * meters.log10()
  loss_db + plan.loss_db(a, b)
}

// Subtracts to nine places. That drops what floats get wrong about decimals, so a level that meets
// a limit on paper meets it here too.
pub fn difference_db(a: F64, b: F64) -> F64 { ((a - b) * 1e9).round() / 1e9 }

pub fn milliwatts(dbm: F64) -> F64 { F64(10).pow(dbm / 10.0) }

const half_place_db = 0.5e-9

// Sums count to nine places of a dB too. This is the least that counts as reaching a level.
pub fn least_sum_mw(dbm: F64) -> F64 {
  nearest = difference_db(dbm, 0.0)
  milliwatts(if nearest < dbm { nearest + half_place_db } else { nearest - half_place_db })
}

// The most noise and interference that leave a signal at this level `snr_db` above them.
pub fn greatest_sum_mw(dbm: F64, snr_db: F64) -> F64 {
  milliwatts(difference_db(dbm, snr_db) + half_place_db)
}
