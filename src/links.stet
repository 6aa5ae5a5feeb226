// How strongly each station's signal reaches each of the others.
import random
import ./scenario { Point, Radio, Scenario, Station, Wall }

pub type Links {
  mean_dbm: List<List<F64>>,  // by sender, and then by listener
  seed: Int,
  radio: Radio,
}

pub fn Links.new(scenario: Scenario) -> Links {
  count = scenario.stations.size
  mean_dbm =
    List.filled_by(count, from => List.filled_by(count, to => unfaded_level(scenario, from, to)))
  Links { mean_dbm, seed: scenario.seed, radio: scenario.radio }
}

pub fn Links.mean_level(self, from: Int, to: Int) -> F64 { @mean_dbm[from][to] }

// The level of a transmission that starts at this time. Each pair of stations has its own fading,
// which is the same both ways, and is drawn again for each period. It doesn't depend on what was
// asked before, so other retry settings meet the same fades.
pub fn Links.level(self, from: Int, to: Int, time_us: Int) -> F64 {
  if @radio.fading_db == 0.0 { return @mean_level(from, to) }
  pair = max(from, to) * (max(from, to) + 1) / 2 + min(from, to)

  // The seed's streams from 0 up belong to the stations and the flows.
  var pair_rng = random.stream(@seed, -1 - pair)
  var rng = random.stream(pair_rng.next(), time_us / (1000 * @radio.fading_ms))
  @mean_level(from, to) + @radio.fading_db * rng.normal()
}

// Whether a transmission that starts at this time is enough, by itself, to make the channel busy.
pub fn Links.is_heard(self, from: Int, to: Int, time_us: Int) -> Bool {
  @level(from, to, time_us) >= @radio.sense_dbm
}

pub fn unfaded_level(scenario: Scenario, from: Int, to: Int) -> F64 {
  sender = scenario.stations[from]
  listener = scenario.stations[to]
  sender.power_dbm
    - path_loss_db(position(sender), position(listener), scenario.walls, scenario.radio)
}

pub fn milliwatts(dbm: F64) -> F64 { F64(10).pow(dbm / 10.0) }

fn position(station: Station) -> Point { Point { x: station.x, y: station.y } }

// The log-distance model, which only holds from its reference distance of a meter outward.
fn path_loss_db(a: Point, b: Point, walls: [Wall], radio: Radio) -> F64 {
  meters = max((a.x - b.x).hypot(a.y - b.y), 1.0)
  var loss = radio.loss_at_1m_db + 10.0 * radio.loss_exponent * meters.log10()
  for wall in walls {
    if crosses(a, b, wall) { loss += wall.loss_db }
  }

  loss
}

// A point that's exactly on a line counts as being on its right. So a path through the joint of two
// pieces of a wall crosses just one of them.
fn crosses(a: Point, b: Point, wall: Wall) -> Bool {
  // Which side is the right mustn't depend on who's sending.
  (start, end) = if a.x < b.x or (a.x == b.x and a.y < b.y) { (a, b) } else { (b, a) }
  is_left(wall.from, start, end) != is_left(wall.to, start, end)
    and is_left(start, wall.from, wall.to) != is_left(end, wall.from, wall.to)
}

fn is_left(point: Point, from: Point, to: Point) -> Bool {
  (to.x - from.x) * (point.y - from.y) > (to.y - from.y) * (point.x - from.x)
}
