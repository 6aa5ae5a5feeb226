// Scenarios with round numbers, for the tests of other modules.
import ./links { Links }
import ./scenario { Access, Point, Radio, Rate, Scenario, Station, Traffic, Wall }

pub const slow = Rate { mbps: 6.0, min_snr_db: 9.0 }
pub const fast = Rate { mbps: 54.0, min_snr_db: 26.0 }
pub const no_backoff = Access { cw_min: 0, cw_max: 0 }

// Stations named "0", "1" and so on, along a line. A signal is -55 dBm after 10 m, and can be
// sensed and decoded at the slow rate for 79 m.
pub fn in_a_row(places: [Int], take traffic: List<Traffic> = []) -> Scenario {
  stations = List.filled_by(places.size, i => Station { name: "{i}", x: F64(places[i]), y: 0.0 })
  Scenario {
    seconds: 1.0,
    stations,
    traffic,
    rates: [slow, fast],
    radio: Radio { loss_at_1m_db: 40.0, fading_db: 0.0 },
  }
}

// The same, with only the slow rate.
pub fn slow_row(places: [Int], take traffic: List<Traffic>) -> Scenario {
  Scenario { ..in_a_row(places, traffic), rates: [slow] }
}

// A flow whose sender always has a frame.
pub fn flood(from: Int, to: Int) -> Traffic { Traffic { from: "{from}", to: "{to}" } }

// Two stations with these walls between them. The 10 m alone take 46.7 + 30 dB.
pub fn behind_walls(losses_db: [F64]) -> Scenario {
  walls = losses_db.map(loss_db => {
    Wall { from: Point { x: 0.5, y: -1.0 }, to: Point { x: 0.5, y: 1.0 }, loss_db }
  })

  Scenario { ..in_a_row([0, 10], [flood(0, 1)]), walls, radio: Radio { fading_db: 0.0 } }
}

pub fn point(x: Int, y: Int) -> Point { Point { x: F64(x), y: F64(y) } }
pub fn wall(from: Point, to: Point, loss_db: F64 = 1.0) -> Wall { Wall { from, to, loss_db } }

// The levels between 0 dBm stations at these places.
pub fn links_among(places: [Point], walls: [Wall], radio: Radio) -> Links {
  stations = places.map(place => Station { name: "", x: place.x, y: place.y, power_dbm: 0.0 })
  Links(Scenario { stations, walls: copy walls, traffic: [], rates: [], radio })
}
