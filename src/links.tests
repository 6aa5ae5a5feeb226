import ./rooms { in_a_row, links_among, point, wall }
import ./scenario { Point, Station, Wall }

fn path_loss_db(a: Point, b: Point, walls: [Wall], model: Radio) -> F64 {
  -links_among([a, b], walls, model).mean_level(0, 1)
}

const radio = Radio { loss_at_1m_db: 40.0, loss_exponent: 3.0 }

test "the loss grows with distance, from one meter on" {
  expect path_loss_db(point(0, 0), point(0, 0), [], radio) == 40.0
  expect path_loss_db(point(0, 0), point(6, 8), [], radio) == 70.0
  expect path_loss_db(point(0, 0), point(-100, 0), [], radio) == 100.0
}

test "the radio sets the exponent, and each wall has its own loss" {
  walls = [wall(point(2, -1), point(2, 1), 5.0), wall(point(4, -1), point(4, 1), 12.0)]
  free_space = Radio { loss_at_1m_db: 30.0, loss_exponent: 2.0 }
  expect path_loss_db(point(0, 0), point(10, 0), walls, free_space) == 30.0 + 20.0 + 5.0 + 12.0
}

test "a level is the sender's power less the loss" {
  stations: List<Station> = [
    Station { name: "loud", x: 0.0, y: 0.0, power_dbm: 20.0 },
    Station { name: "quiet", x: 10.0, y: 0.0, power_dbm: 5.0 },
  ]

  links = Links(Scenario { stations, traffic: [], rates: [], radio })
  expect (links.mean_level(0, 1), links.mean_level(1, 0)) == (-50.0, -65.0)
  expect milliwatts(-30.0).is_near(0.001, 1e-15)
}

fn fading_links(seed: Int) -> Links {
  var scenario = in_a_row([0, 10, -10])
  scenario.seed = seed
  scenario.radio = Radio { ..radio, fading_db: 4.0, fading_ms: 2 }
  Links(scenario)
}

test "a fade lasts for its period, and belongs to one pair of stations in both directions" {
  links = fading_links(1)
  level = links.level(0, 1, 2000)
  expect links.level(0, 1, 3999) == level and links.level(1, 0, 2000) == level
  expect links.level(0, 1, 1999) != level and links.level(0, 1, 4000) != level
  expect links.level(0, 2, 2000) != level and fading_links(2).level(0, 1, 2000) != level
}

test "two times are in the same period exactly if their levels are the same" {
  links = each(fading_links(1), Links(in_a_row([0, 10])))
  time = each(1999, 2000, 3999, 4000)
  expect (links.period(2500) == links.period(time))
    == (links.level(0, 1, time) == links.level(0, 1, 2500))
}

test "no two pairs share their fades" {
  var scenario = in_a_row(List.filled(8, 0))
  scenario.radio.fading_db = 4.0
  links = Links(scenario)
  var levels = Set<u64>()
  for from in 0..8 {
    for to in 0..from { levels.add(links.level(from, to, 0).bits()) }
  }

  expect levels.size == 28
}

test "fades have the given spread, and are independent" {
  links = fading_links(1)
  fades = List.filled_by(
    10_000,
    i => (links.level(0, 1, 2000 * i) + 55.0, links.level(0, 2, 2000 * i) + 55.0),
  )
  expect (fades.sum(fade => fade.0) / 10_000.0).is_near(0.0, 0.15)
  expect (fades.sum(fade => fade.0 * fade.0) / 10_000.0).sqrt().is_near(4.0, 0.1)
  expect (fades.sum(fade => fade.0 * fade.1) / 10_000.0).is_near(0.0, 0.6)
}
