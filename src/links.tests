import ./rooms { in_a_row }
import ./scenario { Point, Station, Wall }

fn point(x: Int, y: Int) -> Point { Point { x: F64(x), y: F64(y) } }
fn wall(from: Point, to: Point) -> Wall { Wall { from, to, loss_db: 5.0 } }

fn path_loss_db(a: Point, b: Point, walls: [Wall], model: Radio) -> F64 {
  stations = [a, b].map(place => Station { name: "", x: place.x, y: place.y, power_dbm: 0.0 })
  scenario = Scenario { stations, walls: copy walls, traffic: [], rates: [], radio: model }
  -Links(scenario).mean_level(0, 1)
}

const radio = Radio { loss_at_1m_db: 40.0, loss_exponent: 3.0 }

test "the loss grows with distance, from one meter on" {
  expect path_loss_db(point(0, 0), point(0, 0), [], radio) == 40.0
  expect path_loss_db(point(0, 0), point(6, 8), [], radio) == 70.0
  expect path_loss_db(point(0, 0), point(-100, 0), [], radio) == 100.0
}

test "only the walls between two stations count" {
  walls = [
    wall(point(2, -1), point(2, 1)),
    wall(point(3, 4), point(7, -4)),
    wall(point(4, 1), point(4, 9)),     // beside the path
    wall(point(11, -1), point(11, 1)),  // behind a station
    wall(point(1, 0), point(9, 0)),     // along the path
  ]

  expect path_loss_db(point(0, 0), point(10, 0), walls, radio) == 80.0
}

test "the radio sets the exponent, and each wall has its own loss" {
  walls = [
    wall(point(2, -1), point(2, 1)),
    Wall { ..wall(point(4, -1), point(4, 1)), loss_db: 12.0 },
  ]
  free_space = Radio { loss_at_1m_db: 30.0, loss_exponent: 2.0 }
  expect path_loss_db(point(0, 0), point(10, 0), walls, free_space) == 30.0 + 20.0 + 5.0 + 12.0
}

test "a station that's exactly on a wall is on its right" {
  northward = [wall(point(0, -5), point(0, 5))]
  expect path_loss_db(point(0, 0), point(10, 0), northward, radio) == 70.0
  expect path_loss_db(point(0, 0), point(-10, 0), northward, radio) == 75.0
}

test "a path through the joint of a wall crosses it once" {
  joint = point(5, 0)
  upper = each(wall(joint, point(5, 3)), wall(point(5, 3), joint))
  lower = each(wall(joint, point(5, -3)), wall(point(7, -3), joint))
  expect path_loss_db(point(0, 0), point(10, 0), [upper, lower], radio) == 75.0
}

type Grid = Int where -2 <= it <= 2

test "the loss is the same in both directions" (xs: [Grid; 4], ys: [Grid; 4]) {
  (a, b) = (point(xs[0], ys[0]), point(xs[1], ys[1]))
  walls = [wall(point(xs[2], ys[2]), point(xs[3], ys[3]))]
  expect path_loss_db(a, b, walls, radio) == path_loss_db(b, a, walls, radio)
}

test "a level is the sender's power less the loss" {
  stations: List<Station> = [
    Station { name: "loud", x: 0.0, y: 0.0, power_dbm: 20.0 },
    Station { name: "quiet", x: 10.0, y: 0.0, power_dbm: 5.0 },
  ]

  links = Links(Scenario { stations, traffic: [], rates: [], radio })
  expect (links.mean_level(0, 1), links.mean_level(1, 0)) == (-50.0, -65.0)
  expect milliwatts(-30.0).is_near(0.001, 1e-15)
}

fn fading_links(seed: Int) -> Links {
  var scenario = in_a_row([0, 10, -10])
  scenario.seed = seed
  scenario.radio = Radio { ..radio, fading_db: 4.0, fading_ms: 2 }
  Links(scenario)
}

test "a fade lasts for its period, and belongs to one pair of stations in both directions" {
  links = fading_links(1)
  level = links.level(0, 1, 2000)
  expect links.level(0, 1, 3999) == level and links.level(1, 0, 2000) == level
  expect links.level(0, 1, 1999) != level and links.level(0, 1, 4000) != level
  expect links.level(0, 2, 2000) != level and fading_links(2).level(0, 1, 2000) != level
}

test "two times are in the same period exactly if their levels are the same" {
  links = each(fading_links(1), Links(in_a_row([0, 10])))
  time = each(1999, 2000, 3999, 4000)
  expect (links.period(2500) == links.period(time))
    == (links.level(0, 1, time) == links.level(0, 1, 2500))
}

test "no two pairs share their fades" {
  var scenario = in_a_row(List.filled(8, 0))
  scenario.radio.fading_db = 4.0
  links = Links(scenario)
  var levels = Set<u64>()
  for from in 0..8 {
    for to in 0..from { levels.add(links.level(from, to, 0).bits()) }
  }

  expect levels.size == 28
}

test "fades have the given spread, and are independent" {
  links = fading_links(1)
  fades = List.filled_by(
    10_000,
    i => (links.level(0, 1, 2000 * i) + 55.0, links.level(0, 2, 2000 * i) + 55.0),
  )
  expect (fades.sum(fade => fade.0) / 10_000.0).is_near(0.0, 0.15)
  expect (fades.sum(fade => fade.0 * fade.0) / 10_000.0).sqrt().is_near(4.0, 0.1)
  expect (fades.sum(fade => fade.0 * fade.1) / 10_000.0).is_near(0.0, 0.6)
}
