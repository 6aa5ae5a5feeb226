// Which walls lie between two stations.
import ./links { Links }
import ./scenario { Point, Radio, Scenario, Station, Wall }

fn point(x: Int, y: Int) -> Point { Point { x: F64(x), y: F64(y) } }
fn wall(from: Point, to: Point) -> Wall { Wall { from, to, loss_db: 1.0 } }

fn room(corners: [Point]) -> List<Wall> {
  List.filled_by(corners.size, i => wall(corners[i], corners[(i + 1) % corners.size]))
}

// How many walls there are between each two of these places.
fn wall_counts(places: [Point], walls: [Wall]) -> List<List<Int>> {
  links = Links(Scenario {
    stations: places.map(place => Station { name: "", x: place.x, y: place.y, power_dbm: 0.0 }),
    walls: copy walls,
    traffic: [],
    rates: [],
    radio: Radio { loss_at_1m_db: 0.0, loss_exponent: 0.0 },
  })

  List.filled_by(places.size, a => List.filled_by(places.size, b => {
    (-links.mean_level(a, b)).to_int() else panic("each wall takes 1 dB")
  }))
}

fn walls_between(a: Point, b: Point, walls: [Wall]) -> Int { wall_counts([a, b], walls)[0][1] }

// These go clockwise, so the right side of each wall is the inside.
fn square() -> List<Point> { [point(0, 0), point(0, 10), point(10, 10), point(10, 0)] }

test "a router in the corner of a room has a wall between it and the outside" {
  corner = square()[each(0..4)]
  outside = each(point(15, 5), point(5, 15), point(-5, 5), point(5, -5))
  expect walls_between(corner, outside, room(square())) == 1
  expect walls_between(corner, point(5, 5), room(square())) == 0
}

test "a partition separates two stations that hang on the same outer wall" {
  y = each(0, 10)
  walls = room(square()) + [wall(point(5, 0), point(5, 10))]
  expect walls_between(point(2, y), point(8, y), walls) == 1
}
