import ./rooms { links_among, point, wall }
import ./scenario { Radio }

fn room(corners: [Point]) -> List<Wall> {
  List.filled_by(corners.size, i => wall(corners[i], corners[(i + 1) % corners.size]))
}

// How many walls there are between each two of these places.
fn wall_counts(places: [Point], walls: [Wall]) -> List<List<Int>> {
  links = links_among(places, walls, Radio { loss_at_1m_db: 0.0, loss_exponent: 0.0 })
  List.filled_by(places.size, a => List.filled_by(places.size, b => {
    (-links.mean_level(a, b)).to_int() else panic("each wall takes 1 dB")
  }))
}

fn walls_between(a: Point, b: Point, walls: [Wall]) -> Int { wall_counts([a, b], walls)[0][1] }

test "only the walls between two stations count" {
  walls = [
    wall(point(2, -1), point(2, 1)),
    wall(point(3, 4), point(7, -4)),
    wall(point(4, 1), point(4, 9)),     // beside the path
    wall(point(11, -1), point(11, 1)),  // behind a station
    wall(point(1, 0), point(9, 0)),     // along the path
  ]

  expect walls_between(point(0, 0), point(10, 0), walls) == 2
}

test "a station that's exactly on a wall is on its right" {
  northward = [wall(point(0, -5), point(0, 5))]
  expect walls_between(point(0, 0), point(10, 0), northward) == 0
  expect walls_between(point(0, 0), point(-10, 0), northward) == 1
}

test "a path through the joint of a wall crosses it once" {
  joint = point(5, 0)
  upper = each(wall(joint, point(5, 3)), wall(point(5, 3), joint))
  lower = each(wall(joint, point(5, -3)), wall(point(7, -3), joint))
  expect walls_between(point(0, 0), point(10, 0), [upper, lower]) == 1
}

// These go clockwise, so the right side of each wall is the inside.
fn square() -> List<Point> { [point(0, 0), point(0, 10), point(10, 10), point(10, 0)] }

test "a router in the corner of a room has a wall between it and the outside" {
  corner = square()[each(0..4)]
  outside = each(point(15, 5), point(5, 15), point(-5, 5), point(5, -5))
  expect walls_between(corner, outside, room(square())) == 1
  expect walls_between(corner, point(5, 5), room(square())) == 0
}

test "a partition separates two stations that hang on the same outer wall" {
  y = each(0, 10)
  walls = room(square()) + [wall(point(5, 0), point(5, 10))]
  expect walls_between(point(2, y), point(8, y), walls) == 1
}

test "a station that's on a slanted wall is on its right, at decimal positions too" {
  tenths = each(1..40)
  place = Point { x: F64(tenths) / 10.0, y: F64(40 - tenths) / 10.0 }
  expect walls_between(place, point(0, 0), [wall(point(0, 4), point(4, 0))]) == 0
}

test "a wall that's in line with two stations, but beyond them, isn't between them" {
  beyond = wall(Point { x: 3.5, y: 6.5 }, Point { x: 8.4, y: 1.6 })
  expect walls_between(Point { x: 0.1, y: 9.9 }, Point { x: 2.8, y: 7.2 }, [beyond]) == 0
}

// On so small a grid, many stations are on walls and in corners, and many paths touch them.
type Grid = Int where -2 <= it <= 2

test "the loss is the same in both directions" (xs: [Grid; 4], ys: [Grid; 4]) {
  (a, b) = (point(xs[0], ys[0]), point(xs[1], ys[1]))
  walls = [wall(point(xs[2], ys[2]), point(xs[3], ys[3]))]
  expect links_among([a, b], walls, Radio {}).mean_level(0, 1)
    == links_among([b, a], walls, Radio {}).mean_level(0, 1)
}

fn grid() -> List<(Int, Int)> { List.filled_by(49, i => (i % 7 - 3, i / 7 - 3)) }

// Checks the number of walls between each two places on the grid.
fn check_grid(walls: [Wall], is_right: fn((Int, Int), (Int, Int), Int) -> Bool) {
  places = grid()
  counts = wall_counts(places.map(((x, y)) => point(x, y)), walls)
  for i, a in places {
    for j, b in places { expect is_right(a, b, counts[i][j]) }
  }
}

// A wall that runs right across the floor, and is drawn in two pieces.
data Divider { at: Grid, joint: Grid, runs_east: Bool, is_reversed: Bool }

fn Divider.pieces(self) -> List<Wall> {
  steps: List<Int> = if @is_reversed { [9, @joint, -9] } else { [-9, @joint, 9] }
  points = steps.map(step => if @runs_east { point(step, @at) } else { point(@at, step) })
  [wall(points[0], points[1]), wall(points[1], points[2])]
}

fn Divider.has_on_its_left(self, place: (Int, Int)) -> Bool {
  leftward = if @runs_east { place.1 - @at } else { @at - place.0 }
  if @is_reversed { leftward < 0 } else { leftward > 0 }
}

test "a path crosses exactly the walls that have its stations on different sides" (
  drawn: [Divider; 4],
) {
  // Of two that are in the same place, the first decides which side a station is on.
  deciders = drawn.map(divider => {
    drawn.first_where(other => other.at == divider.at and other.runs_east == divider.runs_east)
      else divider
  })

  check_grid(drawn.flat_map(divider => divider.pieces()), (a, b, count) => {
    count == deciders.count(divider => divider.has_on_its_left(a) != divider.has_on_its_left(b))
  })
}

// This is positive if the way from a through b to c turns left.
fn turn(a: (Int, Int), b: (Int, Int), c: (Int, Int)) -> Int {
  (b.0 - a.0) * (c.1 - b.1) - (b.1 - a.1) * (c.0 - b.0)
}

data Piece { from: (Int, Int), to: (Int, Int) }

fn Piece.wall(self, loss_db: F64) -> Wall {
  Wall { from: point(@from.0, @from.1), to: point(@to.0, @to.1), loss_db }
}

fn Piece.has(self, place: (Int, Int)) -> Bool {
  turn(@from, @to, place) == 0 and (@from <= place <= @to or @to <= place <= @from)
}

fn magnified(place: (Int, Int), east: Int, north: Int) -> (Int, Int) {
  (10_000 * place.0 + east, 10_000 * place.1 + north)
}

// Whether this path crosses a wall, once it's shifted a little north and far less west.
fn Piece.crosses_when_shifted(self, other: Piece) -> Bool {
  (a, b) = (magnified(@from, -1, 100), magnified(@to, -1, 100))
  (c, d) = (magnified(other.from, 0, 0), magnified(other.to, 0, 0))
  turn(a, b, c).sign() * turn(a, b, d).sign() < 0
    and turn(c, d, a).sign() * turn(c, d, b).sign() < 0
}

test "a path passes north or else west of a wall's end, whatever its stations hang on" (
  xs: [Grid; 10],
  ys: [Grid; 10],
) {
  pieces = List.filled_by(5, i => Piece { from: (xs[i], ys[i]), to: (xs[i + 5], ys[i + 5]) })
  (solid, mounts) = (pieces[0], pieces[1..])
  check_grid([solid.wall(1.0)] + mounts.map(mount => mount.wall(0.0)), (a, b, count) => {
    path = Piece { from: a, to: b }
    if count == Int(path.crosses_when_shifted(solid)) { return true }

    // Only these go by the side of its wall that a station is on.
    solid.has(a) or solid.has(b) or mounts.any(mount => {
      (mount.has(a) or mount.has(b)) and grid().count(at => mount.has(at) and path.has(at)) > 1
    })
  })
}

test "a path along a wall that a station is on stays on that station's side of it" {
  mount = Piece { from: (each(-5, 0), 0), to: (each(2, 10, 15), 0) }
  stub = Piece { from: (5, 0), to: (5, each(-5, 5)) }
  expect walls_between(point(0, 0), point(10, 0), [mount.wall(0.0), stub.wall(1.0)])
    == Int(stub.to.1 < 0)
}

test "a wall that's nearly in line with a path has no gap where the path meets its joint" {
  mount = Piece { from: (-1, 0), to: (1, 0) }
  mounted = each(mount, Piece { from: mount.to, to: mount.from }).wall(0.0)
  (joint, bend) = (point(3, 1), Point { x: 5.0, y: each(1.6666666, 1.6666667) })
  y = each(-9, 9)
  walls = [mounted, wall(point(3, y), joint), wall(joint, bend), wall(bend, point(5, -y))]
  expect walls_between(point(0, 0), point(9, 3), walls) % 2 == 1
}

test "a room with slanted walls has no gaps" (xs: [Grid; 3], ys: [Grid; 3]) {
  corners: List<(Int, Int)> = List.filled_by(3, i => (Int(xs[i]), Int(ys[i])))
  winding = turn(corners[0], corners[1], corners[2])
  if winding == 0 { return }

  check_grid(room(corners.map(((x, y)) => point(x, y))), (a, b, count) => {
    // If the walls go counterclockwise, a station that's on one is outside.
    inside = [a, b].count(place => [0, 1, 2].all(i => {
      (turn(corners[i], corners[(i + 1) % 3], place) > 0) == (winding > 0)
    }))

    if inside == 0 { count is 0 | 2 } else { count == 2 - inside }
  })
}

test "a station is on just one side of a closed wall, however that's drawn" (
  xs: [Grid; 5],
  ys: [Grid; 5],
  is_reversed: [Bool; 5],
) {
  loop_of_walls = room(List.filled_by(5, i => point(xs[i], ys[i])))
  walls = List
    .filled_by(5, i => {
      piece = loop_of_walls[i]
      if is_reversed[i] { wall(piece.to, piece.from) } else { piece }
    })
    .filter(piece => piece.from != piece.to)

  // The first place is outside, so any other is inside if it's an odd number of walls away.
  counts = wall_counts(grid().map(((x, y)) => point(x, y)), walls)
  for a, row in counts {
    for b, count in row { expect count % 2 == (counts[0][a] + counts[0][b]) % 2 }
  }
}

type Offset = Int where -999_000_000 <= it <= 999_000_000
type Spacing = Int where 100 <= it <= 5000

test "a plan has the same walls between its stations if it's moved and scaled" (
  xs: [Grid; 4],
  ys: [Grid; 4],
  east_mm: Offset,
  north_mm: Offset,
  spacing_mm: Spacing,
) {
  places = grid().map(((x, y)) => point(x, y))
  corners = List.filled_by(4, i => point(xs[i], ys[i]))
  [moved_places, moved_corners] = [places, corners].map(points => points.map(at => Point {
    x: (F64(east_mm) + F64(spacing_mm) * at.x) / 1000.0,
    y: (F64(north_mm) + F64(spacing_mm) * at.y) / 1000.0,
  })) else panic("there are two")

  expect wall_counts(moved_places, room(moved_corners)) == wall_counts(places, room(corners))
}

test "a room can reach the ends of the range of positions" {
  corners = square().map(at => Point { x: at.x * 200_000.0 - 1e6, y: at.y * 200_000.0 - 1e6 })
  expect walls_between(corners[0], corners[2], room(corners)) == 0
  expect walls_between(corners[0], corners[2], room(corners.reversed())) == 2
}
