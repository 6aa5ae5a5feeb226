// Which walls lie between two stations. Positions are in whole nanometers here, so that whether a
// point is on a line never depends on rounding.
import ./scenario { Meters, Point, Scenario, Wall }

// How far a station is moved to get it off a wall.
const nudge_nanometers = 1000.0

type Nanometers = Int where -2_000_000_000_000_000 <= it <= 2_000_000_000_000_000
data Spot { x: Nanometers, y: Nanometers }
data Line { from: Spot, to: Spot }

Spot is Ordered  // from west to east, and then from south to north

// Where a station is on paper, the walls that it's on, and where it is once it's moved off them.
data Place { drawn: Spot, touching: List<Line>, moved: Spot }

pub type FloorPlan {
  walls: List<(Line, F64)>,  // each with its loss
  places: List<Place>,       // by station
}

pub fn FloorPlan.new(scenario: Scenario) -> FloorPlan {
  walls = scenario.walls.map(wall => (Line(wall), F64(wall.loss_db)))
  lines = walls.map(wall => wall.0)
  places = scenario.stations.map(station => {
    drawn = Spot(station.x, station.y)
    touching = lines.filter(wall => wall.has(drawn))
    Place { drawn, moved: drawn.moved_off(touching), touching }
  })

  FloorPlan { walls, places }
}

// What a signal loses in the walls between two stations.
pub fn FloorPlan.loss_db(self, first: Int, second: Int) -> F64 {
  (a, b) = (@places[first], @places[second])
  path = if b.drawn < a.drawn { SignalPath(b, a) } else { SignalPath(a, b) }
  var total_db = 0.0
  for (wall, loss_db) in @walls {
    if path.crosses(wall) { total_db += loss_db }
  }

  total_db
}

// The way between two stations. It always starts at the one that's further west on paper, or else
// south, so its left is north or west whoever is sending.
data SignalPath {
  line: Line,    // between the stations, once they're off their walls
  drawn: Line?,  // the line on paper, if it differs and says which ends of walls the path meets
  bounds: Bounds,
}

// Every pair of stations makes one, and a call would add 4% to setting up a large floor.
inline fn SignalPath.new(first: Place, second: Place) -> SignalPath {
  line = Line { from: first.moved, to: second.moved }
  drawn = Line { from: first.drawn, to: second.drawn }

  // Moving a station mustn't change which side of a wall's end its path passes. But a path along
  // the station's own wall has to keep to the side that it was moved to.
  is_along_wall = first.touching.any(wall => drawn.runs_along(wall))
    or second.touching.any(wall => drawn.runs_along(wall))
  SignalPath {
    line,
    drawn: if line == drawn or is_along_wall { none } else { drawn },
    bounds: line.bounds().joined(drawn.bounds()),
  }
}

fn SignalPath.crosses(self, wall: Line) -> Bool {
  // Most walls are nowhere near a path, which is much quicker to tell.
  if not @bounds.touches(wall.bounds()) { return false }
  if @meets(wall.from) or @meets(wall.to) {
    @has_on_left(wall.from) != @has_on_left(wall.to)
  } else {
    @line.crosses(wall)
  }
}

fn SignalPath.meets(self, end: Spot) -> Bool { @drawn is some(drawn) and drawn.passes_through(end) }

// An end that it meets on paper is on its right, wherever the stations were moved to.
fn SignalPath.has_on_left(self, end: Spot) -> Bool { not @meets(end) and @line.leftness(end) > 0 }

fn Spot.new(x: Meters, y: Meters) -> Spot { Spot { x: nanometers(x), y: nanometers(y) } }
fn nanometers(meters: Meters) -> Int { nearest(meters * 1e9) }
fn nearest(number: F64) -> Int { number.round().to_int() else panic("positions have a range") }

// Moves a spot to the right of the walls that it's on, so that it's in one room for all of its
// paths. If it can't be on the right of them all, the earlier walls decide.
fn Spot.moved_off(self, touching: [Line]) -> Spot {
  // Whichever corner it belongs in lies between two of these walls.
  var choices = touching.flat_map(a => touching.filter_map(b => @moved_right_of(a, b)))
  for wall in touching {
    on_right = choices.filter(choice => wall.leftness(choice) < 0)
    if not on_right.is_empty() { choices = on_right }
  }

  choices.first() else self
}

// This is none if the walls go in opposite directions.
fn Spot.moved_right_of(self, first: Line, second: Line) -> Spot? {
  (a, b) = (first.heading(), second.heading())
  (east, north) = (a.0 + b.0, a.1 + b.1)
  length = east.hypot(north)
  if length < 1e-9 { return none }
  Spot {
    x: @x + nearest(nudge_nanometers * north / length),
    y: @y - nearest(nudge_nanometers * east / length),
  }
}

fn Line.new(wall: Wall) -> Line {
  Line { from: Spot(wall.from.x, wall.from.y), to: Spot(wall.to.x, wall.to.y) }
}

// How far east and north a step of 1 along it goes.
fn Line.heading(self) -> (F64, F64) {
  (east, north) = (F64(@to.x - @from.x), F64(@to.y - @from.y))
  (east / east.hypot(north), north / east.hypot(north))
}

// A line with no length has no sides, and nothing is on it.
fn Line.has(self, spot: Spot) -> Bool {
  @from != @to
    and @bounds().touches(Line { from: spot, to: spot }.bounds())
    and @leftness(spot) == 0
}

// The same line, drawn so that its left is north, or west if it runs due north.
fn Line.eastward(self) -> Line { Line { from: min(@from, @to), to: max(@from, @to) } }

// Whether the spot is on this eastward line, and between its ends.
fn Line.passes_through(self, spot: Spot) -> Bool { @leftness(spot) == 0 and @from < spot < @to }

// Whether the two share more than a point.
fn Line.runs_along(self, other: Line) -> Bool {
  (a, b) = (@eastward(), other.eastward())
  a.leftness(b.from) == 0 and a.leftness(b.to) == 0 and max(a.from, b.from) < min(a.to, b.to)
}

// This line passes north of an end that's on it, or else west.
fn Line.crosses(self, other: Line) -> Bool { @eastward().parts(other) and other.parts(self) }

// Whether the other's ends are on different sides of this line. An end that's on the line counts as
// being on its right. So a path through the joint of two pieces of a wall crosses just one of them.
fn Line.parts(self, other: Line) -> Bool {
  (@leftness(other.from) > 0) != (@leftness(other.to) > 0)
}

// This is positive if the spot is to the left of the line, and negative if it's to the right.
fn Line.leftness(self, spot: Spot) -> i128 {
  i128(@to.x - @from.x) * (spot.y - @from.y) - i128(@to.y - @from.y) * (spot.x - @from.x)
}

// An upright rectangle.
data Bounds { west: Nanometers, east: Nanometers, south: Nanometers, north: Nanometers }

fn Line.bounds(self) -> Bounds {
  Bounds {
    west: min(@from.x, @to.x),
    east: max(@from.x, @to.x),
    south: min(@from.y, @to.y),
    north: max(@from.y, @to.y),
  }
}

fn Bounds.joined(self, other: Bounds) -> Bounds {
  Bounds {
    west: min(@west, other.west),
    east: max(@east, other.east),
    south: min(@south, other.south),
    north: max(@north, other.north),
  }
}

fn Bounds.touches(self, other: Bounds) -> Bool {
  @west <= other.east and other.west <= @east and @south <= other.north and other.south <= @north
}
