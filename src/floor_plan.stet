// Which walls lie between two stations. Positions are in whole nanometers here, so that whether a
// point is on a line never depends on rounding.
import ./scenario { Meters, Point, Scenario, Wall }

// How far a station is moved to get it off a wall.
const nudge_nanometers = 1000.0

type Nanometers = Int where -2_000_000_000_000_000 <= it <= 2_000_000_000_000_000
data Spot { x: Nanometers, y: Nanometers }
data Line { from: Spot, to: Spot }

Spot is Ordered  // from west to east, and then from south to north

// Where a station is on paper, the walls that it's on, and where it is once it's moved off them.
data Place { drawn: Spot, touching: List<Line>, moved: Spot }

pub type FloorPlan {
  walls: List<(Line, F64)>,  // each with its loss
  places: List<Place>,       // by station
}

pub fn FloorPlan.new(scenario: Scenario) -> FloorPlan {
  walls = scenario.walls.map(wall => (Line(wall), F64(wall.loss_db)))
  lines = walls.map(wall => wall.0)
  places = scenario.stations.map(station => {
    drawn = Spot(station.x, station.y)
    touching = lines.filter(wall => wall.has(drawn))
    Place { drawn, moved: drawn.moved_off(touching), touching }
  })

  FloorPlan { walls, places }
}

// What a signal loses in the walls between two stations.
pub fn FloorPlan.loss_db(self, first: Int, second: Int) -> F64 {
  // Which side of the path is its left mustn't depend on who's sending.
  (a, b) = (@places[first], @places[second])
  if b.drawn < a.drawn { return @loss_db(second, first) }
  drawn = Line { from: a.drawn, to: b.drawn }
  moved = Line { from: a.moved, to: b.moved }
  path = moved.eastward()
  if moved == drawn or (a.touching + b.touching).any(wall => drawn.runs_along(wall)) {
    return @loss_in(wall => path.crosses(wall))
  }

  // An end that the path meets on paper is on its right, wherever the stations were moved to.
  @loss_in(wall => {
    if drawn.is_near(wall) {
      if drawn.passes_through(wall.from) {
        return not drawn.passes_through(wall.to) and moved.leftness(wall.to) > 0
      }

      if drawn.passes_through(wall.to) { return moved.leftness(wall.from) > 0 }
    }

    path.crosses(wall)
  })
}

fn FloorPlan.loss_in(self, is_crossed: fn(Line) -> Bool) -> F64 {
  var total_db = 0.0
  for (line, loss_db) in @walls {
    if is_crossed(line) { total_db += loss_db }
  }

  total_db
}

fn Spot.new(x: Meters, y: Meters) -> Spot { Spot { x: nanometers(x), y: nanometers(y) } }
fn nanometers(meters: Meters) -> Int { nearest(meters * 1e9) }
fn nearest(number: F64) -> Int { number.round().to_int() else panic("positions have a range") }

// Moves a spot to the right of the walls that it's on, so that it's in one room for all of its
// paths. If it can't be on the right of them all, the earlier walls decide.
fn Spot.moved_off(self, touching: [Line]) -> Spot {
  // Whichever corner it belongs in lies between two of these walls.
  var choices = touching.flat_map(a => touching.filter_map(b => @moved_right_of(a, b)))
  for wall in touching {
    on_right = choices.filter(choice => wall.leftness(choice) < 0)
    if not on_right.is_empty() { choices = on_right }
  }

  choices.first() else self
}

// This is none if the walls go in opposite directions.
fn Spot.moved_right_of(self, first: Line, second: Line) -> Spot? {
  (a, b) = (first.heading(), second.heading())
  (east, north) = (a.0 + b.0, a.1 + b.1)
  length = east.hypot(north)
  if length < 1e-9 { return none }
  Spot {
    x: @x + nearest(nudge_nanometers * north / length),
    y: @y - nearest(nudge_nanometers * east / length),
  }
}

fn Line.new(wall: Wall) -> Line {
  Line { from: Spot(wall.from.x, wall.from.y), to: Spot(wall.to.x, wall.to.y) }
}

// How far east and north a step of 1 along it goes.
fn Line.heading(self) -> (F64, F64) {
  (east, north) = (F64(@to.x - @from.x), F64(@to.y - @from.y))
  (east / east.hypot(north), north / east.hypot(north))
}

// A line with no length has no sides, and nothing is on it.
fn Line.has(self, spot: Spot) -> Bool {
  @from != @to and @is_near(Line { from: spot, to: spot }) and @leftness(spot) == 0
}

// The same line, drawn so that its left is north, or west if it runs due north.
fn Line.eastward(self) -> Line { Line { from: min(@from, @to), to: max(@from, @to) } }

// Whether the spot is on this eastward line, and between its ends.
fn Line.passes_through(self, spot: Spot) -> Bool { @leftness(spot) == 0 and @from < spot < @to }

// Whether the two share more than a point.
fn Line.runs_along(self, other: Line) -> Bool {
  (a, b) = (@eastward(), other.eastward())
  a.leftness(b.from) == 0 and a.leftness(b.to) == 0 and max(a.from, b.from) < min(a.to, b.to)
}

// Most walls are nowhere near a path, which is much quicker to tell.
fn Line.crosses(self, other: Line) -> Bool {
  @is_near(other) and @parts(other) and other.parts(self)
}

// Whether the upright rectangles around the two lines touch.
fn Line.is_near(self, other: Line) -> Bool {
  min(@from.x, @to.x) <= max(other.from.x, other.to.x)
    and min(other.from.x, other.to.x) <= max(@from.x, @to.x)
    and min(@from.y, @to.y) <= max(other.from.y, other.to.y)
    and min(other.from.y, other.to.y) <= max(@from.y, @to.y)
}

// Whether the other's ends are on different sides of this line. An end that's on the line counts as
// being on its right. So a path through the joint of two pieces of a wall crosses just one of them.
fn Line.parts(self, other: Line) -> Bool {
  (@leftness(other.from) > 0) != (@leftness(other.to) > 0)
}

// This is positive if the spot is to the left of the line, and negative if it's to the right.
fn Line.leftness(self, spot: Spot) -> i128 {
  i128(@to.x - @from.x) * (spot.y - @from.y) - i128(@to.y - @from.y) * (spot.x - @from.x)
}
