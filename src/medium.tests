fn origin(station: Int) -> Origin { Origin { station, start: 0 } }

// A signal for station 0, which is the only one that listens in these tests.
fn signal(station: Int, power: Power, bearable_mw: F64 = 10.0) -> Signal {
  Signal { origin: origin(station), to: 0, power_mw: Frozen.of([power]), bearable_mw }
}

// What becomes of station 1's signal, with interferers numbered from 2.
fn reception_among(powers: [Power]) -> Reception {
  var medium = Medium(1, 128.0)
  medium.begin(signal(1, 100.0))
  for i, power in powers { medium.begin(signal(i + 2, power)) }
  medium.finish(origin(1))
}

test "interference adds up" {
  expect reception_among([6.0]) == :decoded
  expect reception_among([6.0, 4.0]) == :decoded
  expect reception_among([6.0, 5.0]) == :collided([origin(2), origin(3)])
}

test "a faint signal isn't blamed beside strong ones" {
  expect reception_among([0.1, 50.0, 20.0]) == :collided([origin(3), origin(4)])
}

test "interferers that only add up to what's bearable need one more to share the blame" {
  expect reception_among([6.0, 4.0, 1.0, 0.5]) == :collided([origin(2), origin(3), origin(4)])
}

type Strength = Int where 1 <= it <= 6

test "whether an interferer is blamed depends on its strength, and not its place" (
  strengths: [Strength; 6],
) {
  :collided(culprits) = reception_among(strengths.map(it => F64(it))) else {
    expect strengths.sum(it => Int(it)) <= 10
    return
  }

  for i, strength in strengths {
    for j, other in strengths {
      if other >= strength and culprits.has(origin(i + 2)) { expect culprits.has(origin(j + 2)) }
    }
  }
}

test "a station can't receive while it sends" {
  expect reception_among([F64.infinity()]) == :collided([origin(2)])
}

test "interferers that take turns don't add up" {
  var medium = Medium(1, 128.0)
  medium.begin(signal(1, 100.0))
  medium.begin(signal(2, 6.0))
  expect medium.sensed == [whole / 128 * 106]
  _ = medium.finish(origin(2))
  medium.begin(signal(3, 6.0))
  expect medium.finish(origin(1)) == :decoded
}

test "a frame stays spoiled after the interferer has gone" {
  var medium = Medium(1, 128.0)
  medium.begin(signal(2, 11.0))
  medium.begin(signal(1, 100.0))
  _ = medium.finish(origin(2))
  expect medium.finish(origin(1)) == :collided([origin(2)])
}

test "a signal that the noise would have drowned anyway isn't a collision" {
  var medium = Medium(1, 128.0)
  medium.begin(signal(1, 1.0, bearable_mw: -0.5))
  medium.begin(signal(2, 50.0))
  expect medium.finish(origin(1)) == :too_weak
}

test "faint signals are blamed once they drown a frame without the strong one that hid them" {
  var medium = Medium(1, 128.0)
  medium.begin(signal(1, 100.0))
  for (station, power) in [(2, 50.0), (3, 6.0), (4, 5.0)] {
    medium.begin(signal(station, power))
    medium.judge()
  }

  // That's only judged when another signal begins, however faint.
  _ = medium.finish(origin(2))
  has_begun = each(false, true)
  if has_begun { medium.begin(signal(5, 0.001)) }
  expect medium.finish(origin(1))
    == :collided(if has_begun { [origin(2), origin(3), origin(4)] } else { [origin(2)] })
}
