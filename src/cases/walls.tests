// Which walls stand between stations, and whom they hide.
import server/scenarios
import ../rooms { fast, point, wall }
import ../scenario { Rate, Scenario, Traffic }
import ./plans { hidden_pair, no_fading, output_for, router, station, three_rates }

with scenarios

test "names the stations that walls hide from each other" {
  pairs = `
    Hidden pairs (A, B)  A lost  B lost  A hears B (dBm)  B hears A (dBm)
    a, b                     10      10            -92.7            -91.7

    `
  expect output_for(hidden_pair).ends_with(pairs)
}

test "a router in the corner of a room is inside it" {
  corners = [point(0, 0), point(0, 10), point(10, 10), point(10, 0)]
  plan = Scenario {
    seconds: 0.2,
    stations: [router, station("desk", 3, 4), station("porch", -3, 4)],
    walls: List.filled_by(4, i => wall(corners[i], corners[(i + 1) % 4], 35.0)),
    traffic: [
      Traffic { from: "desk", to: "router", mbps: 3.0 },
      Traffic { from: "porch", to: "router", mbps: 0.5 },
    ],
    rates: three_rates,
    radio: no_fading,
  }

  expect output_for(plan) == `
    0.2 s, seed 1, retry limit 6, window 15 to 1023: 3.00 Mb/s in all

    Throughput (Mb/s)  offered  delivered  mean rate  airtime share
    desk -> router        3.00       3.00       54.0          11.0%
    porch -> router       0.50       0.00        6.0          89.0%

    Delay (ms)       mean  median   99%   max
    desk -> router   0.31    0.31  0.38  0.38
    porch -> router     -       -     -     -

    Frames           offered  delivered  queue full  gave up  still queued
    desk -> router        50         50           0        0             0
    porch -> router        9          0           0        8             1

    Attempts         total  acked  too weak  collided  hidden  ack lost  duplicates
    desk -> router      50     50         0         0       0         0           0
    porch -> router     56      0        56         0       0         0           0

    Airtime  of the run  share
    router         1.0%   1.5%
    desk           6.2%   9.5%
    porch         57.9%  89.0%

    No hidden pairs collided.

    `
}

// The router hangs on a wall that takes nothing. Its path to the TV meets the end of a thick wall,
// which runs from (5, 5) to (5, `far_end`).
fn past_an_end(far_end: Int) -> Scenario {
  Scenario {
    seconds: 0.1,
    stations: [router, station("tv", 10, 10)],
    walls: [wall(point(5, 5), point(5, far_end), 30.0), wall(point(0, -5), point(0, 15), 0.0)],
    traffic: [Traffic { from: "router", to: "tv" }],
    rates: [Rate { ..fast, min_snr_db: 20.0 }],
    radio: no_fading,
  }
}

test "a path from a router on a wall passes north of another wall's end" {
  expect output_for(past_an_end(far_end: -5)) == `
    0.1 s, seed 1, retry limit 6, window 15 to 1023: 30.72 Mb/s in all

    Throughput (Mb/s)  offered  delivered  mean rate  airtime share
    router -> tv           max      30.72       54.0         100.0%

    Delay (ms)    mean  median   99%   max
    router -> tv  0.35    0.35  0.42  0.42

    Frames        offered  delivered  queue full  gave up  still queued
    router -> tv      257        256           0        0             1

    Attempts      total  acked  too weak  collided  hidden  ack lost  duplicates
    router -> tv    256    256         0         0       0         0           0

    Airtime  of the run  share
    router        63.5%  91.5%
    tv             5.9%   8.5%

    No hidden pairs collided.

    `
}

test "a wall north of its end blocks such a path, and one along a wall keeps its side" {
  var plan = past_an_end(far_end: 15)
  plan.stations += [station("desk", 1000, 0), station("printer", 1010, 0)]
  plan.walls.push(wall(point(995, 0), point(1015, 0), 5.0))
  plan.walls.push(wall(point(1005, 0), point(1005, -5), 30.0))
  plan.traffic.push(Traffic { from: "desk", to: "printer" })
  expect output_for(plan) == `
    0.1 s, seed 1, retry limit 6, window 15 to 1023: 0.00 Mb/s in all

    Throughput (Mb/s)  offered  delivered  mean rate  airtime share
    router -> tv           max       0.00       54.0          47.3%
    desk -> printer        max       0.00       54.0          52.7%

    Delay (ms)       mean  median  99%  max
    router -> tv        -       -    -    -
    desk -> printer     -       -    -    -

    Frames           offered  delivered  queue full  gave up  still queued
    router -> tv           9          0           0        8             1
    desk -> printer       10          0           0        9             1

    Attempts         total  acked  too weak  collided  hidden  ack lost  duplicates
    router -> tv        62      0        62         0       0         0           0
    desk -> printer     69      0        69         0       0         0           0

    Airtime  of the run  share
    router        15.4%  47.3%
    tv             0.0%   0.0%
    desk          17.1%  52.7%
    printer        0.0%   0.0%

    No hidden pairs collided.

    `
}
