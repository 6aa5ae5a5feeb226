// When frames expire, and how they're counted.
import server/scenarios
import ../rooms { no_backoff }
import ../scenario { Scenario, Station, Traffic }
import ./plans { far_shed, no_fading, output_for, router, station, three_rates, two_rates }

with scenarios

fn stale_shed(lifetime_ms: Int) -> Scenario {
  var plan = Scenario { ..far_shed, seconds: 0.021 }
  plan.traffic[0].lifetime_ms = lifetime_ms
  plan
}

test "a frame expires in place of a retry" {
  expect output_for(stale_shed(lifetime_ms: 5)) == `
    0.021 s, seed 1, retry limit 6, window 0 to 0: 0.00 Mb/s in all

    Throughput (Mb/s)  offered  delivered  mean rate  airtime share
    router -> shed         max       0.00        6.0         100.0%

    Delay (ms)      mean  median  99%  max
    router -> shed     -       -    -    -

    Frames          offered  delivered  queue full  gave up  expired  still queued
    router -> shed        4          0           0        0        3             1

    Attempts        total  acked  too weak  collided  hidden  ack lost  duplicates
    router -> shed      9      0         9         0       0         0           0

    Airtime  of the run   share
    router        88.6%  100.0%
    shed           0.0%    0.0%

    No hidden pairs collided.

    `
}

test "the retry limit comes before the lifetime" {
  expect output_for(stale_shed(lifetime_ms: 5), "-r 1 -r 2 -r 3") == `
    Retries  window  seed  Mb/s  slowest flow  worst 99% (ms)  gave up  queue full  expired  hidden
    1           0-0     1  0.00          0.00               -    80.0%        0.0%     0.0%    0.0%
    2           0-0     1  0.00          0.00               -    75.0%        0.0%     0.0%    0.0%
    3           0-0     1  0.00          0.00               -     0.0%        0.0%    75.0%    0.0%

    `
}

test "a frame expires after a failed RTS" {
  var plan = Scenario { ..stale_shed(lifetime_ms: 1), seconds: 0.0107 }
  plan.access.slot_us = 33
  plan.access.rts_bytes = 0
  expect output_for(plan) == `
    0.0107 s, seed 1, retry limit 6, window 0 to 0, RTS bytes 0, RTS retries 6: 0.00 Mb/s in all

    Throughput (Mb/s)  offered  delivered  mean rate  airtime share
    router -> shed         max       0.00          -         100.0%

    Delay (ms)      mean  median  99%  max
    router -> shed     -       -    -    -

    Frames          offered  delivered  queue full  gave up  expired  still queued
    router -> shed       11          0           0        0       10             1

    Attempts        total  acked  too weak  collided  hidden  ack lost  RTS failed  duplicates
    router -> shed     53      0         0         0       0         0          53           0

    Airtime  of the run   share
    router        23.3%  100.0%
    shed           0.0%    0.0%

    No hidden pairs collided.

    `
}

test "a flow with no mbps is offered a frame as the last one expires" {
  // The shed's retries hold up the phone's frames.
  var plan = Scenario { ..far_shed, seconds: 0.033 }
  plan.stations.push(station("phone", 3, 0))
  plan.traffic.push(Traffic { from: "router", to: "phone", bytes: 200, lifetime_ms: 4 })
  expect output_for(plan) == `
    0.033 s, seed 1, retry limit 6, window 0 to 0: 0.10 Mb/s in all

    Throughput (Mb/s)  offered  delivered  mean rate  airtime share
    router -> shed         max       0.00        6.0          99.4%
    router -> phone        max       0.10       54.0           0.6%

    Delay (ms)       mean  median   99%   max
    router -> shed      -       -     -     -
    router -> phone  3.19    3.19  3.19  3.19

    Frames           offered  delivered  queue full  gave up  expired  still queued
    router -> shed         3          0           0        2        0             1
    router -> phone        9          2           0        0        6             1

    Attempts         total  acked  too weak  collided  hidden  ack lost  duplicates
    router -> shed      15      0        15         0       0         0           0
    router -> phone      2      2         0         0       0         0           0

    Airtime  of the run  share
    router        94.3%  99.8%
    shed           0.0%   0.0%
    phone          0.2%   0.2%

    No hidden pairs collided.

    `
}

// The tablet is in range, but can only take 6 Mb/s.
fn overloaded_tablet(mbps: F64, lifetime_ms: Int) -> Scenario {
  Scenario {
    seconds: 0.021,
    stations: [router, Station { ..station("tablet", 3, 0), max_mbps: 6.0 }],
    traffic: [Traffic { from: "router", to: "tablet", mbps, lifetime_ms }],
    rates: two_rates,
    radio: no_fading,
    access: no_backoff,
  }
}

test "waiting frames expire, and a delay can exceed the lifetime" {
  expect output_for(overloaded_tablet(mbps: 10.0, lifetime_ms: 3)) == `
    0.021 s, seed 1, retry limit 6, window 0 to 0: 5.14 Mb/s in all

    Throughput (Mb/s)  offered  delivered  mean rate  airtime share
    router -> tablet     10.00       5.14        6.0         100.0%

    Delay (ms)        mean  median   99%   max
    router -> tablet  4.03    4.22  4.94  4.94

    Frames            offered  delivered  queue full  gave up  expired  still queued
    router -> tablet       18          9           0        0        5             4

    Attempts          total  acked  too weak  collided  hidden  ack lost  duplicates
    router -> tablet      9      9         0         0       0         0           0

    Airtime  of the run  share
    router        88.6%  98.1%
    tablet         1.7%   1.9%

    No hidden pairs collided.

    `
}

test "a full queue drops a frame that comes as another expires" {
  var plan = overloaded_tablet(mbps: 12.0, lifetime_ms: 1)
  plan.access.queue_frames = 2
  expect output_for(plan) == `
    0.021 s, seed 1, retry limit 6, window 0 to 0: 4.00 Mb/s in all

    Throughput (Mb/s)  offered  delivered  mean rate  airtime share
    router -> tablet     12.00       4.00        6.0         100.0%

    Delay (ms)        mean  median   99%   max
    router -> tablet  2.07    2.08  2.08  2.08

    Frames            offered  delivered  queue full  gave up  expired  still queued
    router -> tablet       21          7           7        0        7             0

    Attempts          total  acked  too weak  collided  hidden  ack lost  duplicates
    router -> tablet      7      7         0         0       0         0           0

    Airtime  of the run  share
    router        68.9%  98.1%
    tablet         1.3%   1.9%

    No hidden pairs collided.

    `
}

test "frames that arrive and then run out of time are delivered, and not expired" {
  // The hub is too quiet for its acknowledgments to get through.
  plan = Scenario {
    seconds: 0.22,
    seed: 3,
    stations: [Station { ..station("hub", 0, 0), power_dbm: -10.0 }, station("sensor", 20, 0)],
    traffic: [Traffic { from: "sensor", to: "hub", mbps: 0.2, bytes: 200, lifetime_ms: 2 }],
    rates: three_rates,
    radio: no_fading,
  }

  expect output_for(plan) == `
    0.22 s, seed 3, retry limit 6, window 15 to 1023: 0.20 Mb/s in all

    Throughput (Mb/s)  offered  delivered  mean rate  airtime share
    sensor -> hub         0.20       0.20        6.3         100.0%

    Delay (ms)     mean  median   99%   max
    sensor -> hub  0.40    0.41  0.48  0.48

    Frames         offered  delivered  queue full  gave up  expired  still queued
    sensor -> hub       27         27           0        0        0             0

    Attempts       total  acked  too weak  collided  hidden  ack lost  duplicates
    sensor -> hub    108      0         0         0       0       108          81

    Airtime  of the run  share
    hub            1.9%  10.6%
    sensor        16.2%  89.4%

    No hidden pairs collided.

    `
}
