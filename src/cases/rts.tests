// Which frames RTS/CTS protects, its retry limit, and who keeps quiet for it.
import server/scenarios
import ../rooms { fast, no_backoff, point, slow, wall }
import ../scenario { Access, Radio, Rate, Scenario, Station, Traffic }
import ./plans { eight_rates, far_shed, no_fading, output_for, router, station, two_rates }

with scenarios

test "only the frames above rts_bytes are protected" {
  plan = Scenario {
    seconds: 0.01,
    stations: [router, station("tv", 3, 0), station("phone", 0, 3)],
    traffic: [
      Traffic { from: "router", to: "tv", bytes: 500 },
      Traffic { from: "router", to: "phone", bytes: 501 },
    ],
    rates: two_rates,
    radio: no_fading,
    access: Access { ..no_backoff, rts_bytes: 500 },
  }

  expect output_for(plan) == `
    0.01 s, seed 1, retry limit 6, window 0 to 0, RTS bytes 500, RTS retries 6: 16.02 Mb/s in all

    Throughput (Mb/s)  offered  delivered  mean rate  airtime share
    router -> tv           max       8.00       54.0          38.2%
    router -> phone        max       8.02       54.0          61.8%

    Delay (ms)       mean  median   99%   max
    router -> tv     0.43    0.44  0.44  0.44
    router -> phone  0.44    0.44  0.44  0.44

    Frames           offered  delivered  queue full  gave up  still queued
    router -> tv          21         20           0        0             1
    router -> phone       21         20           0        0             1

    Attempts         total  acked  too weak  collided  hidden  ack lost  RTS failed  duplicates
    router -> tv        20     20         0         0       0         0           0           0
    router -> phone     20     20         0         0       0         0           0           0

    Airtime  of the run  share
    router        49.4%  67.9%
    tv             7.8%  10.7%
    phone         15.6%  21.4%

    No hidden pairs collided.

    `
}

test "one station can use RTS/CTS by itself" {
  plan = Scenario {
    seconds: 0.5,
    seed: 3,
    stations: [
      Station { ..station("router", 1, 1), power_dbm: 20.0, rts_bytes: 0 },
      station("tv", 4, 2),
      station("laptop", 9, 3),
      station("phone", 8, 7),
      station("cam", -6, 0),
      Station { ..station("plug", 3, 6), max_mbps: 6.0 },
      Station { ..station("nb-ap", 14, 8), power_dbm: 20.0 },
      station("nb-pc", 17, 9),
    ],
    walls: [
      wall(point(6, -2), point(6, 10), 8.0),
      wall(point(0, 5), point(12, 5), 6.0),
      wall(point(-1, -3), point(-1, 10), 15.0),
      wall(point(12, -2), point(12, 12), 15.0),
    ],
    traffic: [
      Traffic { from: "router", to: "tv", mbps: 8.0 },
      Traffic { from: "router", to: "laptop" },
      Traffic { from: "phone", to: "router", mbps: 0.08, bytes: 200 },
      Traffic { from: "router", to: "phone", mbps: 0.08, bytes: 200 },
      Traffic { from: "cam", to: "router", mbps: 2.0 },
      Traffic { from: "plug", to: "router", mbps: 0.01, bytes: 100, arrivals: :random },
      Traffic { from: "nb-ap", to: "nb-pc", mbps: 5.0 },
    ],
    rates: eight_rates,
  }

  expect output_for(plan) == `
    0.5 s, seed 3, retry limit 6, window 15 to 1023, RTS bytes by station, RTS retries 6: 15.32 Mb/s in all

    Throughput (Mb/s)  offered  delivered  mean rate  airtime share
    router -> tv          8.00       4.34       54.0          13.7%
    router -> laptop       max       4.46       51.8          15.5%
    phone -> router       0.08       0.04        6.4           8.4%
    router -> phone       0.08       0.08       24.8           1.4%
    cam -> router         2.00       1.39        7.3          48.9%
    plug -> router        0.01       0.00        6.0           0.1%
    nb-ap -> nb-pc        5.00       4.99       54.0          12.0%

    Delay (ms)          mean  median     99%     max
    router -> tv      122.16  136.00  235.00  235.25
    router -> laptop    2.63    1.24   21.60   52.48
    phone -> router     7.53    6.16   17.76   17.76
    router -> phone     7.41    2.89   47.81   47.81
    cam -> router      34.36   23.50  101.94  101.94
    plug -> router      0.79    0.89    1.25    1.25
    nb-ap -> nb-pc      0.39    0.33    1.15    1.47

    Frames            offered  delivered  queue full  gave up  still queued
    router -> tv          333        181          57        0            95
    router -> laptop      187        186           0        0             1
    phone -> router        25         13           0       10             2
    router -> phone        25         25           0        0             0
    cam -> router          83         58           0        0            25
    plug -> router          3          3           0        0             0
    nb-ap -> nb-pc        209        208           0        0             1

    Attempts          total  acked  too weak  collided  hidden  ack lost  RTS failed  duplicates
    router -> tv        191    181         0         0       0         0          10           0
    router -> laptop    239    186         8         0       2         0          43           0
    phone -> router     127     13         0         3     111         0           0           0
    router -> phone      35     25         4         0       1         0           5           0
    cam -> router       127     58         0         6      63         0           0           0
    plug -> router        3      3         0         0       0         0           0           0
    nb-ap -> nb-pc      208    208         0         0       0         0           0           0

    Airtime  of the run  share
    router        24.7%  24.8%
    tv             2.8%   2.8%
    laptop         3.0%   3.0%
    phone          8.7%   8.8%
    cam           48.2%  48.4%
    plug           0.1%   0.1%
    nb-ap         10.3%  10.4%
    nb-pc          1.6%   1.6%

    Hidden pairs (A, B)  A lost  B lost  A hears B (dBm)  B hears A (dBm)
    phone, cam              111      60            -96.5            -96.5
    router, nb-ap            16       0            -90.8            -90.8
    cam, nb-ap                3       0           -110.7           -115.7
    cam, plug                 1       0            -83.7            -83.7

    `
}

test "a station's own rts_bytes overrides the option" {
  plan = Scenario {
    seconds: 0.05,
    seed: 2,
    stations: [
      Station { ..router, power_dbm: 23.0 },
      Station { ..station("sensor", 40, 0), power_dbm: 0.0 },
      Station { ..station("tablet", 55, 0), power_dbm: 0.0, rts_bytes: 10_000_000 },
      Station { ..station("printer", 58, 0), power_dbm: 0.0 },
    ],
    traffic: [
      Traffic { from: "router", to: "sensor", mbps: 1.0 },
      Traffic { from: "tablet", to: "printer" },
    ],
    rates: two_rates,
    radio: no_fading,
    access: Access { rts_retry_limit: 2 },
  }

  expect output_for(plan, "--rts-bytes 0") == `
    0.05 s, seed 2, retry limit 6, window 15 to 1023, RTS bytes 0, RTS retries 2: 12.96 Mb/s in all

    Throughput (Mb/s)  offered  delivered  mean rate  airtime share
    router -> sensor      1.00       0.00          -           2.6%
    tablet -> printer      max      12.96       45.4          97.4%

    Delay (ms)         mean  median   99%   max
    router -> sensor      -       -     -     -
    tablet -> printer  0.87    0.36  5.14  5.14

    Frames             offered  delivered  queue full  gave up  still queued
    router -> sensor         4          0           0        4             0
    tablet -> printer       55         54           0        0             1

    Attempts           total  acked  too weak  collided  hidden  ack lost  RTS failed  duplicates
    router -> sensor      12      0         0         0       0         0          12           0
    tablet -> printer     56     54         0         0       2         0           0           0

    Airtime  of the run  share
    router         1.1%   1.6%
    sensor         0.7%   1.0%
    tablet        64.2%  91.4%
    printer        4.2%   6.0%

    Hidden pairs (A, B)  A lost  B lost  A hears B (dBm)  B hears A (dBm)
    router, tablet            0       2            -98.9            -75.9

    `
}

test "failed RTSs have their own limit" {
  var plan = Scenario { ..far_shed, seconds: 0.011 }
  plan.access.retry_limit = 0
  expect output_for(plan, "--rts-bytes 0 --rts-retry-limit 3") == `
    0.011 s, seed 1, retry limit 0, window 0 to 0, RTS bytes 0, RTS retries 3: 0.00 Mb/s in all

    Throughput (Mb/s)  offered  delivered  mean rate  airtime share
    router -> shed         max       0.00          -         100.0%

    Delay (ms)      mean  median  99%  max
    router -> shed     -       -    -    -

    Frames          offered  delivered  queue full  gave up  still queued
    router -> shed       19          0           0       18             1

    Attempts        total  acked  too weak  collided  hidden  ack lost  RTS failed  duplicates
    router -> shed     72      0         0         0       0         0          72           0

    Airtime  of the run   share
    router        30.8%  100.0%
    shed           0.0%    0.0%

    No hidden pairs collided.

    `
}

test "a fading link meets both retry limits" {
  plan = Scenario {
    seconds: 0.3,
    stations: [Station { ..router, power_dbm: 18.0 }, station("doorbell", 42, 0)],
    traffic: [Traffic { from: "router", to: "doorbell", bytes: 700 }],
    rates: eight_rates.filter(rate => [6.0, 12.0, 24.0].has(rate.mbps)),
    radio: Radio { fading_db: 4.0, fading_ms: 1 },
    access: Access { rts_bytes: 0, retry_limit: 1, rts_retry_limit: 2 },
  }

  expect output_for(plan) == `
    0.3 s, seed 1, retry limit 1, window 15 to 1023, RTS bytes 0, RTS retries 2: 3.21 Mb/s in all

    Throughput (Mb/s)   offered  delivered  mean rate  airtime share
    router -> doorbell      max       3.21        8.0         100.0%

    Delay (ms)          mean  median   99%   max
    router -> doorbell  1.16    1.19  2.19  4.04

    Frames              offered  delivered  queue full  gave up  still queued
    router -> doorbell      187        172           0       15             0

    Attempts            total  acked  too weak  collided  hidden  ack lost  RTS failed  duplicates
    router -> doorbell    357    151         4         0       0        56         146          35

    Airtime   of the run  share
    router         64.8%  90.4%
    doorbell        6.9%   9.6%

    No hidden pairs collided.

    `
}

test "a router keeps quiet during faint data that it has cleared" {
  plan = Scenario {
    seconds: 1.0,
    stations: [router, station("camera", 55, 0), station("tv", -3, 0)],
    traffic: [
      Traffic { from: "camera", to: "router", mbps: 1.0 },
      Traffic { from: "router", to: "tv", mbps: 10.0, arrivals: :random },
    ],
    rates: [Rate { ..slow, min_snr_db: 4.0 }, fast],
    radio: no_fading,
    access: Access { rts_bytes: 0 },
  }

  expect output_for(plan) == `
    1 s, seed 1, retry limit 6, window 15 to 1023, RTS bytes 0, RTS retries 6: 10.81 Mb/s in all

    Throughput (Mb/s)  offered  delivered  mean rate  airtime share
    camera -> router      1.00       0.98       10.3          37.8%
    router -> tv         10.00       9.83       54.0          62.2%

    Delay (ms)        mean  median    99%    max
    camera -> router  2.76    2.30  13.06  13.06
    router -> tv      1.06    0.68   3.47   4.28

    Frames            offered  delivered  queue full  gave up  still queued
    camera -> router       84         82           0        1             1
    router -> tv          821        819           0        0             2

    Attempts          total  acked  too weak  collided  hidden  ack lost  RTS failed  duplicates
    camera -> router    159     82         8         0       0         0          69           0
    router -> tv        819    819         0         0       0         0           0           0

    Airtime  of the run  share
    router        24.8%  50.5%
    camera        17.9%  36.4%
    tv             6.4%  13.0%

    Hidden pairs (A, B)  A lost  B lost  A hears B (dBm)  B hears A (dBm)
    router, camera            0      69            -83.9            -83.9

    `
}
