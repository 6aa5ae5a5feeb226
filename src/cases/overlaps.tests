// Signals that overlap: which of the frames that end together a receiver takes, and how they add
// up.
import server/scenarios
import ../rooms { fast, flood, no_backoff, slow_row }
import ../scenario { Access, Radio, Rate, Scenario, Station, Traffic }
import ./plans { no_fading, output_for, sending_to_router, station }

with scenarios

// Two frames at this rate can survive each other.
const robust = Rate { mbps: 1.0, min_snr_db: -3.0 }

test "the nearer station gets more of the channel, though it's listed last" {
  plan = Scenario {
    ..sending_to_router([station("far", -6, 0), station("near", 5, 0)], [robust, fast]),
    seconds: 1.0,
    radio: no_fading,
    access: Access { rts_bytes: 0, cw_min: 3, cw_max: 7 },
  }

  expect output_for(plan) == `
    1 s, seed 1, retry limit 6, window 3 to 7, RTS bytes 0, RTS retries 6: 15.30 Mb/s in all

    Throughput (Mb/s)  offered  delivered  mean rate  airtime share
    far -> router          max       4.03       54.0          29.9%
    near -> router         max      11.27       54.0          70.1%

    Delay (ms)      mean  median    99%    max
    far -> router   2.78    1.43  13.30  17.88
    near -> router  0.92    0.64   2.98   5.30

    Frames          offered  delivered  queue full  gave up  still queued
    far -> router       338        336           0        1             1
    near -> router      940        939           0        0             1

    Attempts        total  acked  too weak  collided  hidden  ack lost  RTS failed  duplicates
    far -> router     582    336         0         0       0         0         246           0
    near -> router    939    939         0         0       0         0           0           0

    Airtime  of the run  share
    router        33.7%  36.3%
    far           18.8%  20.3%
    near          40.2%  43.4%

    No hidden pairs collided.

    `
}

test "two frames that are exactly as strong are both lost" {
  plan = Scenario {
    ..sending_to_router([station("west", -30, 0), station("east", 30, 0)], [robust], bytes: 100),
    seconds: 0.021,
    radio: no_fading,
    access: no_backoff,
  }

  expect output_for(plan) == `
    0.021 s, seed 1, retry limit 6, window 0 to 0: 0.00 Mb/s in all

    Throughput (Mb/s)  offered  delivered  mean rate  airtime share
    west -> router         max       0.00        1.0          50.0%
    east -> router         max       0.00        1.0          50.0%

    Delay (ms)      mean  median  99%  max
    west -> router     -       -    -    -
    east -> router     -       -    -    -

    Frames          offered  delivered  queue full  gave up  still queued
    west -> router        3          0           0        2             1
    east -> router        3          0           0        2             1

    Attempts        total  acked  too weak  collided  hidden  ack lost  duplicates
    west -> router     16      0         0         0      16         0           0
    east -> router     16      0         0         0      16         0           0

    Airtime  of the run  share
    router         0.0%   0.0%
    west          84.4%  50.0%
    east          84.4%  50.0%

    Hidden pairs (A, B)  A lost  B lost  A hears B (dBm)  B hears A (dBm)
    west, east               16      16            -85.0            -85.0

    `
}

test "fades decide which of the frames that end together is strongest" {
  ring = [station("a", 5, 0), station("b", 0, 5), station("c", -5, 0), station("d", 0, -5)]
  plan = Scenario {
    ..sending_to_router(ring, [robust, fast]),
    seconds: 0.5,
    seed: 2,
    access: Access { rts_bytes: 0, cw_min: 3, cw_max: 15 },
  }

  expect output_for(plan) == `
    0.5 s, seed 2, retry limit 6, window 3 to 15, RTS bytes 0, RTS retries 6: 15.34 Mb/s in all

    Throughput (Mb/s)  offered  delivered  mean rate  airtime share
    a -> router            max       4.34       54.0          28.0%
    b -> router            max       2.38       54.0          16.8%
    c -> router            max       5.30       54.0          33.1%
    d -> router            max       3.31       54.0          22.1%

    Delay (ms)   mean  median    99%    max
    a -> router  2.40    0.64  22.60  31.09
    b -> router  4.78    1.43  49.15  49.15
    c -> router  2.11    0.64  21.80  28.77
    d -> router  2.76    1.04  30.00  30.41

    Frames       offered  delivered  queue full  gave up  still queued
    a -> router      183        181           0        1             1
    b -> router      100         99           0        0             1
    c -> router      222        221           0        0             1
    d -> router      142        138           0        3             1

    Attempts     total  acked  too weak  collided  hidden  ack lost  RTS failed  duplicates
    a -> router    246    181         0         0       0         0          65           0
    b -> router    174     99         0         0       0         0          75           0
    c -> router    270    221         0         0       0         0          49           0
    d -> router    209    138         0         0       0         0          71           0

    Airtime  of the run  share
    router        33.7%  34.5%
    a             17.8%  18.2%
    b             11.2%  11.4%
    c             20.7%  21.1%
    d             14.4%  14.7%

    No hidden pairs collided.

    `
}

fn protected(take sender: Station) -> Station { Station { ..sender, rts_bytes: 0 } }

test "RTSs that end together at a router that's too busy to answer aren't lost to each other" {
  senders = [protected(station("west", -30, 0)), protected(station("east", 29, 0))]
  var plan = Scenario {
    ..sending_to_router(senders, [Rate { ..robust, mbps: 6.0 }], bytes: 100),
    seconds: 0.05,
    radio: no_fading,
    access: Access { cw_min: 1, cw_max: 3 },
  }

  plan.stations += [station("neighbor", 0, 45), station("tv", 0, 50)]
  plan.traffic.push(Traffic { from: "neighbor", to: "tv" })
  expect output_for(plan) == `
    0.05 s, seed 1, retry limit 6, window 1 to 3, RTS bytes by station, RTS retries 6: 5.44 Mb/s in all

    Throughput (Mb/s)  offered  delivered  mean rate  airtime share
    west -> router         max       0.08        6.0          18.1%
    east -> router         max       0.08        6.0          18.2%
    neighbor -> tv         max       5.28        6.0          63.6%

    Delay (ms)      mean  median   99%   max
    west -> router  0.92    0.80  1.33  1.33
    east -> router  0.75    0.74  1.13  1.13
    neighbor -> tv  2.19    2.12  2.52  2.52

    Frames          offered  delivered  queue full  gave up  still queued
    west -> router       39          5           0       33             1
    east -> router       40          5           0       34             1
    neighbor -> tv       23         22           0        0             1

    Attempts        total  acked  too weak  collided  hidden  ack lost  RTS failed  duplicates
    west -> router    251      5         0         0       0         0         246           0
    east -> router    253      5         0         0       0         0         248           0
    neighbor -> tv     22     22         0         0       0         0           0           0

    Airtime   of the run  share
    router          1.6%   1.1%
    west           25.6%  17.6%
    east           25.8%  17.7%
    neighbor       91.0%  62.5%
    tv              1.7%   1.2%

    Hidden pairs (A, B)  A lost  B lost  A hears B (dBm)  B hears A (dBm)
    west, east                1       2            -84.8            -84.8

    `
}

test "a router takes data before a stronger RTS that ends with it" {
  senders = [station("tag", 6, 0), protected(station("phone", -5, 0))]
  plan = Scenario {
    ..sending_to_router(senders, [Rate { ..robust, mbps: 6.0 }], bytes: 20),
    seconds: 0.05,
    seed: 2,
    radio: no_fading,
    access: Access { cw_min: 1, cw_max: 3, header_bytes: 0 },
  }

  expect output_for(plan) == `
    0.05 s, seed 2, retry limit 6, window 1 to 3, RTS bytes by station, RTS retries 6: 1.04 Mb/s in all

    Throughput (Mb/s)  offered  delivered  mean rate  airtime share
    tag -> router          max       0.97        6.0          74.9%
    phone -> router        max       0.08        6.0          25.1%

    Delay (ms)       mean  median   99%   max
    tag -> router    0.11    0.09  0.61  1.88
    phone -> router  0.62    0.20  2.55  2.55

    Frames           offered  delivered  queue full  gave up  still queued
    tag -> router        303        302           0        0             1
    phone -> router       34         24           0        9             1

    Attempts         total  acked  too weak  collided  hidden  ack lost  RTS failed  duplicates
    tag -> router      302    302         0         0       0         0           0           0
    phone -> router    121     24         0         0       0         0          97           0

    Airtime  of the run  share
    router        27.3%  39.4%
    tag           28.4%  41.0%
    phone         13.6%  19.7%

    No hidden pairs collided.

    `
}

test "ten signals of -85 dBm keep a station quiet if it senses at -75 dBm" {
  long_frames = List.filled_by(10, i => Traffic { ..flood(i, 11), bytes: 1_000_000 })
  var plan = Scenario {
    ..slow_row(List.filled(12, 0), long_frames + [Traffic { ..flood(10, 11), mbps: 1.0 }]),
    seconds: 0.1,
    radio: Radio { ..no_fading, loss_at_1m_db: 85.0, sense_dbm: -75.0 },
    access: no_backoff,
  }

  for edit each in plan.stations { each.power_dbm = 0.0 }
  expect output_for(plan).lines().filter(line => line.starts_with("10")) == [
    "10 -> 11              1.00       0.00          -              -",
    "10 -> 11       -       -    -    -",
    "10 -> 11        9          0           0        0             9",
    "10 -> 11      0      0         0         0       0         0           0",
    "10             0.0%      -",
  ]
}
