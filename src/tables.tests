// The cells of a table here all differ, so a number that is under the wrong title shows.
import ./report { Attempts, DelayReport, Frames, HiddenPair, HiddenStation, StationReport }

const video = FlowReport {
  from: "router",
  to: "tv",
  offered_mbps: 8.0,
  throughput_mbps: 7.25,
  mean_rate_mbps: 48.5,
  airtime_share: 0.3,
  delay_ms: DelayReport { mean: 4.5, median: 3.25, p99: 20.0, max: 95.0 },
  frames: Frames {
    offered: 700,
    delivered: 610,
    dropped_queue_full: 50,
    dropped_retry_limit: 31,
    dropped_expired: 0,
    queued: 9,
    duplicates: 12,
  },
  attempts: Attempts {
    total: 900,
    acknowledged: 605,
    too_weak: 40,
    collided: 88,
    hidden: 150,
    ack_lost: 17,
  },
}

// The slowest flow isn't the one with the worst 99% delay, and that one's other delays are low.
const camera = FlowReport {
  from: "camera",
  to: "router",
  offered_mbps: 2.0,
  throughput_mbps: 1.5,
  mean_rate_mbps: 6.0,
  airtime_share: 0.45,
  delay_ms: DelayReport { mean: 11.0, median: 9.75, p99: 33.0, max: 41.0 },
  frames: Frames {
    offered: 200,
    delivered: 125,
    dropped_queue_full: 21,
    dropped_retry_limit: 47,
    dropped_expired: 0,
    queued: 7,
    duplicates: 3,
  },
  attempts: Attempts {
    total: 600,
    acknowledged: 123,
    too_weak: 14,
    collided: 58,
    hidden: 400,
    ack_lost: 5,
  },
}

const backup = FlowReport {
  from: "tv",
  to: "router",
  offered_mbps: none,
  throughput_mbps: 3.75,
  mean_rate_mbps: 24.0,
  airtime_share: 0.25,
  delay_ms: DelayReport { mean: 2.5, median: 1.25, p99: 60.0, max: 70.0 },
  frames: Frames {
    offered: 350,
    delivered: 345,
    dropped_queue_full: 0,
    dropped_retry_limit: 4,
    dropped_expired: 0,
    queued: 1,
    duplicates: 6,
  },
  attempts: Attempts {
    total: 500,
    acknowledged: 343,
    too_weak: 19,
    collided: 104,
    hidden: 26,
    ack_lost: 8,
  },
}

const home = Report {
  seconds: 2.5,
  seed: 42,
  retry_limit: 6,
  cw_min: 15,
  cw_max: 1023,
  rts_bytes: none,
  rts_retry_limit: 4,
  throughput_mbps: 12.5,
  flows: [video, camera, backup],
  stations: [
    StationReport { name: "router", on_air_share: 0.28, airtime_share: 0.35 },
    StationReport { name: "tv", on_air_share: 0.184, airtime_share: 0.23 },
    StationReport { name: "camera", on_air_share: 0.336, airtime_share: 0.42 },
  ],
  hidden_pairs: [
    HiddenPair {
      first: HiddenStation { name: "router", attempts_lost: 152, hears_dbm: -80.5 },
      second: HiddenStation { name: "camera", attempts_lost: 310, hears_dbm: -83.5 },
    },
    HiddenPair {
      first: HiddenStation { name: "tv", attempts_lost: 27, hears_dbm: -90.0 },
      second: HiddenStation { name: "camera", attempts_lost: 93, hears_dbm: -92.0 },
    },
  ],
}

const home_tables = `
  2.5 s, seed 42, retry limit 6, window 15 to 1023: 12.50 Mb/s in all

  Throughput (Mb/s)  offered  delivered  mean rate  airtime share
  router -> tv          8.00       7.25       48.5          30.0%
  camera -> router      2.00       1.50        6.0          45.0%
  tv -> router           max       3.75       24.0          25.0%

  Delay (ms)         mean  median    99%    max
  router -> tv       4.50    3.25  20.00  95.00
  camera -> router  11.00    9.75  33.00  41.00
  tv -> router       2.50    1.25  60.00  70.00

  Frames            offered  delivered  queue full  gave up  still queued
  router -> tv          700        610          50       31             9
  camera -> router      200        125          21       47             7
  tv -> router          350        345           0        4             1

  Attempts          total  acked  too weak  collided  hidden  ack lost  duplicates
  router -> tv        900    605        40        88     150        17          12
  camera -> router    600    123        14        58     400         5           3
  tv -> router        500    343        19       104      26         8           6

  Airtime  of the run  share
  router        28.0%  35.0%
  tv            18.4%  23.0%
  camera        33.6%  42.0%

  Hidden pairs (A, B)  A lost  B lost  A hears B (dBm)  B hears A (dBm)
  router, camera          152     310            -80.5            -83.5
  tv, camera               27      93            -90.0            -92.0

  `

test "every number of a report is under its own title" { expect describe(home) == home_tables }

// Of 1,250 frames, 82 were given up and 71 met a full queue. Of 2,000 attempts, 576 were hidden.
const home_comparison = `
  Retries   window  seed   Mb/s  slowest flow  worst 99% (ms)  gave up  queue full  hidden
  6        15-1023    42  12.50          1.50           60.00     6.6%        5.7%   28.8%

  `

test "a comparison shows the slowest flow and the worst delay, wherever they're listed" {
  flows: List<FlowReport> =
    each([video, camera, backup], [camera, backup, video], [backup, video, camera])
  expect compare([Report { ..home, flows }]) == home_comparison
}

// Of 1,000 attempts, 150 were hidden and 100 sent no data.
const rts_comparison = `
  Retries   window   RTS bytes  RTS retries  seed   Mb/s  slowest flow  worst 99% (ms)  gave up  queue full  hidden  RTS failed
  6        15-1023  by station            4    42  12.50          7.25           20.00     4.4%        7.1%   15.0%       10.0%
  6        15-1023         500            4    42  12.50          7.25           20.00     4.4%        7.1%   15.0%       10.0%

  `

test "the RTS figures are under their own titles" {
  flow = FlowReport {
    ..video,
    attempts: Attempts { ..video.attempts, total: 1000, rts_failed: 100 },
  }

  report = Report { ..home, flows: [flow] }
  mentioned = Mentioned { rts: true, station_rts: true }
  expect compare([report, Report { ..report, rts_bytes: 500 }], mentioned) == rts_comparison
  expect attempts(report, Mentioned { rts: true }).lines()[1].words().list()[8..]
    == ["17", "100", "12"]
}

// Of 1,000 frames, 100 expired.
const lifetime_comparison = `
  Retries   window  seed   Mb/s  slowest flow  worst 99% (ms)  gave up  queue full  expired  hidden
  6        15-1023    42  12.50          1.50           33.00     7.8%        7.1%    10.0%   36.7%

  `

const lifetime_frames = `
  Frames            offered  delivered  queue full  gave up  expired  still queued
  router -> tv          700        610          50       31        0             9
  camera -> router      300        125          21       47      100             7

  `

test "the expired frames are under their own title" {
  live = FlowReport {
    ..camera,
    frames: Frames { ..camera.frames, offered: 300, dropped_expired: 100 },
  }

  report = Report { ..home, flows: [video, live] }
  expect compare([report], Mentioned { lifetime: true }) == lifetime_comparison
  expect frames(report, Mentioned { lifetime: true }) == lifetime_frames
}

// A flow that was offered these frames, and didn't get as far as an attempt.
fn waiting(offered: Int) -> FlowReport {
  FlowReport {
    ..camera,
    throughput_mbps: 0.0,
    mean_rate_mbps: none,
    airtime_share: none,
    delay_ms: none,
    frames: Frames {
      offered,
      delivered: 0,
      dropped_queue_full: 0,
      dropped_retry_limit: 0,
      dropped_expired: 0,
      queued: offered,
      duplicates: 0,
    },
    attempts: Attempts {},
  }
}

// A comparison's cells, from `slowest flow` on.
fn comparison_of(flows: [FlowReport]) -> Text {
  compare([Report { ..home, flows: copy flows }]).lines()[1].words().list()[4..].join(" ")
}

test "one starved flow leaves a comparison with no worst delay, but an idle one doesn't" {
  expect comparison_of([video, waiting(1)]) == "0.00 - 4.4% 7.1% 16.7%"
  expect comparison_of([video, waiting(0)]) == "0.00 20.00 4.4% 7.1% 16.7%"
}

test "a figure that doesn't exist is a dash, and not a zero" {
  idle = Report { ..home, flows: [waiting(0)] }
  expect comparison_of(idle.flows) == "0.00 - - - -"
  expect throughput(idle).lines()[1].words().list()[3..] == ["2.00", "0.00", "-", "-"]
  expect delay(idle).lines()[1].words().list()[3..] == ["-", "-", "-", "-"]
}
