// These tests run the real main on a simulated machine.
import server/scenarios { CommandResult, run_command, start_command }

// With no backoff, each exchange takes 289 us, so there's time for ten.
const room_plan = `
  {
    "seconds": 0.00289,
    "stations": [{"name": "路由器", "x": 0, "y": 0}, {"name": "tv", "x": 3, "y": 4}],
    "walls": [{"from": {"x": 2, "y": -5}, "to": {"x": 2, "y": 5}, "loss_db": 6}],
    "traffic": [{"from": "路由器", "to": "tv", "bytes": 99}],
    "rates": [{"mbps": 6, "min_snr_db": 9}],
    "radio": {"fading_db": 0},
    "access": {"cw_min": 0, "cw_max": 0}
  }
  `

const room_report = `
  0.00289 s, seed 1, retry limit 6, window 0 to 0: 2.74 Mb/s in all

  Throughput (Mb/s)  offered  delivered  mean rate  airtime share
  路由器 -> tv           max       2.74        6.0         100.0%

  Delay (ms)    mean  median   99%   max
  路由器 -> tv  0.23    0.23  0.23  0.23

  Frames        offered  delivered  queue full  gave up  still queued
  路由器 -> tv       11         10           0        0             1

  Attempts      total  acked  too weak  collided  hidden  ack lost  duplicates
  路由器 -> tv     10     10         0         0       0         0           0

  Airtime  of the run  share
  路由器        69.2%  83.7%
  tv            13.5%  16.3%

  No hidden pairs collided.

  `

fn with_tool(scene: fn()) {
  scenarios.run(main, autostart: false, files: [("room.json", room_plan)], scene)
}

// Runs the command once, on a new machine.
pub fn run_tool(arguments: Str, input: Str = "") -> CommandResult {
  var result = CommandResult {}
  with_tool(() => result = run_command(arguments, input: input))
  result
}

fn refusal(message: Str) -> CommandResult {
  CommandResult { exit_code: 2, stderr: "airtime: {message}\n" }
}

test "prints a report for a file, or for standard input" with scenarios {
  with_tool(() => {
    expect run_command("room.json") == CommandResult { stdout: room_report }
    expect run_command("-", input: room_plan) == CommandResult { stdout: room_report }
  })
}

const hidden = `
  {
    "seconds": 0.00289,
    "stations": [
      {"name": "router", "x": 0, "y": 0},
      {"name": "a", "x": -5, "y": 0},
      {"name": "b", "x": 5, "y": 0, "power_dbm": 14}
    ],
    "walls": [
      {"from": {"x": -2, "y": -5}, "to": {"x": -2, "y": 5}, "loss_db": 15},
      {"from": {"x": 2, "y": -5}, "to": {"x": 2, "y": 5}, "loss_db": 15}
    ],
    "traffic": [{"from": "a", "to": "router", "bytes": 99}, {"from": "b", "to": "router", "bytes": 99}],
    "rates": [{"mbps": 6, "min_snr_db": 9}],
    "radio": {"fading_db": 0},
    "access": {"cw_min": 0, "cw_max": 0}
  }
  `

const hidden_table = `
  Hidden pairs (A, B)  A lost  B lost  A hears B (dBm)  B hears A (dBm)
  a, b                     10      10            -92.7            -91.7

  `

test "names the stations that walls hide from each other" with scenarios {
  with_tool(() => {
    expect run_command("-", input: hidden).stdout.ends_with(hidden_table)
  })
}

const comparison = `
  Retries  window  seed  Mb/s  slowest flow  worst 99% (ms)  gave up  queue full  hidden
  0           0-0     1  0.00          0.00               -    90.9%        0.0%  100.0%
  4           0-0     1  0.00          0.00               -    66.7%        0.0%  100.0%

  `

test "compares settings, a row for each" with scenarios {
  with_tool(() => {
    expect run_command("- -r 0 -r 4", input: hidden) == CommandResult { stdout: comparison }
    expect run_command("room.json --seed 1 --seed 2").stdout.lines()[2].words().list()
      == ["6", "0-0", "2", "2.74", "2.74", "0.23", "0.0%", "0.0%", "0.0%"]
  })
}

test "options replace the scenario's settings" with scenarios {
  with_tool(() => {
    expect run_command("room.json -r 2 --cw-min 3 --cw-max 7 --seed 9 --seconds 0.5").stdout
      .starts_with("0.5 s, seed 9, retry limit 2, window 3 to 7:")
    expect run_command("room.json --cw-min 3") == refusal("cw_min 3 is above cw_max 0")
    expect run_command("room.json {each("-r -1", "--seconds 0", "--seconds nan")}").exit_code == 2
  })
}

test "JSON has a full report for each run" with scenarios {
  with_tool(() => {
    printed = run_command("- -r 0 -r 4 --json", input: hidden).stdout
    runs = json.decode_strict<List<report.Report>>(printed)
    expect runs.map(each => each.flows[0].frames.dropped_retry_limit) == [10, 2]
    expect runs[1].hidden_pairs[0].second.name == "b"
    expect printed.contains(`"delay_ms": null`)
  })
}

test "JSON always has the RTS settings and the failed RTSs" with scenarios {
  with_tool(() => {
    printed = run_command("room.json --json").stdout.words().list().join(" ")
    expect printed.contains(
      `"cw_max": 0, "rts_bytes": null, "rts_retry_limit": 6, "throughput_mbps"`
    )
    expect printed.contains(`"ack_lost": 0, "rts_failed": 0 }`)

    options = "--rts-bytes 98 --rts-bytes off --rts-retry-limit 2"
    runs = json.decode_strict<List<report.Report>>(
      run_command("- --json {options}", input: hidden).stdout
    )
    expect runs.map(
      each => (each.rts_bytes, each.rts_retry_limit, each.flows[0].attempts.rts_failed)
    ) == [(some(98), 2, 19), (none, 2, 0)]
  })
}

test "the tables show RTS/CTS if rts_bytes or either option is given" with scenarios {
  in_access = room_plan.replace(`"cw_min"`, `"rts_bytes": 500, "cw_min"`)
  in_station = room_plan.replace(`"y": 4`, `"y": 4, "rts_bytes": 0`)
  only_a_limit = room_plan.replace(`"cw_min"`, `"rts_retry_limit": 2, "cw_min"`)
  cases: List<(Text, Text, Text)> = [
    (room_plan, "--rts-bytes off", "off, RTS retries 6"),
    (room_plan, "--rts-retry-limit 6", "off, RTS retries 6"),
    (only_a_limit, "--rts-bytes 99", "99, RTS retries 2"),
    (in_access, "", "500, RTS retries 6"),
    (in_access, "--rts-bytes off", "off, RTS retries 6"),
    (in_station, "", "by station, RTS retries 6"),
    (in_station, "--rts-bytes off", "by station, RTS retries 6"),
    (in_station, "--rts-bytes 99", "99, RTS retries 6"),
  ]

  with_tool(() => {
    expect run_command("-", input: only_a_limit) == CommandResult { stdout: room_report }
    for (input, options, shown) in cases {
      printed = run_command("- {options}", input: input).stdout
      expect printed.contains("window 0 to 0, RTS bytes {shown}: 2.74 Mb/s")
      expect printed.contains("ack lost  RTS failed  duplicates")
    }
  })
}

test "the tables show expired frames if a flow has a lifetime, and JSON always does"
    with scenarios {
  long_lived = room_plan.replace(`"bytes"`, `"lifetime_ms": 1000000000, "bytes"`)
  with_tool(() => {
    expect run_command("-", input: long_lived).stdout.contains("gave up  expired  still queued")
    printed = run_command("room.json --json").stdout
    expect printed.words()
      .list()
      .join(" ")
      .contains(`"dropped_retry_limit": 0, "dropped_expired": 0, "queued"`)
    expect run_command("- --json", input: long_lived).stdout == printed
  })
}

test "bad RTS options are refused" with scenarios {
  with_tool(() => {
    for bad in ["-1", "10000001", "1.5", "on", "OFF"] {
      expect run_command("room.json --rts-bytes {bad}").exit_code == 2
    }

    for bad in ["-1", "1000001", "off"] {
      expect run_command("room.json --rts-retry-limit {bad}").exit_code == 2
    }

    expect run_command("room.json --rts-bytes 10000000 --rts-retry-limit 1000000").exit_code == 0
  })
}

test "says what's wrong with its input" with scenarios {
  with_tool(() => {
    expect run_command("x") == refusal(`"x": no such file or folder`)
    expect run_command("-", input: "") == refusal("-: must be JSON, but is empty")
    expect run_command("-", input: room_plan.replace(`"to": "tv"`, `"to": "pc"`))
      == refusal(`-: traffic[0].to: no station is named "pc"`)
    expect run_command("").exit_code == 2
    expect run_command("--help").stdout.contains("usage")
  })
}

test "a reader that goes away ends the tool with 141" with scenarios {
  with_tool(() => {
    process = start_command("room.json")
    process.close_output()
    expect process.wait_for_exit(1m) == 141
  })
}

const walls_plan = `
  {
    "stations": [
      {"name": "router", "x": 0, "y": 0}, {"name": "laptop", "x": -7, "y": 0},
      {"name": "camera", "x": 7, "y": 0}
    ],
    "walls": [
      {"from": {"x": -3, "y": -4}, "to": {"x": -3, "y": 4}, "loss_db": 12},
      {"from": {"x": 3, "y": -4}, "to": {"x": 3, "y": 4}, "loss_db": 12}
    ],
    "traffic": [{"from": "laptop", "to": "router"}, {"from": "camera", "to": "router", "mbps": 4}],
    "rates": [
      {"mbps": 6, "min_snr_db": 9}, {"mbps": 9, "min_snr_db": 10}, {"mbps": 12, "min_snr_db": 12},
      {"mbps": 18, "min_snr_db": 14}, {"mbps": 24, "min_snr_db": 17},
      {"mbps": 36, "min_snr_db": 21}, {"mbps": 48, "min_snr_db": 25},
      {"mbps": 54, "min_snr_db": 26}
    ]
  }
  `

const walls_output = `
  Retries   window  RTS bytes  RTS retries  seed   Mb/s  slowest flow  worst 99% (ms)  gave up  queue full  hidden  RTS failed
  6        15-1023        off            1     1   0.96          0.43          387.44    15.8%       14.8%   87.1%        0.0%
  6        15-1023        off            6     1   0.96          0.43          387.44    15.8%       14.8%   87.1%        0.0%
  6        15-1023          0            1     1  14.69          2.09            4.58    17.7%        0.0%    1.5%       36.6%
  6        15-1023          0            6     1  15.19          3.79           56.60     0.3%        0.0%    1.2%       21.8%

  `

test "RTS/CTS mends a hidden pair, and rows vary by its two options" with scenarios {
  with_tool(() => {
    expect run_command(
      "- --seconds 0.5 --rts-bytes off --rts-bytes 0 --rts-retry-limit 1 --rts-retry-limit 6",
      input: walls_plan,
    ) == CommandResult { stdout: walls_output }
  })
}

const office_plan = `
  {
    "seconds": 0.3,
    "stations": [
      {"name": "router", "x": 0, "y": 0}, {"name": "pc1", "x": 1, "y": 1},
      {"name": "pc2", "x": 2, "y": 0}, {"name": "pc3", "x": 3, "y": 1},
      {"name": "pc4", "x": 4, "y": 0}, {"name": "pc5", "x": 5, "y": 1}
    ],
    "traffic": [
      {"from": "pc1", "to": "router"}, {"from": "pc2", "to": "router"},
      {"from": "pc3", "to": "router"}, {"from": "pc4", "to": "router"},
      {"from": "pc5", "to": "router"}
    ],
    "rates": [
      {"mbps": 6, "min_snr_db": 9}, {"mbps": 9, "min_snr_db": 10}, {"mbps": 12, "min_snr_db": 12},
      {"mbps": 18, "min_snr_db": 14}, {"mbps": 24, "min_snr_db": 17},
      {"mbps": 36, "min_snr_db": 21}, {"mbps": 48, "min_snr_db": 25},
      {"mbps": 54, "min_snr_db": 26}
    ],
    "access": {"rts_bytes": 1000}
  }
  `

const office_output = `
  Retries   window  RTS bytes  RTS retries  seed   Mb/s  slowest flow  worst 99% (ms)  gave up  queue full  hidden  RTS failed
  2        15-1023       1499            6     1  24.32          1.68           28.41     0.0%        0.0%    0.0%       19.5%
  2        15-1023       1499            6     2  24.24          1.92           39.63     0.0%        0.0%    0.0%       21.6%
  2        15-1023       1500            6     1  14.96          2.40           29.07     2.8%        0.0%    0.0%        0.0%
  2        15-1023       1500            6     2  12.72          2.08           35.76     3.6%        0.0%    0.0%        0.0%

  `

test "the options replace the scenario's rts_bytes, and vary before the seed" with scenarios {
  with_tool(() => {
    expect run_command(
      "- -r 2 --rts-bytes 1499 --rts-bytes 1500 --seed 1 --seed 2",
      input: office_plan,
    ) == CommandResult { stdout: office_output }
  })
}

test "a station's rts_bytes can't be negative" with scenarios {
  with_tool(() => {
    expect run_command("-", input: room_plan.replace(`"x": 3`, `"x": 3, "rts_bytes": -1`))
      == refusal("-: stations[1].rts_bytes: must be 0 to 10000000")
  })
}

const live_camera_output = `
  Retries   window  RTS bytes  RTS retries  seed   Mb/s  slowest flow  worst 99% (ms)  gave up  queue full  expired  hidden  RTS failed
  2        15-1023        off            6     1   0.22          0.02           51.81    36.8%        0.0%    52.1%   97.5%        0.0%
  2        15-1023        500            6     1  14.98          3.36           54.50     1.1%        0.0%     2.4%    1.0%       23.0%
  12       15-1023        off            6     1   2.21          0.02           52.10     4.0%        0.0%    33.5%   71.4%        0.0%
  12       15-1023        500            6     1  14.52          3.84           49.30     0.3%        0.0%     0.5%    0.8%       23.2%

  `

test "a comparison shows expired frames beside the RTS figures" with scenarios {
  plan = walls_plan.replace(`"mbps": 4}`, `"mbps": 4, "lifetime_ms": 50}`)
  with_tool(() => {
    expect run_command("- --seconds 0.5 -r 2 -r 12 --rts-bytes off --rts-bytes 500", input: plan)
      == CommandResult { stdout: live_camera_output }
  })
}

test "a lifetime can't be 0" with scenarios {
  with_tool(() => {
    expect run_command("-", input: room_plan.replace(`"bytes"`, `"lifetime_ms": 0, "bytes"`))
      == refusal("-: traffic[0].lifetime_ms: must be 1 to 1000000000")
  })
}

const open_end_plan = `
  {
    "seconds": 0.1,
    "stations": [{"name": "router", "x": 0, "y": 0}, {"name": "tv", "x": 10, "y": 10}],
    "walls": [
      {"from": {"x": 5, "y": 5}, "to": {"x": 5, "y": -5}, "loss_db": 30},
      {"from": {"x": 0, "y": -5}, "to": {"x": 0, "y": 15}, "loss_db": 0}
    ],
    "traffic": [{"from": "router", "to": "tv"}],
    "rates": [{"mbps": 54, "min_snr_db": 20}],
    "radio": {"fading_db": 0}
  }
  `

const open_end_output = `
  0.1 s, seed 1, retry limit 6, window 15 to 1023: 30.72 Mb/s in all

  Throughput (Mb/s)  offered  delivered  mean rate  airtime share
  router -> tv           max      30.72       54.0         100.0%

  Delay (ms)    mean  median   99%   max
  router -> tv  0.35    0.35  0.42  0.42

  Frames        offered  delivered  queue full  gave up  still queued
  router -> tv      257        256           0        0             1

  Attempts      total  acked  too weak  collided  hidden  ack lost  duplicates
  router -> tv    256    256         0         0       0         0           0

  Airtime  of the run  share
  router        63.5%  91.5%
  tv             5.9%   8.5%

  No hidden pairs collided.

  `

test "a path from a router on a wall passes north of another wall's end" with scenarios {
  with_tool(() => {
    expect run_command("-", input: open_end_plan) == CommandResult { stdout: open_end_output }
  })
}

const closed_end_plan = `
  {
    "seconds": 0.1,
    "stations": [
      {"name": "router", "x": 0, "y": 0},
      {"name": "tv", "x": 10, "y": 10},
      {"name": "desk", "x": 1000, "y": 0},
      {"name": "printer", "x": 1010, "y": 0}
    ],
    "walls": [
      {"from": {"x": 5, "y": 5}, "to": {"x": 5, "y": 15}, "loss_db": 30},
      {"from": {"x": 0, "y": -5}, "to": {"x": 0, "y": 15}, "loss_db": 0},
      {"from": {"x": 995, "y": 0}, "to": {"x": 1015, "y": 0}, "loss_db": 5},
      {"from": {"x": 1005, "y": 0}, "to": {"x": 1005, "y": -5}, "loss_db": 30}
    ],
    "traffic": [{"from": "router", "to": "tv"}, {"from": "desk", "to": "printer"}],
    "rates": [{"mbps": 54, "min_snr_db": 20}],
    "radio": {"fading_db": 0}
  }
  `

const closed_end_output = `
  0.1 s, seed 1, retry limit 6, window 15 to 1023: 0.00 Mb/s in all

  Throughput (Mb/s)  offered  delivered  mean rate  airtime share
  router -> tv           max       0.00       54.0          47.3%
  desk -> printer        max       0.00       54.0          52.7%

  Delay (ms)       mean  median  99%  max
  router -> tv        -       -    -    -
  desk -> printer     -       -    -    -

  Frames           offered  delivered  queue full  gave up  still queued
  router -> tv           9          0           0        8             1
  desk -> printer       10          0           0        9             1

  Attempts         total  acked  too weak  collided  hidden  ack lost  duplicates
  router -> tv        62      0        62         0       0         0           0
  desk -> printer     69      0        69         0       0         0           0

  Airtime  of the run  share
  router        15.4%  47.3%
  tv             0.0%   0.0%
  desk          17.1%  52.7%
  printer        0.0%   0.0%

  No hidden pairs collided.

  `

test "a wall north of its end blocks such a path, and one along a wall keeps its side"
    with scenarios {
  with_tool(() => {
    expect run_command("-", input: closed_end_plan) == CommandResult { stdout: closed_end_output }
  })
}
