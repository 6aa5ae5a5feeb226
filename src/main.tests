// These tests run the real main on a simulated machine, to try its input, options, forms of output
// and refusals. The tests in cases/ use it to try whole networks.
import json
import server/scenarios { CommandResult, run_command, start_command }
import ./cases/plans { hidden_pair, no_fading, output_for, three_rates, walled_home }
import ./scenario { Scenario }

with scenarios

// With no backoff, each exchange takes 289 us, so there's time for ten.
const room_plan = `
  {
    "seconds": 0.00289,
    "stations": [{"name": "路由器", "x": 0, "y": 0}, {"name": "tv", "x": 3, "y": 4}],
    "walls": [{"from": {"x": 2, "y": -5}, "to": {"x": 2, "y": 5}, "loss_db": 6}],
    "traffic": [{"from": "路由器", "to": "tv", "bytes": 99}],
    "rates": [{"mbps": 6, "min_snr_db": 9}],
    "radio": {"fading_db": 0},
    "access": {"cw_min": 0, "cw_max": 0}
  }
  `

const room_report = `
  0.00289 s, seed 1, retry limit 6, window 0 to 0: 2.74 Mb/s in all

  Throughput (Mb/s)  offered  delivered  mean rate  airtime share
  路由器 -> tv           max       2.74        6.0         100.0%

  Delay (ms)    mean  median   99%   max
  路由器 -> tv  0.23    0.23  0.23  0.23

  Frames        offered  delivered  queue full  gave up  still queued
  路由器 -> tv       11         10           0        0             1

  Attempts      total  acked  too weak  collided  hidden  ack lost  duplicates
  路由器 -> tv     10     10         0         0       0         0           0

  Airtime  of the run  share
  路由器        69.2%  83.7%
  tv            13.5%  16.3%

  No hidden pairs collided.

  `

fn with_tool(scene: fn()) {
  scenarios.run(main, autostart: false, files: [("room.json", room_plan)], scene)
}

// Runs the command once, on a new machine.
pub fn run_tool(arguments: Str, input: Str = "") -> CommandResult {
  var result = CommandResult {}
  with_tool(() => result = run_command(arguments, input: input))
  result
}

pub fn refusal(message: Str) -> CommandResult {
  CommandResult { exit_code: 2, stderr: "airtime: {message}\n" }
}

test "prints a report for a file, or for standard input" {
  expect run_tool("room.json") == CommandResult { stdout: room_report }
  expect run_tool("-", input: room_plan) == CommandResult { stdout: room_report }
}

test "a reader that goes away ends the tool with 141" {
  with_tool(() => {
    process = start_command("room.json")
    process.close_output()
    expect process.wait_for_exit(1m) == 141
  })
}

test "options replace the scenario's settings" {
  expect run_tool("room.json -r 2 --cw-min 3 --cw-max 7 --seed 9 --seconds 0.5").stdout
    .starts_with("0.5 s, seed 9, retry limit 2, window 3 to 7:")
  expect run_tool("room.json --cw-min 3") == refusal("cw_min 3 is above cw_max 0")
  expect run_tool("room.json {each("-r -1", "--seconds 0", "--seconds nan")}").exit_code == 2
}

test "JSON has a full report for each run" {
  printed = output_for(hidden_pair, "-r 0 -r 4 --json")
  runs = json.decode_strict<List<report.Report>>(printed)
  expect runs.map(each => each.flows[0].frames.dropped_retry_limit) == [10, 2]
  expect runs[1].hidden_pairs[0].second.name == "b"
  expect printed.contains(`"delay_ms": null`)
}

test "JSON has every field of a report, in order" {
  var plan = Scenario { ..walled_home, seconds: 0.02, rates: three_rates, radio: no_fading }
  for edit traffic in plan.traffic { traffic.bytes = 300 }
  plan.traffic[1].mbps = 1.0
  expect output_for(plan, "--json") == `
    [
      {
        "seconds": 0.02,
        "seed": 1,
        "retry_limit": 6,
        "cw_min": 15,
        "cw_max": 1023,
        "rts_bytes": null,
        "rts_retry_limit": 6,
        "throughput_mbps": 3.48,
        "flows": [
          {
            "from": "laptop",
            "to": "router",
            "offered_mbps": null,
            "throughput_mbps": 3.36,
            "mean_rate_mbps": 16.894736842105264,
            "airtime_share": 0.7676099979343111,
            "delay_ms": {
              "mean": 0.6285357142857143,
              "median": 0.274,
              "p99": 6.125,
              "max": 6.125
            },
            "frames": {
              "offered": 29,
              "delivered": 28,
              "dropped_queue_full": 0,
              "dropped_retry_limit": 0,
              "dropped_expired": 0,
              "queued": 1,
              "duplicates": 0
            },
            "attempts": {
              "total": 38,
              "acknowledged": 28,
              "too_weak": 0,
              "collided": 0,
              "hidden": 10,
              "ack_lost": 0,
              "rts_failed": 0
            }
          },
          {
            "from": "camera",
            "to": "router",
            "offered_mbps": 1,
            "throughput_mbps": 0.12,
            "mean_rate_mbps": 13.2,
            "airtime_share": 0.2323900020656889,
            "delay_ms": {
              "mean": 0.522,
              "median": 0.522,
              "p99": 0.522,
              "max": 0.522
            },
            "frames": {
              "offered": 9,
              "delivered": 1,
              "dropped_queue_full": 0,
              "dropped_retry_limit": 1,
              "dropped_expired": 0,
              "queued": 7,
              "duplicates": 0
            },
            "attempts": {
              "total": 10,
              "acknowledged": 1,
              "too_weak": 0,
              "collided": 0,
              "hidden": 9,
              "ack_lost": 0,
              "rts_failed": 0
            }
          }
        ],
        "stations": [
          {
            "name": "router",
            "on_air_share": 0.05655,
            "airtime_share": 0.07787647180334642
          },
          {
            "name": "laptop",
            "on_air_share": 0.5028,
            "airtime_share": 0.6924189217103904
          },
          {
            "name": "camera",
            "on_air_share": 0.1668,
            "airtime_share": 0.22970460648626317
          }
        ],
        "hidden_pairs": [
          {
            "first": {
              "name": "laptop",
              "attempts_lost": 10,
              "hears_dbm": -90.08384107
            },
            "second": {
              "name": "camera",
              "attempts_lost": 9,
              "hears_dbm": -90.08384107
            }
          }
        ]
      }
    ]

    `
}

test "JSON always has the RTS settings and the failed RTSs" {
  printed = run_tool("room.json --json").stdout.words().list().join(" ")
  expect printed.contains(`"cw_max": 0, "rts_bytes": null, "rts_retry_limit": 6, "throughput_mbps"`)
  expect printed.contains(`"ack_lost": 0, "rts_failed": 0 }`)

  options = "--rts-bytes 98 --rts-bytes off --rts-retry-limit 2"
  runs = json.decode_strict<List<report.Report>>(output_for(hidden_pair, "--json {options}"))
  expect runs.map(each => (each.rts_bytes, each.rts_retry_limit, each.flows[0].attempts.rts_failed))
    == [(some(98), 2, 19), (none, 2, 0)]
}

test "the tables show RTS/CTS if rts_bytes or either option is given" {
  in_access = room_plan.replace(`"cw_min"`, `"rts_bytes": 500, "cw_min"`)
  in_station = room_plan.replace(`"y": 4`, `"y": 4, "rts_bytes": 0`)
  only_a_limit = room_plan.replace(`"cw_min"`, `"rts_retry_limit": 2, "cw_min"`)
  cases: List<(Text, Text, Text)> = [
    (room_plan, "--rts-bytes off", "off, RTS retries 6"),
    (room_plan, "--rts-retry-limit 6", "off, RTS retries 6"),
    (only_a_limit, "--rts-bytes 99", "99, RTS retries 2"),
    (in_access, "", "500, RTS retries 6"),
    (in_access, "--rts-bytes off", "off, RTS retries 6"),
    (in_station, "", "by station, RTS retries 6"),
    (in_station, "--rts-bytes off", "by station, RTS retries 6"),
    (in_station, "--rts-bytes 99", "99, RTS retries 6"),
  ]

  expect run_tool("-", input: only_a_limit) == CommandResult { stdout: room_report }
  for (input, options, shown) in cases {
    printed = run_tool("- {options}", input: input).stdout
    expect printed.contains("window 0 to 0, RTS bytes {shown}: 2.74 Mb/s")
    expect printed.contains("ack lost  RTS failed  duplicates")
  }
}

test "the tables show expired frames if a flow has a lifetime, and JSON always does" {
  long_lived = room_plan.replace(`"bytes"`, `"lifetime_ms": 1000000000, "bytes"`)
  expect run_tool("-", input: long_lived).stdout.contains("gave up  expired  still queued")
  printed = run_tool("room.json --json").stdout
  expect printed.words()
    .list()
    .join(" ")
    .contains(`"dropped_retry_limit": 0, "dropped_expired": 0, "queued"`)
  expect run_tool("- --json", input: long_lived).stdout == printed
}

test "bad RTS options are refused" {
  for bad in ["-1", "10000001", "1.5", "on", "OFF"] {
    expect run_tool("room.json --rts-bytes {bad}").exit_code == 2
  }

  for bad in ["-1", "1000001", "off"] {
    expect run_tool("room.json --rts-retry-limit {bad}").exit_code == 2
  }

  expect run_tool("room.json --rts-bytes 10000000 --rts-retry-limit 1000000").exit_code == 0
}

test "says what's wrong with its input" {
  expect run_tool("x") == refusal(`"x": no such file or folder`)
  expect run_tool("-", input: "") == refusal("-: must be JSON, but is empty")
  expect run_tool("-", input: room_plan.replace(`"to": "tv"`, `"to": "pc"`))
    == refusal(`-: traffic[0].to: no station is named "pc"`)
  expect run_tool("").exit_code == 2
  expect run_tool("--help").stdout.contains("usage")
}

test "a station's rts_bytes can't be negative" {
  expect run_tool("-", input: room_plan.replace(`"x": 3`, `"x": 3, "rts_bytes": -1`))
    == refusal("-: stations[1].rts_bytes: must be 0 to 10000000")
}

test "a lifetime can't be 0" {
  expect run_tool("-", input: room_plan.replace(`"bytes"`, `"lifetime_ms": 0, "bytes"`))
    == refusal("-: traffic[0].lifetime_ms: must be 1 to 1000000000")
}

test "a wall has to have some length" {
  expect run_tool("-", input: room_plan.replace(`"y": -5`, `"y": 5`))
    == refusal("-: walls[0]: has no length")
}
