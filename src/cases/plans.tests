// What the cases in this folder share. Each case runs the whole command on a plan, and checks what
// it prints.
import json
import ../main { run_tool }
import ../rooms { fast, no_backoff, point, slow, wall }
import ../scenario { Radio, Rate, Scenario, Station, Traffic }

// What the command prints for a plan. It has to succeed, with no complaint.
pub fn output_for(plan: Scenario, options: Str = "") -> Text {
  result = run_tool("- {options}", input: json.encode(plan))
  expect (result.exit_code, result.stderr) == (0, "")
  result.stdout
}

pub fn station(name: Str, x: Int, y: Int) -> Station { Station { name, x: F64(x), y: F64(y) } }

pub const router = station("router", 0, 0)
pub const no_fading = Radio { fading_db: 0.0 }
pub const two_rates: List<Rate> = [slow, fast]

pub const three_rates: List<Rate> = [slow, Rate { mbps: 24.0, min_snr_db: 17.0 }, fast]

// Those of the plans in examples/.
pub const eight_rates: List<Rate> = [
  slow,
  Rate { mbps: 9.0, min_snr_db: 10.0 },
  Rate { mbps: 12.0, min_snr_db: 12.0 },
  Rate { mbps: 18.0, min_snr_db: 14.0 },
  Rate { mbps: 24.0, min_snr_db: 17.0 },
  Rate { mbps: 36.0, min_snr_db: 21.0 },
  Rate { mbps: 48.0, min_snr_db: 25.0 },
  fast,
]

// The router and these stations, each of which always has a frame for it.
pub fn sending_to_router(senders: [Station], rates: [Rate], bytes: Int = 1500) -> Scenario {
  Scenario {
    stations: [router] + senders,
    traffic: senders.map(sender => Traffic { from: sender.name, to: "router", bytes }),
    rates: copy rates,
  }
}

// The shed is out of range, so every attempt fails.
pub const far_shed = Scenario {
  stations: [router, station("shed", 200, 0)],
  traffic: [Traffic { from: "router", to: "shed" }],
  rates: two_rates,
  radio: no_fading,
  access: no_backoff,
}

// Two walls hide the senders from each other. They always start together, ten times.
pub const hidden_pair = Scenario {
  ..sending_to_router(
    [station("a", -5, 0), Station { ..station("b", 5, 0), power_dbm: 14.0 }],
    [slow],
    bytes: 99,
  ),
  seconds: 0.00289,
  walls: [wall(point(-2, -5), point(-2, 5), 15.0), wall(point(2, -5), point(2, 5), 15.0)],
  radio: no_fading,
  access: no_backoff,
}

// The plan in examples/hidden.json.
pub const walled_home = Scenario {
  stations: [router, station("laptop", -7, 0), station("camera", 7, 0)],
  walls: [wall(point(-3, -4), point(-3, 4), 12.0), wall(point(3, -4), point(3, 4), 12.0)],
  traffic: [
    Traffic { from: "laptop", to: "router" },
    Traffic { from: "camera", to: "router", mbps: 4.0 },
  ],
  rates: eight_rates,
}
