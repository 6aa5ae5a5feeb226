// Comparing settings: the order of the rows, and their columns.
import json
import server/scenarios
import ../main { refusal, run_tool }
import ../scenario { Access, Scenario }
import ./plans {
  eight_rates, hidden_pair, output_for, sending_to_router, station, three_rates, walled_home,
}

with scenarios

test "compares settings, a row for each" {
  expect output_for(hidden_pair, "-r 0 -r 4") == `
    Retries  window  seed  Mb/s  slowest flow  worst 99% (ms)  gave up  queue full  hidden
    0           0-0     1  0.00          0.00               -    90.9%        0.0%  100.0%
    4           0-0     1  0.00          0.00               -    66.7%        0.0%  100.0%

    `
  expect run_tool("room.json --seed 1 --seed 2").stdout.lines()[2].words().list()
    == ["6", "0-0", "2", "2.74", "2.74", "0.23", "0.0%", "0.0%", "0.0%"]
}

fn five_phones() -> Scenario {
  phones = List.filled_by(5, i => station("phone {i + 1}", i + 1, 2))
  Scenario { ..sending_to_router(phones, three_rates), seconds: 0.2 }
}

test "rows vary by cw_min, then by cw_max, and then by the seed" {
  options = "--cw-min 3 --cw-min 15 --cw-max 15 --cw-max 255 --seed 1 --seed 2"
  expect output_for(five_phones(), options) == `
    Retries  window  seed  Mb/s  slowest flow  worst 99% (ms)  gave up  queue full  hidden
    6          3-15     1  5.64          0.42          116.54     2.0%        0.0%    0.0%
    6          3-15     2  4.68          0.48           73.59     3.5%        0.0%    0.0%
    6         3-255     1  6.90          0.00               -     0.0%        0.0%    0.0%
    6         3-255     2  5.58          0.00               -     0.0%        0.0%    0.0%
    6         15-15     1  6.00          0.96           37.21     0.9%        0.0%    0.0%
    6         15-15     2  6.66          1.08           37.91     0.0%        0.0%    0.0%
    6        15-255     1  9.24          1.32           59.54     0.0%        0.0%    0.0%
    6        15-255     2  8.88          1.02           97.96     0.0%        0.0%    0.0%

    `
}

test "no row is printed if any of the windows is inside out" {
  expect run_tool("- --cw-min 7 --cw-min 63 --cw-max 31", input: json.encode(five_phones()))
    == refusal("cw_min 63 is above cw_max 31")
}

test "RTS/CTS mends a hidden pair, and rows vary by its two options" {
  options = "--seconds 0.5 --rts-bytes off --rts-bytes 0 --rts-retry-limit 1 --rts-retry-limit 6"
  expect output_for(walled_home, options) == `
    Retries   window  RTS bytes  RTS retries  seed   Mb/s  slowest flow  worst 99% (ms)  gave up  queue full  hidden  RTS failed
    6        15-1023        off            1     1   0.96          0.43          387.44    15.8%       14.8%   87.1%        0.0%
    6        15-1023        off            6     1   0.96          0.43          387.44    15.8%       14.8%   87.1%        0.0%
    6        15-1023          0            1     1  14.69          2.09            4.58    17.7%        0.0%    1.5%       36.6%
    6        15-1023          0            6     1  15.19          3.79           56.60     0.3%        0.0%    1.2%       21.8%

    `
}

test "the options replace the scenario's rts_bytes, and vary before the seed" {
  desks = List.filled_by(5, i => station("pc{i + 1}", i + 1, (i + 1) % 2))
  plan = Scenario {
    ..sending_to_router(desks, eight_rates),
    seconds: 0.3,
    access: Access { rts_bytes: 1000 },
  }

  expect output_for(plan, "-r 2 --rts-bytes 1499 --rts-bytes 1500 --seed 1 --seed 2") == `
    Retries   window  RTS bytes  RTS retries  seed   Mb/s  slowest flow  worst 99% (ms)  gave up  queue full  hidden  RTS failed
    2        15-1023       1499            6     1  24.32          1.68           28.41     0.0%        0.0%    0.0%       19.5%
    2        15-1023       1499            6     2  24.24          1.92           39.63     0.0%        0.0%    0.0%       21.6%
    2        15-1023       1500            6     1  14.96          2.40           29.07     2.8%        0.0%    0.0%        0.0%
    2        15-1023       1500            6     2  12.72          2.08           35.76     3.6%        0.0%    0.0%        0.0%

    `
}

test "a comparison shows expired frames beside the RTS figures" {
  var plan = walled_home
  plan.traffic[1].lifetime_ms = 50
  expect output_for(plan, "--seconds 0.5 -r 2 -r 12 --rts-bytes off --rts-bytes 500") == `
    Retries   window  RTS bytes  RTS retries  seed   Mb/s  slowest flow  worst 99% (ms)  gave up  queue full  expired  hidden  RTS failed
    2        15-1023        off            6     1   0.22          0.02           51.81    36.8%        0.0%    52.1%   97.5%        0.0%
    2        15-1023        500            6     1  14.98          3.36           54.50     1.1%        0.0%     2.4%    1.0%       23.0%
    12       15-1023        off            6     1   2.21          0.02           52.10     4.0%        0.0%    33.5%   71.4%        0.0%
    12       15-1023        500            6     1  14.52          3.84           49.30     0.3%        0.0%     0.5%    0.8%       23.2%

    `
}
