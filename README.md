# airtime

airtime is for trying a router's retry settings before you build them. It simulates wireless stations
that share one channel, where they back off, collide and adapt their rates. You give it positions,
walls, traffic and a table of rates. It reports throughput, delay, airtime share and the *hidden
pairs*, which are stations that collide because they can't hear each other.

The model is 802.11's basic access and RTS/CTS, with 802.11a's timing as the default. It has no
aggregation or beacons, and it hasn't been compared with real hardware.

## A first run
Build the program from the project's top folder.

    stet build -o tmp/airtime

In this scenario, a laptop and a camera are each 30 m from a router, on opposite sides. The laptop
sends as much as it can, and the camera offers 2 Mb/s. Paste it into a shell.

```sh
tmp/airtime - <<'END'
{
  "stations": [
    {"name": "router", "x": 0, "y": 0},
    {"name": "laptop", "x": -30, "y": 0},
    {"name": "camera", "x": 30, "y": 0}
  ],
  "traffic": [
    {"from": "laptop", "to": "router"},
    {"from": "camera", "to": "router", "mbps": 2}
  ],
  "rates": [{"mbps": 6, "min_snr_db": 9}, {"mbps": 24, "min_snr_db": 17}]
}
END
```

It prints this report.

```text
10 s, seed 1, retry limit 6, window 15 to 1023: 1.67 Mb/s in all

Throughput (Mb/s)  offered  delivered  mean rate  airtime share
laptop -> router       max       0.87        6.1          50.5%
camera -> router      2.00       0.79        6.2          49.5%

Delay (ms)           mean   median      99%      max
laptop -> router     5.53     2.21    24.90    57.64
camera -> router  1018.53  1090.00  1310.00  1313.14

Frames            offered  delivered  queue full  gave up  still queued
laptop -> router      941        729           0      211             1
camera -> router     1667        659         693      218            97

Attempts          total  acked  too weak  collided  hidden  ack lost  duplicates
laptop -> router   3028    724        58         5    2233         8           3
camera -> router   2986    659        44         5    2277         1           1

Airtime  of the run  share
router         0.5%   0.4%
laptop        62.3%  50.2%
camera        61.2%  49.3%

Hidden pairs (A, B)  A lost  B lost  A hears B (dBm)  B hears A (dBm)
laptop, camera         2237    2278            -85.0            -85.0
```

The camera gets only 0.79 Mb/s through, and its frames wait about a second. The last table says why.
The two get each other's signals at -85 dBm, and a station only waits for -82 dBm or more. So they
talk over each other, and lose about three quarters of their attempts under `hidden`.

The `-` reads the scenario from standard input, and you can name a file in its place. There are three
in examples/:
- In hidden.json, two walls hide a laptop from a camera.
- live-camera.json is the same home, but the camera discards frames that are 50 ms old.
- In slow-device.json, one old tablet takes 79% of the airtime.

## Comparing settings
To try other retry settings, use `-r` (the retry limit), `--cw-min`, `--cw-max` and `--seed`. Repeat
them to get a row for each combination. All the rows with one seed meet the same arrivals and fades.

    $ tmp/airtime examples/hidden.json -r 1 -r 6 -r 12
    Retries   window  seed  Mb/s  slowest flow  worst 99% (ms)  gave up  queue full  hidden
    1        15-1023     1  0.19          0.08          451.73    77.6%       17.7%   98.2%
    6        15-1023     1  1.00          0.49         1790.00    13.8%       63.1%   86.6%
    12       15-1023     1  1.83          0.90         1660.00     3.6%       57.3%   73.2%

With RTS/CTS, a sender asks before it sends, and the receiver's answer tells its neighbors to keep
quiet. To try it, use `--rts-bytes` (a number or `off`) and `--rts-retry-limit`, which repeat in the
same way. A station's own `rts_bytes` overrides the option.

    $ tmp/airtime examples/hidden.json --rts-bytes off --rts-bytes 500
    Retries   window  RTS bytes  RTS retries  seed   Mb/s  slowest flow  worst 99% (ms)  gave up  queue full  hidden  RTS failed
    6        15-1023        off            6     1   1.00          0.49         1790.00    13.8%       63.1%   86.6%        0.0%
    6        15-1023        500            6     1  14.32          3.94          226.00     0.4%        0.0%    0.8%       18.0%

To have a flow discard old frames, give it a `lifetime_ms` in the scenario.

    $ tmp/airtime examples/live-camera.json -r 2 -r 12
    Retries   window  seed  Mb/s  slowest flow  worst 99% (ms)  gave up  queue full  expired  hidden
    2        15-1023     1  0.19          0.08           51.98    29.6%        0.0%    66.8%   98.2%
    12       15-1023     1  1.87          0.09           67.98     4.0%        0.0%    51.6%   75.9%

`--seconds` sets how long to simulate, and `--json` prints every run's full report. The program exits
with 2 for bad input, and with 3 if it can't write its output.

## Where a report can mislead
- **One seed can miss a hidden pair.** Steady flows with the same period keep their offset, so they
  either keep colliding or keep missing each other. With both flows of examples/hidden.json at
  0.5 Mb/s, `hidden` is 88.9% on seed 1, and at most 3.1% on seeds 2 to 12. Try several seeds, or give
  the flows `"arrivals": "random"`.
- **Dropped frames flatter the delay.** They have none, so a low retry limit or a short lifetime looks
  quick. With `-r 0`, the worst 99% delay of examples/hidden.json is 2.24 ms, while 98% of its frames
  are given up. Read the delay together with the drops.
- **With RTS/CTS, `hidden` leaves out spoiled RTSs.** They go under `RTS failed`, and the table of
  hidden pairs counts them. In the comparison above, `hidden` falls to 0.8%, but the pair still loses
  19% of its attempts to each other.
- **A comparison's shares pool all the flows.** Beside a busy flow, a light flow's losses can hardly
  show. Run the row by itself, or use `--json`, to see each flow.
- **A link that loses every acknowledgment shows nothing under `gave up` or `expired`.** Its frames
  arrived, so they count as delivered. Look at `ack lost` and `duplicates`.

## Reading the report
- **Throughput** counts delivered payload. The mean rate is the average over attempts that sent data.
- **Delay** runs from when a frame is offered until its first copy has arrived. The median and the 99%
  figure are rounded up by at most 1%. An attempt isn't interrupted once its backoff is drawn, so a
  delay can exceed `lifetime_ms`.
- **Frames** are delivered, dropped (`queue full`, `gave up` at either retry limit, or `expired`) or
  still queued.
- **Attempts** are `acked`, `too weak` even without interference, `collided` with a station that
  wasn't hidden, lost to a `hidden` station, or received with the `ack lost`. One that sent no data
  is `RTS failed`, whatever the cause. `duplicates` are the extra copies that the receiver threw
  away.
- **Airtime share** divides up all the time spent transmitting. A flow's includes its RTSs, CTSs and
  acknowledgments, and a station's is what it sent itself. `of the run` is out of the simulated
  time, so it can add up to over 100% when transmissions overlap.
- **Hidden pairs** shows how many attempts each lost to the other, counting spoiled RTSs, CTSs and
  acknowledgments, and their levels before fading. A pair whose levels are above `sense_dbm` was
  hidden only in fades.
- In a comparison, `gave up`, `queue full` and `expired` are shares of the offered frames, and
  `hidden` and `RTS failed` are shares of the attempts. The worst 99% delay is `-` if some flow had
  frames and delivered none.
- The tables show `expired` only if some flow has a lifetime. JSON always has `dropped_expired`.
- The tables show RTS/CTS only if `rts_bytes` or either option is given, and JSON always does.
  `RTS bytes` is the run's `access` value. With none it's `off`, or `by station` if any station has
  its own.

## The scenario
A scenario is JSON, like those in examples/. A field with no default is required.

| Field | Default | Meaning |
|-|-|-|
| `seconds`, `seed` | 10, 1 | How long to simulate, and which random numbers to use |
| **`stations`**: `name`, `x`, `y` | | A position in meters |
| `power_dbm` | 15 | Transmit power |
| `max_mbps` | no limit | The fastest rate that it can send or receive |
| `rts_bytes` | as in `access` | For what it sends, in place of `access.rts_bytes` and `--rts-bytes` |
| **`walls`**: `from`, `to`, `loss_db` | no walls | The two ends, each `{"x": …, "y": …}`, and the loss in crossing it |
| **`traffic`**: `from`, `to` | | A flow between two stations, by name |
| `mbps` | always has a frame | The offered load |
| `bytes` | 1500 | Each frame's payload |
| `arrivals` | `"steady"` | Or `"random"`, for Poisson arrivals |
| `lifetime_ms` | nothing expires | How long after it's offered a frame's time runs out. A whole number from 1 to 1000000000 |
| **`rates`**: `mbps`, `min_snr_db` | | A data rate, and how far its signal must be above noise plus interference |
| **`radio`**: `noise_dbm` | -91 | The noise floor |
| `sense_dbm` | -82 | The received power at which the channel is busy. It alone decides what's heard, so lower it for a radio that defers to everything it can decode |
| `loss_at_1m_db`, `loss_exponent` | 46.7, 3 | Log-distance path loss |
| `fading_db`, `fading_ms` | 3, 20 | The standard deviation of each link's log-normal fading, and how long a fade lasts |
| **`access`**: `retry_limit` | 6 | A frame is given up once its unacknowledged data frames exceed this |
| `rts_bytes` | off | A frame with a larger payload is protected by RTS/CTS. 0 to 10000000 |
| `rts_retry_limit` | 6 | A frame is also given up once its failed RTSs exceed this |
| `cw_min`, `cw_max` | 15, 1023 | The backoff is 0 to this many slots. It goes 15, 31, 63… with each retry of either kind |
| `rate_up_after`, `rate_down_after` | 10, 2 | The successes or failures in a row that change the rate by a step (ARF) |
| `queue_frames` | 100 | The size of each flow's queue |
| `slot_us`, `sifs_us` | 9, 16 | The pause before a countdown (DIFS) is `sifs_us` plus two slots |
| `preamble_us`, `header_bytes` | 20, 36 | Each frame's overhead |

NOTES.md has the finer points of the model.

## How long it takes
Ten simulated seconds of a home take under 0.01 s. These times are for ten seconds of busy pairs in
rows of ten, with the examples' rates, measured on one core of an AMD EPYC.

| Floor | 200 stations | 1,000 stations |
|-|-:|-:|
| One room, with the pairs 1 m apart | 0.1 s | 0.8 s |
| Crowded, 30 m apart | 3.4 s | 49 s |
| Wide, 100 m apart | 17 s | 4.6 minutes |

The time is in step with the attempts, and a wide floor has room for five or six times as many as a
crowded one. Each takes about 7 us among 200 stations and 20 us among 1,000, or twice that with
RTS/CTS. Memory grows with the square of the number of stations.

Walls add a fixed time to each run, and so to each row of a comparison. It grows with their number
and with the square of the stations. With 1,000 stations, 400 scattered walls add 0.5 s, 2,400 add
4.4 s and 10,000 add 25 s.

## What's proved, and what's only tested
A rule that's *proved* has been checked by the compiler for every run that doesn't stop at an internal
error. One that's *only tested* has been checked on examples and on randomly drawn networks. To run
both kinds of check, use `stet prove --thorough` and then `stet test --thorough --scripts`.

An *exchange* below is data and the time for its acknowledgment, or an RTS and the time until its data
is due.

### Listening before talking
These are proved:
- No station starts an RTS or data while it senses a busy channel.
- A station senses a busy channel during an exchange whose frame it sent, heard, received or cleared,
  and during a CTS's reservation. It also does while the signals add up to `sense_dbm` or more.
- A backoff count freezes while the channel is busy. After a full pause, it goes on from where it
  stopped.
- A station sends just as its count runs out, unless the channel turns busy then.

When a count is drawn, and how large it is, are only tested.

### Counting frames
These are proved:
- Each flow's offered frames equal those delivered, dropped and still queued, both during the run and
  in the report.
- No frame is counted as delivered twice, whatever happens to its acknowledgments.
- A sender keeps a frame until it's acknowledged, out of time or past either retry limit. Neither
  retry count resets the other.
- No backoff is drawn for a frame whose time has run out. No frame expires early, or in a flow with no
  lifetime.
- A flow's kinds of attempts add up to its total.

Sorting attempts into those kinds is only tested. So are the order in which a station serves its
flows, that a frame is kept until its attempt ends, and whether an expiry makes room for an arrival.

### Collisions and rates
These are proved:
- A signal survives exactly if the sum of the others at its receiver stays within what it can bear,
  from start to end.
- A station that's blamed for a collision is called hidden exactly if one of the two didn't hear the
  other.
- A flow's rate moves a step at a time. It never goes up after lost data or a lost acknowledgment, or
  down after a success, and a failed RTS leaves it alone.

Who is blamed is only tested, and so is which frame a receiver takes when it can't answer them all.
So are when the rate moves, and that data goes at the chosen rate.

### RTS/CTS
These are proved:
- Data that's larger than its sender's `rts_bytes` goes only after its own CTS arrived, and only when
  it's due.
- An RTS that arrives is answered exactly if its receiver senses a free channel. Other stations' RTSs
  that have ended don't count.
- A CTS reserves the channel at just those third stations that hear it and aren't sending. No
  reservation is cut short.
- No station starts an RTS or data once data that its own CTS cleared is under way.

It's only tested that cleared data does go if the channel is free, and that smaller frames skip the
RTS. Two ties are only tested too: an RTS that ends in the same microsecond as another signal, and a
station whose count runs out just as data that it cleared begins.

### The rest
The compiler also checks that a run uses no clock, file or outside randomness, so a scenario and its
seed always give the same report.

The proofs rely on these jobs, which are only tested:
- Reading the scenario, and applying the options to it.
- Working out each signal's level from distance, walls and fading, and what it can bear. That includes
  converting it for adding up, so that a limit that's met on paper is met.
- Working out how long each frame, exchange, reservation, slot and pause lasts, and when each frame is
  offered.
- Counting a frame as arrived only if its signal survived, and recording each attempt once, for the
  right flow.

The report's throughput, delay, airtime and hidden pairs' totals are only tested, as is printing them.
It's also only tested that a run ends in a time that's in step with its attempts, that the order of
the stations doesn't matter, and that RTS settings that protect no frame change nothing.

Some things are checked as the program runs. They are the ranges of the scenario's values, indexes and
overflow, and that time never goes back, frames join a queue in order, no frame is in two attempts at
once, no power is negative, a spoiled signal has another to blame, and no frame takes under a
microsecond.

## Finding your way in the code
src/main.stet reads a scenario, sweep.stet makes a run for each combination of settings, and
report.stet adds up each run for tables.stet to print. simulation.stet drives the stations, and
channel.stet carries their exchanges. Each file begins by saying what it's for.

A module's own tests are beside it. These check the program as a whole:
- src/cases/ runs the command on fixed plans, with a file for each subject.
- src/audit.tests replays the drawn networks of src/networks.tests, one microsecond at a time. It
  checks each draw, countdown, start, reception and answer, who is blamed, and who was hidden.
- src/recount.tests keeps a plain list of every frame in such networks. It works out again each queue,
  turn and rate, and every result in the report. Both it and the audit take levels from the program,
  and it takes arrival times too.
- src/decimals.tests meets each limit exactly, with decimal levels, sums and rates.
- src/simulation.tests compares collision rates with Bianchi's analysis of 802.11.
- The scripts in test/ try the built program's limits and speed, and the examples on this page.
