# airtime

Simulates wireless stations that back off, collide and adapt their rates on one shared channel. Give
it positions, walls, traffic and a table of rates. It reports throughput, delay, airtime share and
the pairs of stations that collide because they can't hear each other.

    stet build -o tmp/airtime
    tmp/airtime examples/hidden.json        # two walls hide a laptop from a camera
    tmp/airtime examples/slow-device.json   # one old tablet takes 79% of the airtime

To try other retry settings, use `-r` (the retry limit), `--cw-min`, `--cw-max` and `--seed`. Repeat
them to get a row for each combination. All the rows with one seed meet the same arrivals and fades.

    $ tmp/airtime examples/hidden.json -r 1 -r 6 -r 12
    Retries   window  seed  Mb/s  slowest flow  worst 99% (ms)  gave up  queue full  hidden
    1        15-1023     1  0.19          0.08          451.73    77.6%       17.7%   98.2%
    6        15-1023     1  1.00          0.49         1790.00    13.8%       63.1%   86.6%
    12       15-1023     1  1.83          0.90         1660.00     3.6%       57.3%   73.2%

To try RTS/CTS, use `--rts-bytes` (a number or `off`) and `--rts-retry-limit`, which repeat in the
same way. A station's own `rts_bytes` overrides the option.

    $ tmp/airtime examples/hidden.json --rts-bytes off --rts-bytes 500
    Retries   window  RTS bytes  RTS retries  seed   Mb/s  slowest flow  worst 99% (ms)  gave up  queue full  hidden  RTS failed
    6        15-1023        off            6     1   1.00          0.49         1790.00    13.8%       63.1%   86.6%        0.0%
    6        15-1023        500            6     1  14.32          3.94          226.00     0.4%        0.0%    0.8%       18.0%

To have a flow discard old frames, give it a `lifetime_ms`. This is the same home, with 50 ms for the
camera's frames.

    $ tmp/airtime examples/live-camera.json -r 2 -r 12
    Retries   window  seed  Mb/s  slowest flow  worst 99% (ms)  gave up  queue full  expired  hidden
    2        15-1023     1  0.19          0.08           51.98    29.6%        0.0%    66.8%   98.2%
    12       15-1023     1  1.87          0.09           67.98     4.0%        0.0%    51.6%   75.9%

`--seconds` sets how long to simulate, `--json` prints every run's full report, and `-` reads the
scenario from standard input. It exits with 2 for bad input, and 3 if it can't write its output.

## The scenario
A scenario is JSON, like those in examples/. A field with no default is required.

| Field | Default | Meaning |
|-|-|-|
| `seconds`, `seed` | 10, 1 | How long to simulate, and which random numbers to use |
| **`stations`**: `name`, `x`, `y` | | A position in meters |
| `power_dbm` | 15 | Transmit power |
| `max_mbps` | no limit | The fastest rate that it can send or receive |
| `rts_bytes` | as in `access` | For what it sends, in place of `access.rts_bytes` and `--rts-bytes` |
| **`walls`**: `from`, `to`, `loss_db` | no walls | The two ends, each `{"x": …, "y": …}`, and the loss in crossing it |
| **`traffic`**: `from`, `to` | | A flow between two stations, by name |
| `mbps` | always has a frame | The offered load |
| `bytes` | 1500 | Each frame's payload |
| `arrivals` | `"steady"` | Or `"random"`, for Poisson arrivals |
| `lifetime_ms` | nothing expires | How long after it's offered a frame's time runs out. A whole number from 1 to 1000000000 |
| **`rates`**: `mbps`, `min_snr_db` | | A data rate, and how far its signal must be above noise plus interference |
| **`radio`**: `noise_dbm` | -91 | The noise floor |
| `sense_dbm` | -82 | The received power at which the channel is busy. It alone decides what's heard, so lower it for a radio that defers to everything it can decode |
| `loss_at_1m_db`, `loss_exponent` | 46.7, 3 | Log-distance path loss |
| `fading_db`, `fading_ms` | 3, 20 | The standard deviation of each link's log-normal fading, and how long a fade lasts |
| **`access`**: `retry_limit` | 6 | A frame is given up once its unacknowledged data frames exceed this |
| `rts_bytes` | off | A frame with a larger payload is protected by RTS/CTS. 0 to 10000000 |
| `rts_retry_limit` | 6 | A frame is also given up once its failed RTSs exceed this |
| `cw_min`, `cw_max` | 15, 1023 | The backoff is 0 to this many slots. It goes 15, 31, 63… with each retry of either kind |
| `rate_up_after`, `rate_down_after` | 10, 2 | The successes or failures in a row that change the rate by a step (ARF) |
| `queue_frames` | 100 | The size of each flow's queue |
| `slot_us`, `sifs_us` | 9, 16 | The pause before a countdown (DIFS) is `sifs_us` plus two slots |
| `preamble_us`, `header_bytes` | 20, 36 | Each frame's overhead |

NOTES.md has the finer points of the model.

## How long it takes
Ten simulated seconds of a home take under 0.01 s. These times are for ten seconds of busy pairs in
rows of ten, with the examples' rates, measured on one core of an AMD EPYC.

| Floor | 200 stations | 1,000 stations |
|-|-:|-:|
| One room, with the pairs 1 m apart | 0.1 s | 0.8 s |
| Crowded, 30 m apart | 3.4 s | 49 s |
| Wide, 100 m apart | 17 s | 4.6 minutes |

The time is in step with the attempts, and a wide floor has room for five or six times as many as a
crowded one. Each takes about 7 us among 200 stations and 20 us among 1,000, or twice that with
RTS/CTS. Memory grows with the square of the number of stations.

Walls add a fixed time to each run, and so to each row of a comparison. It grows with their number
and with the square of the stations. With 1,000 stations, 400 scattered walls add 0.5 s, 2,400 add
4.4 s and 10,000 add 25 s.

## Reading the report
- **Throughput** counts delivered payload. The mean rate is the average over attempts that sent data.
- **Delay** runs from when a frame is offered until its first copy has arrived. Dropped frames have
  none. The median and the 99% figure are rounded up by at most 1%. An attempt isn't interrupted
  once its backoff is drawn, so a delay can exceed `lifetime_ms`.
- **Frames** are delivered, dropped (`queue full`, `gave up` at either retry limit, or `expired`) or
  still queued. One that arrived is delivered, even if its sender later gave up or ran out of time.
- **Attempts** are `acked`, `too weak` even without interference, `collided` with a station that
  wasn't hidden, lost to a `hidden` station, or received with the `ack lost`. One that sent no data
  is `RTS failed`, whatever the cause. `duplicates` are the extra copies that the receiver threw
  away.
- **Airtime share** divides up all the time spent transmitting. A flow's includes its RTSs, CTSs and
  acknowledgments, and a station's is what it sent itself. `of the run` is out of the simulated
  time, so it can add up to over 100% when transmissions overlap.
- **Hidden pairs** shows how many attempts each lost to the other, counting spoiled RTSs, CTSs and
  acknowledgments, and their levels before fading. A pair whose levels are above `sense_dbm` was
  hidden only in fades.
- In a comparison, `gave up`, `queue full` and `expired` are shares of the offered frames, and
  `hidden` and `RTS failed` are shares of the attempts. The worst 99% delay is `-` if some flow had
  frames and delivered none.
- The tables show `expired` only if some flow has a lifetime. JSON always has `dropped_expired`.
- The tables show RTS/CTS only if `rts_bytes` or either option is given, and JSON always does.
  `RTS bytes` is the run's `access` value. With none it's `off`, or `by station` if any station has
  its own.

## What's proved, and what's tested
An *exchange* here is data and the time for its acknowledgment, or an RTS and the time until its data
is due. These rules are proved for every run that doesn't panic:
- **No station starts an RTS or data while it senses a busy channel.** The channel is busy during an
  exchange whose RTS or data the station sent, heard, received or cleared, and during a CTS's
  reservation. It's also busy while the signals in the air add up to `sense_dbm` or more.
- **No station starts an RTS or data once data that its own CTS cleared is under way.** That it
  doesn't start in the same microsecond as that data is only tested.
- **A backoff count freezes while the channel is busy.** After a full pause, it goes on from where it
  stopped. The station sends just as it runs out, unless the channel turns busy then. When a count is
  drawn, and its size, are only tested.
- **Data that's larger than its sender's `rts_bytes` goes only after its own CTS arrived,** and only
  when it's due. That it does go if the channel is free, and that smaller frames skip the RTS, are
  only tested.
- **An RTS that arrives is answered if its receiver senses a free channel, and only then.** Other
  stations' RTSs that have ended don't count. The case where another signal ends in the same
  microsecond is only tested.
- **A CTS reserves the channel at just those third stations that hear it and aren't sending.** No
  reservation is cut short.
- **Each flow's offered frames equal those delivered, dropped and still queued,** both during the
  run and in the report.
- **No frame is counted as delivered twice,** whatever happens to its acknowledgments.
- **A sender keeps a frame until it's acknowledged, out of time or past either retry limit.** Neither
  retry count resets the other.
- **No backoff is drawn for a frame whose time has run out, and no frame expires early.** Nothing
  expires in a flow with no lifetime. That a frame is kept until its attempt ends, and whether an
  expiry makes room for an arrival, are only tested.
- **A signal survives if the sum of the others at its receiver stays within what it can bear,** from
  start to end, and only then. That a frame is still lost if its receiver is about to answer another
  is only tested, and so is which one it takes of several that end together.
- **A station that's blamed for a collision is hidden if one of the two didn't hear the other,** and
  only then. Who is blamed, and who heard whom, are only tested.
- **Rate adaptation moves a step at a time,** never up after lost data or a lost acknowledgment, and
  never down after a success. A failed RTS leaves it alone. When it moves, and that data goes at the
  rate that it chose, are only tested.
- **A flow's kinds of attempts add up to its total.** Sorting them into kinds is only tested.

Those proofs rely on these jobs, which are only tested:
- **Levels:** path loss, walls, fading, converting to milliwatts, and working out what a signal can
  bear. Also turning each power into the whole number that's added up, and that sums count to nine
  places of a dB, so that a limit that's met on paper is met.
- **Times:** how long a frame, an exchange, a reservation, a slot or the pause lasts. Also when
  frames are offered, and noting that time, from which a lifetime is counted.
- **Results:** that data, an RTS, a CTS or an acknowledgment counts as arrived only if its signal
  survived, and that each attempt is recorded once, for the right flow.
- **Settings:** reading the scenario, and applying the options to it.

The compiler checks that a run uses no clock, file or outside randomness, so a scenario and its seed
always give the same report.

These are only tested too:
- The order in which a station serves its flows, including after an expiry.
- Throughput, delay, airtime, the hidden pairs' totals, and printing the report.
- That a run ends, in a time that's in step with its attempts.
- That the order of the stations changes nothing but which random numbers they get.
- That the RTS settings change nothing where no frame is protected, and that a scenario with no
  lifetimes gives the numbers that it always did.

The main tests:
- src/audit.tests replays random networks, with and without RTS/CTS and lifetimes, one microsecond at
  a time. It checks each draw, countdown, start, reception and answer, who is blamed, and who was
  hidden.
- src/recount.tests keeps a plain list of every frame in such networks, and works out again each
  queue, turn and rate, and every result in the report.
- Both take levels and arrival times from the program. Those have tests of their own.
- src/floor_plan.tests draws rooms, and checks that they have no gaps wherever the stations stand.
  It also checks which side of a wall's end each path passes.
- src/decimals.tests meets each limit exactly, with decimal levels, sums and rates.
- Collision rates are compared with Bianchi's analysis of 802.11. Nothing has been compared with
  real hardware.

Checked at run time: the ranges of the scenario's values, indexes and overflow, and that time never
goes back, frames join a queue in order, no frame is in two attempts at once, no power is negative,
a spoiled signal has another to blame, and no frame takes under a microsecond.
