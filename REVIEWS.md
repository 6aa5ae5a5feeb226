# Reviews
Bugs 1 to 4 below have since been fixed, and a router no longer sends over data that it has cleared.

## 2027-01-07, at 05b1232
Three bugs: one of speed, and two at exact ties. None is in lifetimes, RTS/CTS or counting frames.

### What was tried
- A separate microsecond-by-microsecond model of NOTES.md and the tickets, with the same random
  numbers, on 15,875 networks of 2 to 8 stations, for up to 30 ms each. They had walls, fading,
  RTS/CTS, lifetimes and tiny queues. Every count, delay, airtime and hidden pair's losses agreed.
- 11,693 floor plans on a small grid, against exact geometry. 13 differed, all as in bug 2.
- 6,000 scenarios with values at the ends of their ranges. None panicked.
- Bad values and options, Chinese and emoji names, other encodings, cut, doubled and nested files,
  links, pipes, a report as input, and a full disk. Nothing was wrong.
- 1,000 stations, 2,000 flows from one station, a queue of a million, and a simulated day.

### Bug 1: stations that are spread out take minutes, where README.md says seconds
The input is 100 busy pairs, 100 m apart:

```sh
python3 -c 'import json; n = 200; print(json.dumps({
  "stations": [{"name": str(i), "x": i // 2 % 10 * 100 + i % 2 * 3, "y": i // 20 * 100}
               for i in range(n)],
  "traffic": [{"from": str(i), "to": str(i ^ 1)} for i in range(n)],
  "rates": json.load(open("examples/hidden.json"))["rates"]}))' | tmp/main -
```

**Right:** README.md says that ten simulated seconds take about 7 s for 200 busy stations, and 4
minutes for 1,000. One such pair alone takes 0.01 s, and these pairs hardly disturb each other.

**Seen:** 117 s, against 7.5 s on the same machine with the pairs 30 m apart. 50 stations take 4 s,
and 100 take 18 s. With `n = 1000`, just `--seconds 0.1` takes 44 s, which would make over an hour
for the default run.

### Bug 2: from a station that's on a wall, a path can pass south of another wall's end
```json
{"stations": [{"name": "router", "x": 0, "y": 0}, {"name": "tv", "x": 10, "y": 10}],
 "walls": [{"from": {"x": 5, "y": 5}, "to": {"x": 5, "y": -5}, "loss_db": 30},
           {"from": {"x": 0, "y": -5}, "to": {"x": 0, "y": 15}, "loss_db": 0}],
 "traffic": [{"from": "router", "to": "tv"}],
 "rates": [{"mbps": 54, "min_snr_db": 20}], "radio": {"fading_db": 0}}
```

**Right:** 30.90 Mb/s, as it prints without the 0 dB wall that the router hangs on. The path meets
the first wall's end at (5, 5), and NOTES.md says that it then passes just north of it.

**Seen:** 0.00 Mb/s, with all 6,080 attempts `too weak`. If the first wall runs to (5, 15) instead,
it should block the path, but the link gets 30.90 Mb/s.

### Bug 3: a station can send while the signals add up to exactly `sense_dbm`
This one is unlikely in a real plan. Ten stations send for the whole run, and each is received at
-85 dBm:

```sh
python3 -c 'import json; print(json.dumps({"seconds": 1,
  "stations": [{"name": str(i), "x": 0, "y": 0, "power_dbm": 0} for i in range(12)],
  "traffic": [{"from": str(i), "to": "11", "bytes": 1000000} for i in range(10)]
    + [{"from": "10", "to": "11", "mbps": 1}],
  "rates": [{"mbps": 6, "min_snr_db": 9}], "access": {"cw_min": 0, "cw_max": 0},
  "radio": {"fading_db": 0, "loss_at_1m_db": 85, "sense_dbm": -75}}))' | tmp/main -
```

**Right:** `10 -> 11` makes no attempt. The signals add up to -75 dBm, and NOTES.md says that a limit
that's met exactly on paper is met. With a loss of 92 and `sense_dbm` at -82, it does make none.

**Seen:** 462 attempts.

### For the owner to decide
These are as README.md and NOTES.md say, but could mislead an engineer.
- **Late frames count as delivered.** Take a call (0.064 Mb/s, 160 bytes, `lifetime_ms` 50) in a room
  with 19 busy stations. Its 99% delay is 121 ms, and its worst is 254 ms. No figure says how many
  frames came in time.
- **Losing frames makes the delay look good.** On examples/hidden.json, `-r 0` shows a worst 99%
  delay of 2 ms while it gives up 98% of the frames. `-r 6` shows 1,790 ms.
- **With RTS/CTS, `hidden` misses most losses to hidden stations.** On that example, with
  `--rts-bytes 500`, a comparison shows 0.8%. The hidden pair lost 3,033 of 16,272 attempts, or 19%.
- **A link that loses every acknowledgment shows 0 under `gave up` and `expired`** (the first open
  question in NOTES.md). With a -20 dBm receiver 10 m away and a 5 ms lifetime, the sender discarded
  1,436 frames, and all count as delivered. A comparison has no column that shows it.
- **Expiry can cost a flow its turn by emptying its queue** (the second open question). A router with
  a call (0.032 Mb/s, 160 bytes, 20 ms) and a busy flow to a device out of range passes the empty
  call over. 42 of its 250 frames expire on a perfect link.

## 2027-01-07, at 65151f7
A second look, where the review above didn't go. It found one more bug. The code hasn't changed, so
the three above are still open.

### What was tried
- 1,500 networks of 2 to 14 stations, for up to 3 s each. All of these agreed:
  - each row of a comparison, its JSON, and a run with those settings in the file
  - the builds from before RTS/CTS and before lifetimes, and this one with those unused
  - the same plan turned, mirrored and moved, with every level raised alike, its walls and rates
    shuffled, and an idle station added
- Shuffling the stations of 3,000 networks with nothing random in them, at the examples' rates.
  Nothing changed. Stations that mirror each other got equal shares, except as in bug 4.
- Ten simulated minutes against formulas for one link's throughput, queueing delay and losses in
  fades, and Poisson counts over 2,000 seeds. They agreed. At light load the delay is up to 30 us
  under a formula that charges every frame a pause.
- Speed with low retry limits, RTS/CTS, 1,000 idle stations, 10 MB frames, a million retries and
  5,000 rows. All were fine. Many walls are slower (see below).

### Bug 4: the order of `stations` decides who gets the channel, if a rate needs under 0 dB
Such a rate is allowed, and is plausible for a spread-spectrum 1 Mb/s.

```json
{"stations": [{"name": "router", "x": 0, "y": 0},
              {"name": "far", "x": -6, "y": 0}, {"name": "near", "x": 5, "y": 0}],
 "traffic": [{"from": "far", "to": "router"}, {"from": "near", "to": "router"}],
 "rates": [{"mbps": 1, "min_snr_db": -3}, {"mbps": 54, "min_snr_db": 26}],
 "radio": {"fading_db": 0}, "access": {"rts_bytes": 0, "cw_min": 3, "cw_max": 7}}
```

**Right:** Apart from chance, the same shares whichever station is listed first, since it's the same
network. And `far` shouldn't beat `near`. Neither README.md nor NOTES.md gives the order a meaning.

**Seen:** `far` gets 11.10 Mb/s and `near` gets 4.21. Swap the two in `stations`, and the figures
swap. On each of seeds 1 to 20, the one listed first gets over 11, and the other under 4.3.

It shows with the default fading and windows too. Put eight busy stations in a ring 5 m from a router,
add that 1 Mb/s rate to the examples' table, and give `--rts-bytes 0`. Averaged over 20 seeds, their
throughputs fall steadily down the list, from 2.68 to 1.26 Mb/s.

### For the owner to decide
- **With steady flows, one seed can miss a hidden pair, and a longer run hardly helps.** Give both
  flows of examples/hidden.json 0.5 Mb/s. Seed 1 loses 89% of its attempts to the hidden pair, and
  seed 2 prints `No hidden pairs collided.` Over 600 s they show 89.1% and 0.0%, where random arrivals
  give about 53% on each of 12 seeds. Nothing warns that steady flows of one period keep their offset.
- **A router can send over the data that it has just cleared.** The ticket has a CTS hold back only
  third stations. Take a 1 Mb/s camera 55 m away, which is decoded (`min_snr_db` 4) but is below
  `sense_dbm`, while the router sends 10 Mb/s at random to a TV. With RTS/CTS and no fading, the router
  spoils 1,242 of the 1,643 frames that it cleared.
- **A comparison can hide what happens to a light flow.** Beside one busy flow, a call that gives up
  203 of its 500 frames shows as 0.8% under `gave up`. And a sensor that delivers all of its
  0.004 Mb/s makes `slowest flow` 0.00 in every row, as if it were starved.
- **Each row of a comparison pays for the walls again.** With 1,000 stations and `--seconds 0.001`,
  a row takes 5 s with 2,400 walls, and 59 s with 10,000. README.md's times don't mention walls.
