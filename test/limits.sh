#!/bin/sh
# Runs the built program, $PROGRAM, on a large network and on values at the ends of their ranges.
set -e
set -u

# Checks that the report in the file out has this many flows, and accounts for all of their frames.
expect_balanced() {
  awk -v flows="$1" '
    /^Frames/ { inside = 1; next }
    /^$/ { inside = 0 }
    inside {
      rows++
      left = $4
      for (i = 5; i <= NF; i++) left -= $i
      if (left != 0) { print; bad = 1 }
    }
    END { exit bad || rows != flows }
  ' out || { echo "expected $1 flows whose frames add up"; exit 1; }
}

# Runs a scenario with this lifetime on each of its flows, and any further options.
run_with_lifetime() {
  sed "s/\"from\": *\"/\"lifetime_ms\": $2, &/g" "$1" > lifetime.json
  shift 2
  "$PROGRAM" lifetime.json "$@" > out
  grep -q '^Frames.* expired ' out
}

# A floor of 200 apartments, each with a router, four devices and two walls.
awk 'BEGIN {
  for (i = 0; i < 200; i++) {
    x = i % 10 * 10; y = int(i / 10) * 10
    stations = stations sprintf(",{\"name\":\"r%d\",\"x\":%d,\"y\":%d}", i, x + 5, y + 5)
    for (k = 0; k < 4; k++) {
      stations = stations sprintf(",{\"name\":\"d%d.%d\",\"x\":%d,\"y\":%d}", i, k, x + 1 + 2 * k, y + 2 + k)
      traffic = traffic sprintf(",{\"from\":\"d%d.%d\",\"to\":\"r%d\"%s}", i, k, i, k ? ",\"mbps\":2" : "")
    }
    wall = ",{\"from\":{\"x\":%d,\"y\":%d},\"to\":{\"x\":%d,\"y\":%d},\"loss_db\":8}"
    walls = walls sprintf(wall, x, y, x + 10, y) sprintf(wall, x, y, x, y + 10)
  }
  printf "{\"stations\":[%s],\"walls\":[%s],", substr(stations, 2), substr(walls, 2)
  printf "\"traffic\":[%s],", substr(traffic, 2)
  print "\"rates\":[{\"mbps\":6,\"min_snr_db\":9},{\"mbps\":54,\"min_snr_db\":26}]}"
}' > floor.json
"$PROGRAM" floor.json --seconds 0.1 > out
expect_balanced 800
grep -q '^Hidden pairs' out
"$PROGRAM" floor.json --seconds 0.1 --rts-bytes 0 > out
expect_balanced 800
run_with_lifetime floor.json 1 --seconds 0.1
expect_balanced 800

cat > largest.json <<'END'
{
  "seconds": 1000000,
  "seed": -9223372036854775808,
  "stations": [
    {"name": "a", "x": -1000000, "y": -1000000, "power_dbm": 200},
    {"name": "b", "x": 1000000, "y": 1000000, "power_dbm": 200}
  ],
  "traffic": [
    {"from": "a", "to": "b", "bytes": 10000000},
    {"from": "b", "to": "a", "bytes": 10000000, "mbps": 0.001, "arrivals": "random"}
  ],
  "rates": [{"mbps": 0.001, "min_snr_db": -200}, {"mbps": 100000, "min_snr_db": 200}],
  "radio": {"noise_dbm": -200, "sense_dbm": 200, "loss_at_1m_db": 0, "loss_exponent": 0,
            "fading_db": 100, "fading_ms": 1000000000},
  "access": {"retry_limit": 1000000, "cw_min": 1, "cw_max": 1048575, "queue_frames": 1000000,
             "slot_us": 1000000, "sifs_us": 1000000, "preamble_us": 1000000, "header_bytes": 10000000}
}
END
"$PROGRAM" largest.json > out
expect_balanced 2
"$PROGRAM" largest.json --rts-bytes 9999999 --rts-retry-limit 1000000 > out
expect_balanced 2
run_with_lifetime largest.json 1000000000
expect_balanced 2
run_with_lifetime largest.json 1
expect_balanced 2

cat > smallest.json <<'END'
{
  "seconds": 2,
  "stations": [{"name": "a", "x": 0, "y": 0}, {"name": "b", "x": 0, "y": 0}],
  "traffic": [{"from": "a", "to": "b", "bytes": 1, "mbps": 8}, {"from": "b", "to": "a", "bytes": 1}],
  "rates": [{"mbps": 100000, "min_snr_db": 0}],
  "radio": {"fading_ms": 1},
  "access": {"retry_limit": 0, "cw_min": 1, "cw_max": 1, "queue_frames": 1000000,
             "slot_us": 1, "sifs_us": 1, "preamble_us": 0, "header_bytes": 0}
}
END
"$PROGRAM" smallest.json > out
expect_balanced 2
"$PROGRAM" smallest.json --rts-bytes 0 --rts-retry-limit 0 > out
expect_balanced 2

# Frames expire from a queue of nearly a million, behind the one that's in an attempt.
run_with_lifetime smallest.json 1000
expect_balanced 2
