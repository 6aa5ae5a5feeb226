#!/bin/sh
# Checks that the time that the built program, $PROGRAM, takes on a floor is in step with its
# attempts. It only compares runs with each other, by processor time, so a slow machine doesn't
# matter.
set -e
set -u

# Writes rows of ten busy pairs to floor.json, given the stations and the meters between pairs.
lay_out() {
  awk -v count="$1" -v apart="$2" 'BEGIN {
    for (i = 0; i < count; i++) {
      x = int(i / 2) % 10 * apart + i % 2 * 3; y = int(i / 20) * apart
      stations = stations sprintf(",{\"name\":\"%d\",\"x\":%d,\"y\":%d}", i, x, y)
      traffic = traffic sprintf(",{\"from\":\"%d\",\"to\":\"%d\"}", i, i + 1 - i % 2 * 2)
    }
    split("6 9 12 18 24 36 48 54", mbps); split("9 10 12 14 17 21 25 26", snr)
    for (i = 1; i <= 8; i++) rates = rates sprintf(",{\"mbps\":%d,\"min_snr_db\":%d}", mbps[i], snr[i])
    printf "{\"stations\":[%s],\"traffic\":[%s],", substr(stations, 2), substr(traffic, 2)
    printf "\"rates\":[%s]}\n", substr(rates, 2)
  }' > floor.json
}

# Runs floor.json with these options, and prints the nanoseconds that it took for each attempt.
time_attempts() (
  "$PROGRAM" floor.json --json "$@" > out
  times > times
  awk -F '[ms:]' '
    FILENAME == "times" { seconds = 60 * $1 + $2 }
    /"total"/ { attempts += $2 }
    END { printf "%d\n", 1e9 * seconds / attempts }
  ' times out
)

# Given the stations, the seconds for a crowded floor and for wider ones, and --rts-bytes.
compare_floors() {
  lay_out "$1" 30
  crowded=$(time_attempts --seconds "$2" --rts-bytes "$4")
  for apart in 60 100 300; do
    lay_out "$1" "$apart"
    wide=$(time_attempts --seconds "$3" --rts-bytes "$4")
    echo "$1 stations, RTS $4: $wide ns an attempt at $apart m, and $crowded at 30 m"
    [ "$wide" -le $((2 * crowded)) ] || status=1
  done
}

status=0
for rts in off 0; do
  compare_floors 200 2 0.5 "$rts"
  compare_floors 1000 0.2 0.05 "$rts"
done
exit "$status"
