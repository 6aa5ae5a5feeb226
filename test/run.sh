#!/bin/sh
# Tests the output and exit codes of the built program, $PROGRAM. It runs in an empty folder.
set -e
set -u

# Runs a command, saves what it prints in the files out and err, and checks its exit code.
expect_exit() {
  expected_code=$1
  shift
  code=0
  "$@" > out 2> err || code=$?
  if [ "$code" != "$expected_code" ]; then
    echo "$*: expected exit code $expected_code, but got $code: $(cat err)"
    exit 1
  fi
}

expect_text() {
  grep -qF -- "$2" "$1" || { echo "expected '$2' in $1, but got: $(cat "$1")"; exit 1; }
}

cat > room.json <<'END'
{
  "stations": [{"name": "router", "x": 0, "y": 0}, {"name": "laptop", "x": 3, "y": 4}],
  "traffic": [{"from": "laptop", "to": "router", "mbps": 3}],
  "rates": [{"mbps": 6, "min_snr_db": 9}]
}
END
expect_exit 0 "$PROGRAM" room.json
expect_text out '3.00 Mb/s in all'

examples=$(dirname "$0")/../examples
expect_exit 0 "$PROGRAM" "$examples/hidden.json"
expect_text out 'laptop, camera'
mv out first
expect_exit 0 "$PROGRAM" "$examples/hidden.json"
diff first out

expect_exit 0 "$PROGRAM" "$examples/slow-device.json"
expect_text out 'No hidden pairs collided.'
grep -Eq '^router -> old tablet .* (78\.[5-9]|79\.[0-4])%$' out \
  || { echo "README.md says that the tablet takes 79% of the airtime: $(cat out)"; exit 1; }

# The first run in README.md prints the report that's shown.
fenced() { sed -n "/^\`\`\`$1\$/,/^\`\`\`\$/p" "$examples/../README.md" | sed '1d;$d'; }
mkdir tmp
ln -s "$PROGRAM" tmp/airtime
expect_exit 0 sh -c "$(fenced sh)"
expect_text out 'Hidden pairs'
fenced text | diff - out

# The comparisons that README.md shows are what the program prints.
for run in 'hidden.json -r 1 -r 6 -r 12' 'hidden.json --rts-bytes off --rts-bytes 500' \
  'live-camera.json -r 2 -r 12'; do
  expect_exit 0 "$PROGRAM" "$examples"/$run
  sed -n "/$run\$/,/^\$/s/^    //p" "$examples/../README.md" | sed 1d | diff - out
done

# So are its figures on where a report can mislead.
sed 's/"to": "router".*}/"to": "router", "mbps": 0.5}/' "$examples/hidden.json" > light.json
expect_exit 0 "$PROGRAM" light.json $(seq 12 | sed 's/^/--seed /')
awk 'NR == 2 { first = $NF } NR > 2 && $NF + 0 > most { most = $NF + 0 } END { print first, most }' \
  out > shares
expect_text shares '88.9% 3.1'
expect_exit 0 "$PROGRAM" "$examples/hidden.json" -r 0 -r 6
expect_text out '2.24    98.0%'

expect_exit 2 "$PROGRAM" missing
expect_text err 'no such file or folder'

if [ -c /dev/full ]; then
  expect_exit 3 sh -c '"$PROGRAM" room.json > /dev/full'
  expect_text err 'the output is incomplete'
fi

expect_exit 0 "$PROGRAM" --help
expect_text out usage
