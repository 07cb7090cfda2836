#!/bin/sh
# Runs the built program, $PROGRAM, with real processes, signals and clocks.
set -eu
export FUELREC_DATA=records

recorder=
trap '[ -z "$recorder" ] || kill -KILL "$recorder"' EXIT

# Fast meters, so that the test needn't wait for fuel to flow.
cat > truck.json <<END
{
  "hose_a": {"count_file": "a", "rollover": 1000000, "liters_per_count": 0.1, "max_liters_per_minute": 6000},
  "hose_b": {"count_file": "b", "rollover": 1000000, "liters_per_count": 0.1, "max_liters_per_minute": 6000}
}
END

show_count() { echo "$2" > next && mv next "$1"; }

switch_on() {
  : > log
  "$PROGRAM" record truck.json >> log 2>&1 &
  recorder=$!
  for _ in $(seq 300); do
    if grep -q 'Hose B' log; then return; fi
    sleep 0.1
  done
  echo "the recorder didn't start: $(cat log)"
  exit 1
}

# Runs a command, and looks for a text in what it prints.
says() {
  text=$1
  shift
  "$PROGRAM" "$@" > out 2>&1 || true
  grep -qF -- "$text" out || { echo "$*: expected '$text', but got: $(cat out)"; exit 1; }
}

# A meter that hangs counts as unreadable.
mkfifo a
show_count b 0
says 'hose A needs a first reading' record truck.json

show_count a 999500
switch_on
says 'another recorder' record truck.json
[ "$(stat -c %a records)" = 700 ]

# A crash, with a rollover while the recorder is down.
says 'fueling N123AB' start A N123AB
show_count a 999800
says '30.0 L so far' status
kill -KILL "$recorder"
wait "$recorder" 2> killed || true
show_count a 600
says "isn't running" status
switch_on
says 'A-D1: where did 80.0 L go?' status
says 'fueling N123AB, 110.0 L' assign A-D1 N123AB --by Ann
says 'Total        110.0 L' finish A

# A recorder that's frozen isn't watching either.
says 'fueling G-EUPT' start B G-EUPT
kill -STOP "$recorder"
show_count b 250
sleep 6
kill -CONT "$recorder"
says 'G-EUPT is ON HOLD at 0.0 L' status
says 'Total        0.0 L' finish B
says 'Hose B at count 250' leave B-D1 --by Ann
says 'Unexplained       0.0    25.0   25.0' close --by Ann

kill -TERM "$recorder"
wait "$recorder"
recorder=
says 'Liters moved    110.0    25.0  135.0' summary 1

# A ticket that can't be printed is an error.
code=0
"$PROGRAM" ticket A-T1 > /dev/full 2> err || code=$?
[ "$code" = 4 ]
