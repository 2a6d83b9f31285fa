#!/bin/sh
# Runs the built program, $PROGRAM, with a real pipe, real timers and a signal, in an empty folder.
set -eu

# Waits up to twenty seconds for the worker to print this text.
wait_for() {
  for _ in $(seq 200); do
    if grep -qF -- "$1" out; then return; fi
    sleep 0.1
  done
  echo "never printed: $1"
  cat out
  exit 1
}

cat > hall.json <<'END'
{
  "closes": "16:00",
  "max_appointments_running": 2,
  "call_seconds": 1,
  "services": {"rfc": {"minutes": 1}, "pay": {"minutes": 1}},
  "counters": {"1": ["rfc"], "2": ["pay"]}
}
END

# Holding the pipe open for writing too keeps its input from ending between senders.
mkfifo inbox
: > out
"$PROGRAM" hall.json --time 09:00 0<> inbox > out 2> err &
worker=$!
trap 'kill $worker 2> /dev/null || true' EXIT

printf 'open 1\nopen 2\nwalk-in ana rfc\nhere 1 1\nwalk-in beto pay\n' > inbox
wait_for 'recall ticket=2 counter=2'
wait_for 'absent ticket=2 counter=2'

# Four kiosks check people in at the same time, and each gets a ticket of their own.
kiosks=
for kiosk in a b c d; do
  (for n in $(seq 25); do echo "walk-in $kiosk$n rfc" > inbox; done) &
  kiosks="$kiosks $!"
done
wait $kiosks
wait_for 'ticket ticket=102 '
test "$(awk '$2 == "ticket" { print $4 }' out | sort -u | wc -l)" = 102

kill -TERM $worker
status=0
wait $worker || status=$?
test $status = 143
grep -q 'stopped with 101 visitors still inside' err
