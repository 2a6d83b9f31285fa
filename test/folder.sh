#!/bin/sh
# Replaces a running worker's state folder on a real disk, and starts a second worker on the new one.
set -eu

cat > hall.json <<'END'
{
  "closes": "16:00",
  "max_appointments_running": 2,
  "services": {"rfc": {"minutes": 10}},
  "counters": {"1": ["rfc"]}
}
END

# Runs a worker until its input ends, which leaves someone inside.
run() {
  status=0
  "$PROGRAM" hall.json --state state --time 09:00 2> err || status=$?
  test $status = 1 || { cat err >&2; exit 1; }
}

mkfifo inbox
for upset in 'rm -r state' 'mv state old && cp -a old state && chmod 644 state/*'; do
  rm -rf state old
  : > first
  timeout -s KILL 30 "$PROGRAM" hall.json --state state --time 09:00 0<> inbox > first 2> first.err &
  worker=$!
  echo 'open 1' > inbox
  for _ in $(seq 200); do
    if grep -q ' duty=open' first; then break; fi
    sleep 0.1
  done

  eval "$upset"
  printf 'open 1\nwalk-in beto rfc\n' | run > second
  grep -q ' ticket ticket=1 visitor=beto ' second

  # Whatever the copy allowed, only the worker's user can read the day that it has saved.
  ls -l state | grep -q '^-rw-------.*\.drill$'

  echo 'walk-in ana rfc' > inbox
  status=0
  wait $worker || status=$?
  test $status = 3
  grep -q 'state has been removed or replaced' first.err
  test "$(grep -c visitor=ana first)" = 0

  run < /dev/null > third
  grep -q ' inside ticket=1 visitor=beto ' third
done
