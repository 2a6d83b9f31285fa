#!/bin/sh
# Runs the built program into midnight with someone inside, on a silent pipe and on a flooded one.
set -eu

cat > hall.json <<'END'
{
  "closes": "16:00",
  "max_appointments_running": 2,
  "services": {"rfc": {"minutes": 10}},
  "counters": {"1": ["rfc"]}
}
END

printf 'open 1\nwalk-in ana rfc\nhere 1 1\n' > commands
"$PROGRAM" hall.json --state state --time 15:00 < commands > out 2> err || test $? = 1

stops_at_midnight() {
  status=0
  timeout -s KILL 30 "$PROGRAM" hall.json --state state --time 23:59:58 > out 2> err || status=$?
  test $status = 1
  tail -n 1 out | grep -q '^24:00:.. inside ticket=1 visitor=ana '
}

mkfifo inbox
stops_at_midnight 0<> inbox
yes 'open 1' | stops_at_midnight
