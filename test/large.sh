#!/bin/sh
# Sends a whole day's crowd to a large hall at once: 60 counters, 12 services, 1,000 appointments
# and 2,000 walk-ins. The day has to fill up, and a restart has to find everyone.
set -eu

awk 'BEGIN {
  printf "{\"closes\": \"16:00\", \"max_appointments_running\": 3, \"call_seconds\": 600, \"services\": {"
  for (s = 0; s < 12; s++) printf "%s\"s%d\": {\"minutes\": %d}", s ? "," : "", s, 2 + s
  printf "}, \"counters\": {"
  for (c = 0; c < 60; c++)
    printf "%s\"%d\": [\"s%d\", \"s%d\", \"s%d\"]", c ? "," : "", c, c % 12, (c + 5) % 12, (c + 7) % 12
  printf "}, \"appointments\": {"
  for (a = 0; a < 1000; a++)
    printf "%s\"a%d\": {\"at\": \"%02d:%02d\", \"stops\": [\"s%d\"]}", a ? "," : "", a, 9 + a % 6, a % 59, a % 11
  print "}}"
}' > hall.json

awk 'BEGIN {
  for (c = 0; c < 60; c++) print "open " c
  for (w = 0; w < 2000; w++) print "walk-in w" w " s" w % 12 " s" w % 7
}' > commands

# Nobody is served, so both runs end with people inside.
run() {
  status=0
  "$PROGRAM" hall.json --state state --time 09:00 2> err || status=$?
  test $status = 1 || { cat err >&2; exit 1; }
}

run < commands > first
tickets=$(grep -c '^[^ ]* ticket ' first)
refused=$(grep -c ' refused .* reason=full ' first)
test $((tickets + refused)) = 2000

# The counters have 25,200 minutes and the appointments need about 7,000. At 12.5 minutes each, the
# rest holds about 1,450 walk-ins.
test "$tickets" -gt 1350 && test "$tickets" -lt 1550 || { echo "$tickets tickets"; exit 1; }

run < /dev/null > second
test "$(awk '$2 == "inside" { print $3 }' second | sort -u | wc -l)" = "$tickets"

# Each status has over 1,500 lines, so the answers to this backlog come to over a gigabyte. The first
# of them mustn't wait for the rest.
yes status | head -n 9000 > backlog
timeout -s KILL 20 "$PROGRAM" hall.json --state state --time 09:00 < backlog | head -n 20000 > third
test "$(wc -l < third)" = 20000

# In that full hall, every ticket's list is replaced. Each gets an answer, and a restart finds just
# the changes that were taken.
awk -v n="$tickets" 'BEGIN { for (t = 1; t <= n; t++) print "route " t " s" t % 11 " s" t % 5 }' > routes
run < routes > fourth
routed=$(grep -c '^[^ ]* routed ' fourth)
refused=$(grep -c ' not_routed .* reason=full ' fourth)
test $((routed + refused)) = "$tickets" && test "$routed" -gt 0 && test "$refused" -gt 0 || exit 1

# A list has no limit, so one of 200,000 stops has to be judged too.
awk 'BEGIN { printf "route 1"; for (s = 0; s < 200000; s++) printf " s" s % 12; print "" }' > long
run < long > fifth
grep -q ' not_routed ticket=1 reason=full ' fifth

stops() { awk '$2 == "inside" { s[$3] = $7 } $2 == "routed" { s[$3] = $4 } END { for (t in s) print t, s[t] }' | sort; }
{ cat second; grep '^[^ ]* routed ' fourth; } | stops > expected
stops < fifth | cmp - expected

# Everyone is marked, from the last ticket to the first. The next restart finds all the marks.
seq "$tickets" -1 1 | sed 's/^/priority /' > marks
run < marks > sixth
test "$(grep -c '^[^ ]* priority ticket=' sixth)" = "$tickets"
run < /dev/null > seventh
test "$(awk '$2 == "inside" && $NF == "priority=yes" { print $3 }' seventh | sort -u | wc -l)" = "$tickets"
stops < seventh | cmp - expected
