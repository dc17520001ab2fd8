#!/bin/sh
# The demo prints exactly the same month every time, even with several copies running at once.
set -eu
ln -s "$PROGRAM" pretend
PATH="$PWD:$PATH"

mail() {
  echo "$(date -u -d "2027-01-01 +$1 days" +%F)T09:00:00.000Z $2, day $3: breathe for $(($3 + 2)) minutes"
}

for days in $(seq 0 31); do
  [ "$days" -lt 2 ] || mail "$days" ann $((days - 1))
  [ "$days" -ge 30 ] || mail "$days" zoe $((days + 1))
  [ "$days" != 2 ] || cat <<'END'
2027-01-04T00:00:00.000Z, stopped
  coach-ann: asleep until 2027-01-04T09:00:00.000Z
  coach-zoe: asleep until 2027-01-04T09:00:00.000Z
  mailer: waiting for a message
  signups: waiting for a message
END
done > expected
cat >> expected <<'END'
2027-02-01T09:00:00.000Z, with no wake-up to jump to
  mailer: waiting for a message
  signups: waiting for a message
END

for run in 1 2 3 4; do
  "$(dirname "$0")/../demo/month.sh" > "printed$run" || echo "exited with $?" >> "printed$run" &
done
wait

for run in 1 2 3 4; do
  sed 's/, pid [0-9]*$//' "printed$run" | diff expected -
done
