#!/bin/sh
# Each call that takes a lookup accepts one that reads a file, and refuses one that writes.
set -eu
mkdir -p tmp
trap 'rm -f tmp/lookup.stet' EXIT

# Checks a program that makes the call $1, with a lookup that runs the statement $2.
check() {
  cat > tmp/lookup.stet <<END
import io
import permits { Horizon, Opening, Plan }
import time { Date }

fn lookup(_jurisdiction: Str, _day: Date) -> List<Opening> {
  $2
  []
}

fn main() {
  day = Date { year: 2027, month: 3, day: 1 }
  var plan = Plan.new("Alder", [])
  _ = plan.$1 Horizon { first: day, last: day }, lookup)
}
END
  stet check tmp/lookup.stet 2>&1
}

for call in 'propose(' 'record_late_pass("a", day, day,' 'record_failure("a", day, day,' \
  'reschedule("a", day,' 'set_wait("a", permits.Wait { after: "b", days: 1, kind: :work },' \
  'set_crew_calendar(permits.CrewCalendar {},' 'drop("a",'; do
  check "$call" '_ = io.read("calendar")'
  if said=$(check "$call" 'io.save("calendar", "booked")'); then
    echo "$call accepted a lookup that writes"
    exit 1
  fi

  echo "$said" | grep effect-not-allowed
done
