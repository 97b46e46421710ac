#!/bin/sh
# A user's program that begins with `must not panic` can call the package. That's only tried when
# the package is in deps/. $1 may name a project that has it installed.
set -eu
calls=$(sed -n 's/^pub fn Plan\(\.[a-z_]*\).*/\1(/p' permits.stet)
work=$(mktemp -d)
trap 'rm -rf "$work"' EXIT

if [ $# = 0 ]; then
  # The package's `must` lines make an install take minutes, and don't help the user's proof.
  mkdir -p "$work/package/proofs"
  cp ./*.stet "$work/package"
  cp proofs/*.stet "$work/package/proofs"
  grep -v '^must ' permits.stet > "$work/package/permits.stet"
  stet new "$work/project" tool empty > /dev/null
  cd "$work/project"
  stet add ../package local/permits
else
  cd "$1"
fi

cat > src/main.stet <<'END'
must not panic

import local/permits { Horizon, Opening, Plan, Stage }
import time { Date, TimeOfDay }

fn lookup(_jurisdiction: Str, day: Date) -> List<Opening> {
  nine = TimeOfDay { hour: 9, minute: 0, second: 0, ms: 0 }
  if day.weekday() <= 5 { [Opening { inspector: "Okafor", slot: nine }] } else { [] }
}

fn main() {
  day = Date { year: 2027, month: 3, day: 1 }
  var plan = Plan.new("Alder County", [Stage { name: "foundation", ready: day }])
  report = plan.propose(Horizon { first: day, last: day }, lookup)
  for booking in report.booked { Console.print("book {booking.stage} on {booking.visit.day}") }
}
END
stet prove
[ "$(stet run)" = "book foundation on 2027-03-01" ]

# Every call, with a lookup that can fail and one that can't.
cat > src/main.stet <<'END'
must not panic

import json
import local/permits { Horizon, Opening, Plan, Stage, Wait }
import time { Date, TimeOfDay }

data CalendarDown {}

fn lookup(jurisdiction: Str, _day: Date) -> List<Opening> {
  if jurisdiction.is_empty() { fail CalendarDown {} }
  [Opening { inspector: "Okafor", slot: TimeOfDay { hour: 9, minute: 0, second: 0, ms: 0 } }]
}

fn main() {
  day = Date { year: 2027, month: 3, day: 1 }
  horizon = Horizon { first: day, last: day }
  var plan = json.decode<Plan>(json.encode(Plan.new("Alder", [Stage { name: "a", ready: day }])))
  plan.add(plan.stages())
  _ = plan.propose(horizon, lookup)
  plan.record_pass("a", day)
  _ = plan.record_late_pass("a", day, day, horizon, lookup)
  _ = plan.record_failure("a", day, day, horizon, lookup)
  _ = plan.reschedule("a", day, horizon, lookup)
  _ = plan.set_wait("a", Wait { after: "b", days: 1, kind: :work }, horizon, lookup)
  _ = plan.set_crew_calendar(plan.crew_calendar(), horizon, (_, _) => [])
  _ = (plan.bookings(), plan.status("a"), plan.failures("a"))
  _ = (plan.passed_inspection("a"), plan.failed_inspections("a"))
}
END
for call in $calls; do
  grep -q -F "$call" src/main.stet || { echo "add a call of $call) to this script"; exit 1; }
done

stet prove
