#!/bin/sh
# A user's program that begins with `must not panic` can call the package. That's only tried when
# the package is in deps/. $1 may name a project that has it installed.
set -eu
. test/support/quick_install.sh

# The program below makes only two calls, and this rules out the known cause for the rest.
# slow/install.sh tries them all.
if grep -n '^ *proved require' ./*.stet schedule/*.stet proofs/*.stet; then
  echo "a user's \`must not panic\` can't rely on a \`proved require\`, so write a plain one"
  exit 1
fi

if [ $# = 0 ]; then quick_install tool empty; else cd "$1"; fi

cat > src/main.stet <<'END'
must not panic

import local/permits { Horizon, Opening, Plan, Stage }
import time { Date, TimeOfDay }

fn lookup(_jurisdiction: Str, day: Date) -> List<Opening> {
  nine = TimeOfDay { hour: 9, minute: 0, second: 0, ms: 0 }
  if day.weekday() <= 5 { [Opening { inspector: "Okafor", slot: nine }] } else { [] }
}

fn main() {
  day = Date { year: 2027, month: 3, day: 1 }
  var plan = Plan.new("Alder County", [Stage { name: "foundation", ready: day }])
  report = plan.propose(Horizon { first: day, last: day }, lookup)
  for booking in report.booked { Console.print("book {booking.stage} on {booking.visit.day}") }
}
END
stet prove
[ "$(stet run)" = "book foundation on 2027-03-01" ]
