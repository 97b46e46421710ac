#!/bin/sh
# The way to load that's in README.md's table of calls refuses a misspelled field, and names it.
set -eu
mkdir -p tmp
trap 'rm -f tmp/loading.stet' EXIT

load=$(sed -n 's/^| `json.encode(plan)`, `\([^`]*\)` |.*/\1/p' README.md)
cat > tmp/loading.stet <<END
import json
import permits { CrewCalendar, Horizon, Opening, Plan, Stage, Wait }
import time { Date, TimeOfDay }

fn load(text: Str) -> Plan { $load }

fn march(day: Int) -> Date { Date.of(2027, 3, day) else panic("March has no day {day}") }

fn lookup(_jurisdiction: Str, day: Date) -> List<Opening> {
  nine = TimeOfDay { hour: 9, minute: 0, second: 0, ms: 0 }
  if day.weekday() <= 5 { [Opening { inspector: "Okafor", slot: nine }] } else { [] }
}

fn main() {
  wait = Wait { after: "erosion", days: 2, kind: :work }
  stages = [
    Stage { name: "erosion", ready: march(1) },
    Stage { name: "footing", ready: march(1), depends_on: ["erosion"], waits: [wait] },
    Stage { name: "framing", ready: march(1), depends_on: ["footing"] },
    Stage { name: "driveway", ready: march(1) },
  ]

  saved = json.encode(Plan.new("Alder", stages, CrewCalendar { days_off: [march(2)] }))
  var plan = load(saved)
  for booking in plan.propose(Horizon { first: march(1), last: march(31) }, lookup).booked {
    Console.print("{booking.stage} on {booking.visit.day}")
  }

  slips = [("waits", "wails"), ("crew_calendar", "crew_calender"), ("days_off", "day_off")]
  for (right, wrong) in slips {
    _ = load(saved.replace(right, wrong)) catch e {
      Console.print(if "{e}".contains(wrong) { "{wrong} is refused by name" } else { "{e}" })
      continue
    }

    Console.print("{wrong} is skipped")
  }
}
END

printed=$(stet run tmp/loading.stet)
echo "$printed"
[ "$printed" = "erosion on 2027-03-01
driveway on 2027-03-02
footing on 2027-03-05
framing on 2027-03-08
wails is refused by name
crew_calender is refused by name
day_off is refused by name" ]
