#!/bin/sh
# Does what a new user does, with no proofs remembered. Run it from the package's top folder.
set -eu
package=$PWD
work=$(mktemp -d)
trap 'rm -rf "$work"' EXIT
export STET_CACHE="$work/cache"

# Prints the first block of README.md that's in the language $1.
readme_block() {
  awk -v open="\`\`\`$1" 'inside && $0 == "```" { exit } inside; $0 == open { inside = 1 }' \
    "$package/README.md"
}

# Installs the package in the folder $1, by the command in README.md.
install() {
  name=$(sed -n 's|.*`stet add PATH/TO/THIS/FOLDER \([^`]*\)`.*|\1|p' "$package/README.md")
  code=0
  said=$(stet add "$1" "$name" 2>&1) || code=$?
  if [ "$code" != 0 ] || echo "$said" | grep -q -e 'NOT PROVED' -e 'NOT READY'; then
    echo "$said"
    echo "the install failed, with exit code $code"
    exit 1
  fi
}

start_project() {
  stet new "$work/$1" tool empty > /dev/null
  cd "$work/$1"
}

start_project new
started=$(date +%s)
install "$package"
echo "the install took $(($(date +%s) - started)) seconds"

readme_block stet > src/main.stet
stet build
tmp/main > "$work/printed"
readme_block text | diff - "$work/printed"

stet prove deps
(cd "$package" && test/no_panic.sh "$work/new")

# A program that forbids panics can make every call, with a lookup that can fail and one that can't.
cat > src/main.stet <<'END'
must not panic

import json
import local/permits { Horizon, Opening, Plan, Stage, Wait }
import time { Date, TimeOfDay }

data CalendarDown {}

fn lookup(jurisdiction: Str, _day: Date) -> List<Opening> {
  if jurisdiction.is_empty() { fail CalendarDown {} }
  [Opening { inspector: "Okafor", slot: TimeOfDay { hour: 9, minute: 0, second: 0, ms: 0 } }]
}

fn main() {
  day = Date { year: 2027, month: 3, day: 1 }
  horizon = Horizon { first: day, last: day }
  saved = json.encode(Plan.new("Alder", [Stage { name: "a", ready: day }]))
  var plan = json.decode_strict<Plan>(saved)
  _ = json.decode<Plan>(saved)
  plan.add(plan.stages())
  _ = plan.propose(horizon, lookup)
  plan.record_pass("a", day)
  _ = plan.record_late_pass("a", day, day, horizon, lookup)
  _ = plan.record_failure("a", day, day, horizon, lookup)
  _ = plan.reschedule("a", day, horizon, lookup)
  _ = plan.set_wait("a", Wait { after: "b", days: 1, kind: :work }, horizon, lookup)
  _ = plan.set_crew_calendar(plan.crew_calendar(), horizon, (_, _) => [])
  _ = plan.drop("a", horizon, lookup)
  _ = (plan.bookings(), plan.status("a"), plan.failures("a"))
  _ = (plan.passed_inspection("a"), plan.failed_inspections("a"))
}
END
for call in $(sed -n 's/^pub fn Plan\(\.[a-z_]*\).*/\1(/p' "$package/permits.stet"); do
  grep -q -F "$call" src/main.stet || { echo "add a call of $call) to this script"; exit 1; }
done

stet prove

# An install replaces another version of the package.
mkdir "$work/earlier"
cp "$package/package.stet" "$work/earlier"
printf 'pub module\n\npub data Plan {}\n' > "$work/earlier/permits.stet"
start_project upgraded
install "$work/earlier"
install "$package"
diff -r "$work/new/deps/local.permits" deps/local.permits

echo "install.sh: passed"
