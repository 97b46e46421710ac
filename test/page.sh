#!/bin/sh
# README.md tells the truth about what a lookup can do in a web page.
set -eu
. test/support/quick_install.sh

quick_install web
rm site/src/app.tests

# Checks a page that has the functions $1, and whose button runs the statements $2.
check() {
  cat > site/src/app.stet <<END
import local/permits { Horizon, Opening, Plan, Stage }
import time { Date }
import web

var asked = 0

$1

action propose() {
  skip if running

  day = Date { year: 2027, month: 3, day: 1 }
  horizon = Horizon { first: day, last: day }
  var plan = Plan.new("Alder", [Stage { name: "foundation", ready: day }])
  $2
}

view Page() {
  <button on.click={propose()}>"Propose"</button>
}
END
  stet check 2>&1
}

# Checks a page whose lookup runs the statement $1. $2 is `await` if that waits.
check_plain() {
  check "fn lookup(_jurisdiction: Str, day: Date) -> List<Opening> {
  $1
  []
}" "_ = ${2-} plan.propose(horizon, lookup)"
}

# Checks a page whose lookup is a stored function, as README.md advises, and runs the statement $1.
check_stored() {
  check "fn free_on(calendar: Map<Date, List<Opening>>, _jurisdiction: Str, day: Date) -> List<Opening> {
  $1
  calendar.get(day) else []
}" "calendar = Map<Date, List<Opening>>()
  lookup = free_on(calendar, _, _)
  _ = plan.propose(horizon, lookup)"
}

post='_ = await web.send_json("POST", "/api/book/{day}", "1")'
change='@asked += day.day'

check_plain 'Console.print("{day}, after {@asked}")'

# The compiler accepts both of these, so README.md has to say so.
check_plain "$post" await
check_plain "$change"
limit="a page's lookup isn't stopped from sending requests or changing the page"
if ! tr -s ' \n' ' ' < "$package/README.md" | grep -q -F "$limit"; then
  echo "README.md doesn't say that $limit"
  exit 1
fi

check_stored ''
for statement in "$post" "$change" 'Console.print("{day}")' '_ = @asked'; do
  if said=$(check_stored "$statement"); then
    echo "a stored function was accepted with $statement"
    exit 1
  fi

  echo "$said" | grep "effect-not-allowed: A stored function can't"
done
