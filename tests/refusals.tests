// The words that each refusal is shown in.
import permits { Plan, Refusal }

import ./helpers { day, days, stage, weekdays }
import ./plans { site }

fn words(call: fn() fails Refusal) -> Text? {
  call() catch reason { return "{reason}" }
  none
}

// Erosion is booked for the 1st and footing for the 4th. Driveway has passed, and framing has no
// booking.
fn partly_booked_site() -> Plan {
  var plan = Plan.new("Alder", site())
  _ = plan.propose(days(1, 4), weekdays)
  plan.record_pass("driveway", day(2))
  plan
}

test "a refused addition says why in plain words" {
  var plan = partly_booked_site()
  expect words(() => plan.add([stage("erosion")])) == "there is more than one stage called erosion"
  expect words(() => plan.add([stage("roof", ["pool"])]))
    == "roof depends on pool, which isn't a stage"
  expect words(() => plan.add([stage("roof", ["porch"]), stage("porch", ["roof"])]))
    == "these stages depend on themselves: roof, porch"
}

test "a refused pass says why in plain words" {
  var plan = partly_booked_site()
  (name, n, said) = each(
    ("pool", 1, "there is no stage called pool"),
    ("framing", 5, "framing has no booking"),
    ("driveway", 2, "driveway has already passed"),
    ("erosion", 2, "erosion is booked for 2027-03-01"),
    ("footing", 4, "footing can't be inspected until erosion has passed"),
  )

  expect words(() => plan.record_pass(name, day(n))) == said
}

expect "{Refusal.before_booked_day("foundation", day(1))}"
  == "foundation can't have been inspected before its booked day, 2027-03-01"

expect "{Refusal.too_long_after_booked_day("erosion", day(1))}"
  == "erosion's real day is more than 180 days after its booked day, 2027-03-01"

expect "{Refusal.wait_out_of_range("drywall", -1)}" == "drywall can wait 0 to 999 days, but not -1"

expect "{Refusal.not_a_dependency("drywall", "framing")}"
  == "drywall can't wait after framing, which isn't one of its direct dependencies"

expect "{Refusal.duplicate_wait("siding", "framing")}"
  == "siding has more than one wait after framing"

expect "{Refusal.empty_working_week}" == "the working week has no days"

expect "{Refusal.has_result("erosion")}" == "erosion can't be dropped, because it has had a result"
