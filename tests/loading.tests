// A file that was edited or damaged loads only if it keeps the rules, and has no unknown field.
import json
import permits { CrewCalendar, Plan, SavedPlan, SavedStage, Status, Visit }
import time { Date }

import ./helpers { day, days, stage, visit, weekdays }
import ./plans { booked_site, booked_with_waits, saved_under_way, saved_with_late_framing }

test "saved data that breaks a rule isn't loaded" {
  (from, to) = each(
    (`"day":"2027-03-04"`, `"day":"2027-03-02"`),  // before what it depends on
    (`"day":"2027-03-04"`, `"day":"2027-03-07"`),  // in another stage's slot
    (`"day":"2027-03-07"`, `"day":"2027-03-06"`),  // before it's ready
    (`"day":"2027-03-01"`, `"day":"2027-03-05"`),  // a failure after its pass
    (`{"passed":{"day":"2027-03-03","inspector":"Ana","slot":"09:00:00"}}`, `"unbooked"`),
    (`"unbooked"`, `{"passed":{"day":"2027-03-09","inspector":"Ana","slot":"09:00:00"}}`),
    (`"depends_on":["a"]`, `"depends_on":["d"]`),
    (`"name":"c"`, `"name":"d"`),
  )

  expect json.decode<Plan>(saved_under_way.replace(from, to)) fails json.Error { .. }
}

test "a file that was cut short isn't loaded" {
  for size in 0..saved_under_way.size {
    expect json.decode<Plan>(saved_under_way[..size]) fails json.Error { .. }
  }
}

test "a real day isn't loaded if it's before its booked day, or isn't that of a result" {
  (name, field, loads) = each(
    ("a", `"passed_on":"2027-03-03"`, true),
    ("a", `"passed_on":"2027-03-02"`, false),
    ("b", `"passed_on":"2027-03-04"`, false),
    ("d", `"passed_on":"2027-03-09"`, false),
    ("a", `"failed_on":["2027-03-02"]`, true),
    ("a", `"failed_on":["2027-02-28"]`, false),
    ("a", `"failed_on":[]`, false),
    ("a", `"failed_on":["2027-03-01","2027-03-02"]`, false),
    ("b", `"failed_on":["2027-03-02"]`, false),
  )

  edited = saved_under_way.replace("\"name\":\"{name}\"", "{field},\"name\":\"{name}\"")
  expect (json.try_decode<Plan>(edited) is not none) == loads
}

test "a file isn't loaded if its real day is before the booked day, or on a dependent's" {
  edited = saved_with_late_framing().replace("2027-03-05", each("2027-03-08", "2027-03-01"))
  expect json.decode<Plan>(edited) fails json.Error { .. }
}

test "a file isn't loaded if a booking lacks its wait, or if it holds a wait that's refused" {
  (waits, loads) = each(
    (`{"after":"insulation","days":3,"kind":"work"}`, true),
    (`{"after":"insulation","days":5,"kind":"work"}`, false),
    (`{"after":"insulation","days":6,"kind":"calendar"}`, true),
    (`{"after":"insulation","days":7,"kind":"calendar"}`, false),
    (`{"after":"insulation","days":-1,"kind":"work"}`, false),
    (`{"after":"framing","days":1,"kind":"work"}`, false),
    (
      `{"after":"insulation","days":1,"kind":"work"},{"after":"insulation","days":1,"kind":"work"}`,
      false,
    ),
  )

  edited =
    json.encode(booked_with_waits()).replace(`{"after":"insulation","days":4,"kind":"work"}`, waits)
  expect (json.try_decode<Plan>(edited) is not none) == loads
}

test "a file isn't loaded if its crew's calendar cuts a wait short, or has no working days" {
  (crew_calendar, loads) = each(
    (CrewCalendar { days_off: [day(17)] }, false),
    (CrewCalendar { days_off: [day(15), day(20), day(22)] }, true),
  )

  expect (Plan.from_stand_in(SavedPlan { ..booked_with_waits().stand_in(), crew_calendar })
      is not none)
    == loads
  idle = `{"jurisdiction":"Alder","stages":[],"crew_calendar":{"working_week":[],"days_off":[]}}`
  expect json.decode<Plan>(idle) fails json.Error { .. }
}

test "a stage that has had a result loads with any wait that isn't refused" {
  var plan = booked_with_waits()
  plan.record_pass("foundation", day(1))
  if each(true, false) {
    plan.record_pass("framing", day(9))
  } else {
    _ = plan.record_failure("framing", day(9), day(10), days(10, 31), weekdays)
  }

  saved = json.encode(plan)
  loaded = json.decode_strict<Plan>(saved.replace(`"days":7`, `"days":999`))
  expect json.encode(loaded).replace(`"days":999`, `"days":7`) == saved
  expect json.decode<Plan>(saved.replace(`"days":7`, `"days":1000`)) fails json.Error { .. }
}

fn with_insertion(text: Str, at: Size, inserted: Str) -> Text {
  "{text[..at]}{inserted}{text[at..]}"
}

test "a file that spells out a wait of 0 and the usual crew's calendar is saved without them" {
  file = json.encode(booked_site())
  no_wait = `"waits":[{"after":"footing","days":0,"kind":"work"}],`
  usual = `"crew_calendar":{"working_week":["monday","tuesday","wednesday","thursday","friday"],`
    + `"days_off":[]},`
  edited = with_insertion(file, 1, usual).replace(`"name":"framing"`, no_wait + `"name":"framing"`)
  expect edited.contains(no_wait)
  expect json.encode(json.decode_strict<Plan>(edited)) == file
}

// Returns a file that has every field that can be saved, and every status.
fn saved_with_every_field() -> Text {
  var plan = booked_site()
  horizon = days(1, 31)
  _ = plan.set_crew_calendar(CrewCalendar { days_off: [day(2)] }, horizon, weekdays)
  _ = plan.record_failure("erosion", day(1), day(4), horizon, weekdays, real_day: day(2))
  _ = plan.record_late_pass("erosion", day(4), day(5), horizon, weekdays)
  plan.add([stage("fence")])
  json.encode(plan)
}

test "an unknown field is refused wherever it is, and the error says where" {
  file = saved_with_every_field()
  expect json.encode(json.decode_strict<Plan>(file)) == file
  for at, byte in file.bytes {
    edited = match byte {
      '{' => with_insertion(file, at + 1, `"zzz":1,`)
      '}' => with_insertion(file, at, `,"zzz":1`)
      ':' if file[..at].ends_with(`"`) => with_insertion(file, at - 1, "zzz")
      else => continue
    }

    _ = json.decode_strict<Plan>(edited) catch e {
      // A status has just one name. If a second follows it, the error points to the first.
      if byte == '}' and file[..at].ends_with(`:00"}`) {
        expect e.path.ends_with("status.booked") or e.path.ends_with("status.passed")
      } else {
        expect e.path.ends_with("zzz") and e.public_message().contains("zzz")
      }

      continue
    }

    panic("this was loaded: {edited}")
  }
}

test "plain json.decode still loads a plan, and skips an unknown field" {
  expect json.encode(json.decode<Plan>(with_insertion(saved_under_way, 1, `"zzz":1,`)))
    == saved_under_way
}

// Lists histories with up to two failures, whether or not they make sense.
fn histories(name: Str, depends_on: List<Text>) -> List<SavedStage> {
  slots = [visit(1), visit(2), visit(2, "Bo"), visit(3)]
  var statuses: List<Status> = [:unbooked], failure_lists: List<List<Visit>> = [[]]
  for slot in slots {
    statuses.extend([:booked(slot), :passed(slot)])
    failure_lists.push([slot])
  }

  failure_lists.extend([[visit(1), visit(2)], [visit(2), visit(1)], [visit(2), visit(2, "Bo")]])
  var all = List<SavedStage>()
  for failures in failure_lists {
    for status in statuses {
      all.push(SavedStage { name, ready: day(2), depends_on, failures, status })
    }
  }

  all
}

// Lists a history as it is, and with each of its results a day early, a day late and two days late.
fn with_real_days(history: SavedStage) -> List<SavedStage> {
  var all: List<SavedStage> = [history]
  for shift in [-1, 1, 2] {
    if history.status is :passed(pass) {
      all.push(SavedStage { ..history, passed_on: pass.day.plus_days(shift) })
    }

    for at, failure in history.failures {
      var failed_on = history.failures.map(it => it.day)
      failed_on[at] = failure.day.plus_days(shift) else panic("that's in 2027")
      all.push(SavedStage { ..history, failed_on })
    }
  }

  all
}

fn standing(stage: SavedStage) -> List<Visit> {
  match stage.status {
    :unbooked => []
    :booked(latest) | :passed(latest) => [latest]
  }
}

fn visits(stage: SavedStage) -> List<Visit> { stage.failures + standing(stage) }

// Lists the day that each of `visits` was really on.
fn real_days(stage: SavedStage) -> List<Date> {
  (stage.failed_on else stage.failures.map(it => it.day))
    + standing(stage).map(it => stage.passed_on else it.day)
}

// This is written from NOTES.md, and shares nothing with the loader.
fn keeps_the_rules(first: SavedStage, second: SavedStage) -> Bool {
  both = visits(first) + visits(second)
  if Set.of(both).size < both.size { return false }
  for one in [first, second] {
    real = real_days(one)
    for at, booked in visits(one) {
      if real[at] < booked.day or real[..at].any(earlier => earlier >= booked.day) { return false }
    }

    if standing(one).any(it => it.day < one.ready) { return false }
  }

  if second.depends_on.is_empty() or visits(second).is_empty() { return true }
  has_result = not second.failures.is_empty() or second.status is :passed(_)
  first.status is not :unbooked
    and (first.status is :passed(_) or not has_result)
    and real_days(first).all(earlier => visits(second).all(later => earlier < later.day))
}

test "a plan of two stages is loaded just if its history keeps the rules" {
  seconds = histories("b", ["a"]) + histories("b", [])
  for first in histories("a", []).flat_map(history => with_real_days(history)) {
    for second in seconds {
      // The dependent stage is listed first, as it may be in a file that was edited by hand.
      loaded = Plan.from_stand_in(SavedPlan { jurisdiction: "Alder", stages: [second, first] })
      expect (loaded is not none) == keeps_the_rules(first, second)
    }
  }
}
