// Shows that handing down a dropped stage's dependencies keeps every chain that ran through it.
part of permits

proof fn dropping_keeps_hold_points(before: Schedule, after: Schedule, dropped: Str) {
  require records_drop(before, after, dropped)

  claim keeps_hold_points(before, after, dropped)

  prove every stage: Text {
    every earlier: Text {
      if stage != dropped and earlier != dropped {
        is_behind(after, stage, earlier) == is_behind(before, stage, earlier)
      }
    }
  } by {
    hold_point_is_kept(before, after, dropped, stage, earlier)
  }
}

proof fn hold_point_is_kept(
  before: Schedule,
  after: Schedule,
  dropped: Str,
  stage: Str,
  earlier: Str,
) {
  require records_drop(before, after, dropped), stage != dropped, earlier != dropped
  decreases if before.stages.find(stage) is some(id) { before.position(id) } else { 0 }

  claim is_behind(after, stage, earlier) == is_behind(before, stage, earlier)

  prove every needed: Text {
    if after.wait_after(stage, needed) is not none {
      is_behind(after, needed, earlier) == is_behind(before, needed, earlier)
    }
  } by {
    hold_point_is_kept(before, after, dropped, needed, earlier)
  }

  chain_starts_with_a_link(after, stage, earlier)
  chain_starts_with_a_link(before, stage, earlier)
  chain_starts_with_a_link(before, dropped, earlier)
}

proof fn chain_starts_with_a_link(schedule: Schedule, stage: Str, earlier: Str) {
  claim is_behind(schedule, stage, earlier) == any needed: Text {
    schedule.wait_after(stage, needed) is not none
      and (needed == earlier or is_behind(schedule, needed, earlier))
  }

  id = schedule.stages.find(stage) else return
  prove every needed: StageId {
    if schedule.links.has(id, needed) {
      schedule.stages.find(schedule.stages.name_of(needed)) == needed
        and schedule.wait_after(stage, schedule.stages.name_of(needed)) is not none
    }
  }
}
