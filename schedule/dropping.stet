// Copies a schedule without one of its stages.
part of schedule

// Returns the schedule without this stage and its links. Those that depended on it take over its
// dependencies. The other stages may have new ids there.
//
// It's built anew, since removing a stage or a link would move the last one into the gap. That
// would change their order, and could put a stage before one that it depends on.
pub fn Schedule.without(self, dropped: StageId) -> Schedule {
  require @stages.has(dropped)

  claim result.is_without(self, @stages.name_of(dropped))

  stages = @stages_without(dropped)
  links = @links_among(stages, dropped)
  proof copy_keeps_rules(self, stages, links, dropped)
  rest = Schedule { stages, links, crew: @crew }
  proof copy_is_without(self, rest, dropped)
  rest
}

fn Schedule.stages_without(self, dropped: StageId) -> NamedIdMap<Text, Entry> {
  require @stages.has(dropped)

  claim @has_copied(result, dropped, @stages.by_id.size())

  var kept = NamedIdMap<Text, Entry>.new()
  for position in 0..@stages.by_id.size() {
    // The stages before this position have been copied, in their order.
    invariant @has_copied(kept, dropped, position)

    // So the next one lands in the right place.
    invariant kept.by_id.size() == @position_without(position, dropped)

    id = @stages.by_id.id_at(position)
    spec start = kept
    if id != dropped { add_last(edit kept, @stages.name_of(id), @stages.at(id)) }
    proof next_is_copied(self, start, kept, dropped, position)
  }

  kept
}

// NamedIdMap.add makes no claim about positions, and a longer function's proof may not find them.
fn add_last(edit stages: NamedIdMap<Text, Entry>, name: Str, entry: Entry) {
  require stages.find(name) is none

  claim ends_with(stages, old stages, name, entry)

  _ = stages.add(name, entry)
}

// Links these stages as the schedule links those that have their names, directly or through
// `dropped`.
fn Schedule.links_among(self, kept: NamedIdMap<Text, Entry>, dropped: StageId) -> Links {
  claim @has_copied_links(kept, result, dropped)

  var links: Links = ManyToMany.new()
  for position in 0..@stages.by_id.size() {
    invariant every left: StageId {
      every right: StageId {
        is_done = @origin(kept, left) is some(it) and @stages.by_id.position_of(it) < position
        links.get(left, right)
          == if is_done { @wait_among(kept, dropped, left, right) } else { none }
      }
    }

    old_id = @stages.by_id.id_at(position)
    proof copy_has_one_id(self, kept, old_id)
    id = kept.find(@stages.name_of(old_id)) else continue
    needs = @needs_through(old_id, dropped)
    spec start = links
    for done, old_needed in needs {
      invariant every left: StageId {
        every right: StageId {
          is_done = left == id and @origin(kept, right) is some(it) and needs[..done].has(it)
          links.get(left, right)
            == if is_done {
              @wait_among(kept, dropped, left, right)
            } else {
              start.get(left, right)
            }
        }
      }

      proof copy_has_one_id(self, kept, old_needed)
      needed = kept.find(@stages.name_of(old_needed)) else continue

      // A dependency that's taken over brings no wait.
      wait = @links.get(old_id, old_needed) else WaitLength {}
      prove @wait_among(kept, dropped, id, needed) == wait
      prove not links.has(id, needed) or needs[..done].has(old_needed)
      _ = links.add(id, needed, wait)
    }
  }

  links
}

// Lists a stage's direct dependencies, and then those of `dropped` if that's one of them. A stage
// may be listed twice.
fn Schedule.needs_through(self, id: StageId, dropped: StageId) -> List<StageId> {
  claim every needed: StageId {
    result.has(needed) == (@wait_through(id, needed, dropped) is not none)
  }

  if @links.has(id, dropped) { @needs(id) + @needs(dropped) } else { @needs(id) }
}

// Whether this stage is gone, its dependencies are handed down, and all else is as it was. It goes
// by names, since a drop changes the ids.
pub spec fn Schedule.is_without(self, before: Schedule, dropped: Str) -> Bool {
  @hands_down_links(before, dropped) and every stage: Text {
    @entry(stage) == if stage == dropped { none } else { before.entry(stage) }
  }
}

// Whether nothing is linked with this stage, and each stage that depended on it directly has gained
// those of its dependencies that it lacked, with no waits. The other dependencies and waits and the
// crew's calendar are as they were.
pub spec fn Schedule.hands_down_links(self, before: Schedule, dropped: Str) -> Bool {
  identical(@crew, before.crew) and every stage: Text {
    every needed: Text {
      is_gone = stage == dropped or needed == dropped
      is_gained = before.wait_after(stage, needed) is none
        and before.wait_after(stage, dropped) is not none
        and before.wait_after(dropped, needed) is not none
      @wait_after(stage, needed)
        == if is_gone {
          none
        } else if is_gained {
          WaitLength {}
        } else {
          before.wait_after(stage, needed)
        }
    }
  }
}
