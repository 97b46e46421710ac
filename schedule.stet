// A project's stages and the links between them. Only this module can change them.
import idmap { Id, ManyToMany, NamedIdMap }
import time { Date }

pub data Entry { ready: Date }
pub type StageId = Id<Entry>

pub type Schedule {
  pub readonly stages: NamedIdMap<Text, Entry> = NamedIdMap.new(),
  // Links each stage, on the left, to those that it depends on.
  pub readonly links: ManyToMany<Entry, Entry, ()> = ManyToMany.new(),
}
  claim @links.joins(@stages.by_id, @stages.by_id)

  // A stage is stored after all that it depends on, so no stage can wait on itself.
  claim every stage: StageId {
    every needed: StageId {
      if @links.has(stage, needed) {
        @stages.by_id.position_of(needed) < @stages.by_id.position_of(stage)
      }
    }
  }

pub fn Schedule.new() -> Schedule { Schedule {} }

// Lists the stages, each after all that it depends on.
pub fn Schedule.ids(self) -> List<StageId> { @stages.by_id.ids() }

// Returns the stages that this one depends on directly.
pub fn Schedule.needs(self, id: StageId) -> List<StageId> { @links.rights_of(id) }

// Adds a stage, or returns none if its name is taken.
pub fn Schedule.add(edit self, name: Str, ready: Date, needs: [StageId]) -> StageId? {
  proved require every needed in needs { @stages.has(needed) }

  claim if result is some(id) {
    @stages.find(name) == id and needs.all(n => @links.has(id, n))
  }

  id = try @stages.add(name, Entry { ready })
  for needed in needs { _ = @links.add(id, needed, ()) }
  id
}
