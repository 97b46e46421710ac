// What the scripts that try the largest projects have in common.
import permits { Stage, Wait }
import time { Date }

pub const start: Date = Date { year: 2027, month: 3, day: 1 }
pub const last_date: Date = Date { year: 9999, month: 12, day: 31 }

pub const houses = 500
pub const stages_each = 20

// Lists the stages of a whole development, which is far more than one permit has. Each house is a
// chain that begins after a stage called "grading", which the caller has to add.
pub fn house_stages(waits_after: fn(Str) -> List<Wait>) -> List<Stage> {
  var stages = List<Stage>()
  for house in 0..houses {
    for n in 0..stages_each {
      name = "house {house}, stage {n}"
      needed = if n == 0 { "grading" } else { "house {house}, stage {n - 1}" }
      stages.push(Stage { name, ready: start, depends_on: [needed], waits: waits_after(needed) })
    }
  }

  stages
}

pub fn confirm(what: Str, is_so: Bool) {
  if not is_so { panic("expected {what}") }
}
