import time { Date }

// A result is final, so a real day that's later than this is taken for a typing mistake.
pub const max_days_late = 180

// Why a plan refused a call. A case that's about a stage begins with it.
pub type Refusal =
  | duplicate_stage(Text)
  | unknown_dependency(stage: Text, needed: Text)
  // Each of these stages depends on the next, and the last depends on the first.
  | cycle(List<Text>)
  | unknown_stage(Text)
  | not_booked(Text)
  | already_passed(Text)
  | wrong_day(stage: Text, booked_for: Date)
  | on_hold(stage: Text, not_passed: Text)
  | before_booked_day(stage: Text, booked_for: Date)
  | wait_out_of_range(stage: Text, days: Int)
  | not_a_dependency(stage: Text, after: Text)
  | duplicate_wait(stage: Text, after: Text)
  | empty_working_week
  | has_result(Text)
  | too_long_after_booked_day(stage: Text, booked_for: Date)

Refusal is Shown {
  fn text(self) -> Text {
    match self {
      :duplicate_stage(stage) => "there is more than one stage called {stage}"
      :unknown_dependency(stage, needed) => "{stage} depends on {needed}, which isn't a stage"
      :cycle(stages) => "these stages depend on themselves: {stages.join(", ")}"
      :unknown_stage(stage) => "there is no stage called {stage}"
      :not_booked(stage) => "{stage} has no booking"
      :already_passed(stage) => "{stage} has already passed"
      :wrong_day(stage, booked_for) => "{stage} is booked for {booked_for}"
      :on_hold(stage, not_passed) => "{stage} can't be inspected until {not_passed} has passed"
      :before_booked_day(stage, booked_for) =>
        "{stage} can't have been inspected before its booked day, {booked_for}"
      :wait_out_of_range(stage, days) => "{stage} can wait 0 to 999 days, but not {days}"
      :not_a_dependency(stage, after) =>
        "{stage} can't wait after {after}, which isn't one of its direct dependencies"
      :duplicate_wait(stage, after) => "{stage} has more than one wait after {after}"
      :empty_working_week => "the working week has no days"
      :has_result(stage) => "{stage} can't be dropped, because it has had a result"
      :too_long_after_booked_day(stage, booked_for) =>
        "{stage}'s real day is more than {max_days_late} days after its booked day, {booked_for}"
    }
  }
}
