// Why a plan refused a call. Each case begins with the stage that it's about.
pub type Refusal =
  | duplicate_stage(Text)
  | unknown_dependency(stage: Text, needed: Text)
  // Each of these stages depends on the next, and the last depends on the first.
  | cycle(List<Text>)
  | unknown_stage(Text)

Refusal is Shown {
  fn text(self) -> Text {
    match self {
      :duplicate_stage(stage) => "there is more than one stage called {stage}"
      :unknown_dependency(stage, needed) => "{stage} depends on {needed}, which isn't a stage"
      :cycle(stages) => "these stages depend on themselves: {stages.join(", ")}"
      :unknown_stage(stage) => "there is no stage called {stage}"
    }
  }
}
