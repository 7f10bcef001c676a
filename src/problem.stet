// Why a baseline couldn't be computed.
pub type Problem =
  | too_few_eligible_days  // They would reach back past the first day that a Date can hold.

Problem is Shown {
  fn text(self) -> Text {
    match self {
      :too_few_eligible_days => "there aren't ten eligible days before the event"
    }
  }
}
