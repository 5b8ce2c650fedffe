// Something that has to be put right before what was entered can be saved.
pub data Mistake { advice: Text }

pub fn Mistake.new(advice: Str) -> Mistake { Mistake { advice } }

pub Mistake is Shown {
  fn text(self) -> Text { @advice }
}
