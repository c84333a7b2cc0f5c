// What's printed once a puzzle is saved: a summary, and a warning for each giveaway.
import io
import ./giveaways { Giveaway }
import ./puzzle { Puzzle }

pub spec fn report_of(made: Puzzle, found: [Giveaway]) -> [u8] {
  "{summary(made)}\n".bytes + found.flat_map(giveaway => "{giveaway.warning()}\n".bytes)
}

pub fn print(made: Puzzle, found: [Giveaway]) {
  claim io.printed() == report_of(made, found)

  Console.print(summary(made))
  for giveaway in found { Console.print(giveaway.warning()) }
}

fn summary(made: Puzzle) -> Text {
  answers = made.comb.answers.size.with_noun("answer", "answers")
  starters = made.starters.size.with_noun("starter letter", "starter letters")
  if made.arrows.is_empty() { return "{answers}, {starters}" }
  "{answers}, {starters}, {made.arrows.size.with_noun("arrow", "arrows")}"
}
