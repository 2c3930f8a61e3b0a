// Chooses the kind of each step in a random run.

import random

pub type StepKind =
  // Raises a vector, sets the mask, acknowledges, ends or hands back.
  | delivery
  // Changes one vector, mostly by asserting, deasserting, disabling or enabling it.
  | vector_change
  | move
  | reset

// How many steps of each kind a run takes, in proportion to the others.
pub data Mix { deliveries: Size, vector_changes: Size = 0, moves: Size = 0, resets: Size = 0 }

pub fn Mix.draw(self, edit rng: random.Rng) -> StepKind {
  drawn = rng.below(@deliveries + @vector_changes + @moves + @resets)
  if drawn < @deliveries {
    :delivery
  } else if drawn < @deliveries + @vector_changes {
    :vector_change
  } else if drawn < @deliveries + @vector_changes + @moves {
    :move
  } else {
    :reset
  }
}

test "each kind of step is drawn about as often as its mix says" {
  mix = Mix { deliveries: 4, vector_changes: 3, moves: 2, resets: 1 }
  var rng = random.new(1)
  kinds = List.filled_by(10_000, _ => mix.draw(edit rng))
  thousands = StepKind.all.map(wanted => (kinds.count(kind => kind == wanted) + 500) / 1000)
  expect thousands == [4, 3, 2, 1]
}
