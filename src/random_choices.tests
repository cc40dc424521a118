// Random choices that several kinds of test draw.
import random
import ./concrete_model { Pouring }

pub fn one_of(edit rng: random.Rng, choices: [Int]) -> Int { choices[rng.below(choices.size)] }

pub fn is_heads(edit rng: random.Rng) -> Bool { rng.below(2) == 0 }

// An overlap is about 10 units long, and the stock up to 120. Round figures make ties.
pub fn random_pouring(edit rng: random.Rng, height: Int, unit: Int) -> Pouring {
  grain = one_of(edit rng, [1, unit, 5 * unit])
  own_joints =
    List.filled_by(one_of(edit rng, [0, 0, 1, 6]), _ => rng.below(height).round_up(grain))
  Pouring {
    step: (10 * unit + rng.below(one_of(edit rng, [50, 150]) * unit)).round_up(grain),
    projection: (8 * unit + rng.below(one_of(edit rng, [30, 100, 150]) * unit)).round_up(grain),
    own_joints: Set.of(own_joints.filter(level => 0 < level < height)).keys(),
  }
}
