// Limits that make even a small market take several rounds.
import random

pub const one_step = Effort { reserve: 0, per_listing: 0, per_resume: 1 }

pub fn little_effort(edit rng: random.Rng) -> Effort {
  Effort { reserve: rng.below(400), per_listing: rng.below(30), tidy_after: 50 }
}
