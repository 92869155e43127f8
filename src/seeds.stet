// Each use of chance has a stream of its own, so that rewording a line doesn't change what happens.
import random

pub type Seed = u64
pub type Purpose = cast | route | evening | narrator | husband

pub fn stream(seed: Seed, purpose: Purpose) -> random.Rng { random.stream(seed, Int(purpose)) }
