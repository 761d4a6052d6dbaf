import random { Rng }
import ../geometry { mix }

pub fn between(edit rng: Rng, low: F64, high: F64) -> F64 { mix(low, high, rng.float()) }

// A number that's at most `reach` from zero.
pub fn wobble(edit rng: Rng, reach: F64) -> F64 { between(edit rng, -reach, reach) }
